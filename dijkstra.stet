// The search that settles one junction at a time, in order of time.

import ./fleet { Fleet }
import ./frontier { Entry, Frontier }
import ./network { Lane, Node, lane_count, node_of, port_of }
import ./ranking { Candidate }
import ./roads { RoadMap }
import ./scratch { HashLimit, ScratchTable, unreached }
import ./searches { Incident, Spread }

pub type Dijkstra {
  scratch: ScratchTable,
  frontier: Frontier,
  // Nodes that a link has reached. That takes no time, so they're settled without being queued.
  linked: List<Node> = [],
  annexes_reached: Int = 0,
}

// Tests pass a small `last_generation`, to make the number wrap soon.
pub fn Dijkstra.new(hash_limit: HashLimit, last_generation: u32 = 0xffff_ffff) -> Dijkstra {
  Dijkstra { scratch: ScratchTable.new(hash_limit, last_generation), frontier: Frontier.new() }
}

pub fn Dijkstra.spread(self) -> Spread {
  Spread { junctions_reached: @scratch.size - @annexes_reached, storage: @scratch.storage }
}

// Runs Dijkstra's algorithm against the direction of travel. It returns the `wanted` nearest
// vehicles, and all that tie with the last of them, since any of those may have a lower number.
pub fn Dijkstra.search(
  edit self,
  map: RoadMap,
  fleet: Fleet,
  incident: Incident,
  wanted: Size,
) -> List<Candidate> {
  claim every candidate in result { fleet.may_offer(candidate.vehicle, incident.needs) }

  @scratch.reset()
  @frontier.clear()
  @annexes_reached = 0
  @make_room(map, 1)
  slot = @scratch.find_or_add(incident.junction)
  @scratch.label(slot).time = 0
  @frontier.push(edit @scratch, Entry { time: 0, junction: incident.junction, slot })

  var candidates = List<Candidate>(), latest_useful = unreached
  while @frontier.pop(edit @scratch) is some(entry) and entry.time <= latest_useful {
    var node = entry.junction
    loop {
      if fleet.has_available_at(node) {
        for vehicle in fleet.suitable_at(node, incident.needs) {
          candidates.push(Candidate { vehicle, time: entry.time, junction: node })
        }

        if candidates.size >= wanted { latest_useful = entry.time }
      }

      @expand(map, node, entry.time)
      node = @linked.pop() else break
    }
  }

  candidates
}

// Tries a route through a settled junction from each junction that leads into it.
fn Dijkstra.expand(edit self, map: RoadMap, settled: Node, settled_time: Int) {
  @make_room(map, lane_count)
  for lane in 0..lane_count {
    port = port_of(settled, lane)
    if not map.network.is_open(port) { continue }
    far_end = map.network.far_end(port)
    junction = node_of(far_end)
    time = settled_time + map.network.time(port)
    index = @scratch.find_or_add(junction)
    edit label = @scratch.label(index)

    // No time is negative, so this skips every junction that has already left the queue.
    if time >= label.time { continue }

    is_queued = label.time != unreached
    label.time = time
    label.lane = u8(far_end % lane_count)
    entry = Entry { time, junction, slot: index }
    if is_queued {
      @frontier.lower(edit @scratch, entry)
    } else {
      // By the time that this junction leaves the queue, its arcs will be in the cache.
      map.network.nodes.prefetch(junction)
      @annexes_reached += Int(map.is_annex(junction))
      if map.network.is_link(port) {
        @linked.push(junction)
      } else {
        @frontier.push(edit @scratch, entry)
      }
    }
  }
}

fn Dijkstra.make_room(edit self, map: RoadMap, more: Size) {
  if @scratch.has_room(more) { return }
  @scratch.move_to_direct(map.network.nodes.size)
  @frontier.follow_move()
}

// Returns the lane by which the quickest route leaves a settled node.
pub fn Dijkstra.lane_out_of(self, node: Node) -> Lane {
  index = @scratch.find(node) else panic("a route passes only through settled nodes")
  @scratch.label(index).lane
}
