// The fast search, which expands a whole wave of nodes at a time.
//
// A wave is every queued node whose time is within about one road of the least. Its nodes don't
// wait for each other, so their reads of memory overlap and their arcs are tried eight at a time. A
// few are expanded too early, and are queued again when a quicker route turns up. The search goes
// on until nothing in the queue is as quick as the last vehicle wanted, so the times are still
// exact.
//
// It gives up if the times or the queue outgrow their fields, or if the map's shape makes it waste
// too much work.
//
// The order of the waves decides some ties between routes. So that order, and the point of giving
// up, must depend only on the map and the incident's junction. They mustn't depend on how many
// vehicles are wanted, or on `step_count`, which varies with the table's collisions.

import cpu/simd512
import ./fleet { Fleet }
import ./label_table { LabelTable }
import ./labels {
  Label, lane_bits, lane_in, new_label, node_in, node_limit, time_bits, time_in, time_limit,
}
import ./network { Lane, Network, Node, lane_count, open_bit, port_of, time_shift }
import ./packed { low_bits }
import ./ranking { Candidate }
import ./roads { RoadMap }
import ./rows { keep_marked, row_size }
import ./scratch { HashLimit }
import ./searches { Incident, Spread }
import ./wave_queue { WaveQueue }

// Work is counted in expansions of a node, and these are rough rates for a wave's other costs.
const work_per_wave = 2
const positions_per_work = 128

// With more work than this for each node that's been reached, Dijkstra's search would be quicker.
const work_per_node = 3
const work_to_start = 1000

// A wave of fewer nodes than this spends most of its time on overhead.
const thin_wave = 4

pub type WaveSearch {
  table: LabelTable,
  queue: WaveQueue = WaveQueue.new(),
  wave: List<Label> = [],
  // The labels that the latest wave led to, and a bit for each that may be an improvement.
  steps: List<Label> = List.filled(row_size, u64(0)),
  marks: List<u8> = [],
  // The nodes of the latest wave that have an available vehicle.
  occupied: List<Node> = [],
  annexes_reached: Int = 0,
  // The least time in the queue. Every quicker node has its final route, even if the search gives
  // up.
  pub readonly earliest: Int = 0,
}

// Tests pass a small `last_generation`, to make the number wrap soon.
pub fn WaveSearch.new(
  hash_limit: HashLimit,
  last_generation: label_table.Generation = label_table.max_generation,
) -> WaveSearch {
  WaveSearch { table: LabelTable.new(hash_limit, last_generation) }
}

pub fn WaveSearch.spread(self) -> Spread {
  Spread { junctions_reached: @table.size - @annexes_reached, storage: @table.storage }
}

// Returns the lane by which the quickest route leaves a node that's on a candidate's route.
pub fn WaveSearch.lane_out_of(self, node: Node) -> Lane { lane_in(@label_of(node)) }

fn WaveSearch.label_of(self, node: Node) -> Label {
  @table.find(node) else panic("the node has been reached")
}

// Returns the `wanted` nearest vehicles, or none if it gives up.
pub fn WaveSearch.search(
  edit self,
  map: RoadMap,
  fleet: Fleet,
  incident: Incident,
  wanted: Size,
) -> List<Candidate>? {
  require wanted > 0
  claim if result is some(found) {
    every candidate in found { fleet.may_offer(candidate.vehicle, incident.needs) }
  }

  @earliest = 0

  // Any road's time can be added to this without overflowing a label.
  latest_safe = time_limit - 1 - (1 << map.network.time_width)
  if latest_safe < 0 or map.network.nodes.size > node_limit { return none }

  @table.reset()
  @queue.clear()
  @annexes_reached = 0
  @steps[0] = new_label(incident.junction, 0)
  var step_count = 1, wave_size = 1, work = 0
  var width = typical_time(map.network, incident.junction)
  var candidates = List<Candidate>(), latest_useful = Int.max_value()
  var ranked_count = 0, next_ranking = 0
  loop {
    invariant every candidate in candidates { fleet.may_offer(candidate.vehicle, incident.needs) }

    if not @queue.make_room(lane_count * wave_size) { return none }
    @improve(map, step_count)

    // A thin wave costs more than any work that a wider one might waste.
    reach = if wave_size < thin_wave { 2 * width } else { width }
    (least, taken) = @expand(map.network, fleet, min(@earliest + reach, latest_safe)) else break
    (@earliest, wave_size) = (time_in(least), taken)
    if @earliest > latest_useful { break }

    work += work_per_wave + wave_size + @queue.capacity() / positions_per_work
    if @earliest > latest_safe or work > work_to_start + work_per_node * @table.size { return none }

    // Ranking a great many vehicles is put off until the search has done as much other work.
    @add_candidates(fleet, incident, edit candidates)
    if candidates.size > max(ranked_count, wanted - 1) and work >= next_ranking {
      @rank(edit candidates, wanted)
      (ranked_count, next_ranking) = (candidates.size, work + wanted)
      if ranked_count == wanted { latest_useful = candidates[wanted - 1].time }
    }

    // Roads are longer in some parts of a map, so the width is a running mean of nearby ones.
    if wave_size > 0 {
      width = (7 * width + typical_time(map.network, node_in(least))) / 8
    }

    step_count = @keep_promising(wave_size)
  }

  @rank(edit candidates, wanted)
  candidates
}

// Call this once the routes have been read, so that the next search doesn't pay for a wide one.
pub fn WaveSearch.finish(edit self) {
  if @table.storage is :direct { @table.reset() }
}

// Returns the time of one of a node's two middling roads, so that an odd one out doesn't count.
fn typical_time(network: Network, node: Node) -> Int {
  var times = [u32(0); lane_count]
  for lane in 0..lane_count { times[lane] = network.time(port_of(node, lane)) }
  min(max(times[0], times[2]), max(times[1], times[3]))
}

// Takes the next wave from the queue, and writes four steps for each of its nodes. It returns the
// least label that the queue had and the size of the wave, or none if the queue was empty.
simd fn WaveSearch.expand(
  edit self,
  network: Network,
  fleet: Fleet,
  horizon: Int,
) -> (Label, Size)? {
  simd512.enable()
  @steps.grow_to(lane_count * @queue.capacity(), 0)
  @occupied.clear()

  // Leaves an arc's far node, far lane and time, without its road's number.
  arc_fields = low_bits(u64.max_value(), network.node_width)
    | lane_bits
    | (low_bits(u64.max_value(), network.time_width) << time_shift)
  least = try @queue.take_below(new_label(0, horizon + 1), edit @wave)
  edit steps = @steps[..]
  edit occupied = @occupied
  for at, label in @wave {
    arcs = network.nodes[node_in(label)]
    edit next = steps[lane_count * at..lane_count * at + lane_count]
    for k in 0..lane_count {
      // The horizon keeps this sum from wrapping. A way that's shut repeats the label that the
      // table has already, so it's ruled out along with the steps that are too slow.
      next[k] = if (arcs[k] & open_bit) != 0 {
        (label & time_bits) +% (arcs[k] & arc_fields)
      } else {
        label
      }
    }

    if fleet.has_available_at(node_in(label)) { occupied.push(node_in(label)) }
  }

  (least, @wave.size)
}

// Drops most of the steps that are no improvement, and returns how many are left.
fn WaveSearch.keep_promising(edit self, wave_size: Size) -> Size {
  written = lane_count * wave_size
  row_count = written.ceil_div(row_size)
  edit steps = @steps[..row_size * row_count]

  // Trying a step twice is harmless, so the last row is filled out with copies.
  if written < steps.size { steps.copy_items(written - lane_count, written, lane_count) }
  @marks.grow_to(row_count, 0)
  @table.mark_promising(steps, edit @marks[..row_count])
  keep_marked(edit steps, @marks[..row_count])
}

// Records and queues each step that's the best yet for its node.
simd fn WaveSearch.improve(edit self, map: RoadMap, step_count: Size) {
  @table.make_room(step_count, map.network.nodes.size)
  for step in @steps[..step_count] {
    // By the time that this node leaves the queue, its arcs will be in the cache.
    map.network.nodes.prefetch(node_in(step))
    slot = @table.locate(step)
    if not @table.is_used(slot) {
      @table.add(slot, step, @queue.push(step))
      if map.is_annex(node_in(step)) { @annexes_reached += 1 }
    } else if time_in(step) < time_in(@table.label(slot)) {
      @table.replace(slot, step, @queue.lower(@table.position(slot), step))
    } else if wins_tie(map.network, step, @table.label(slot)) {
      @table.replace(slot, step, @table.position(slot))
    }
  }
}

// Of two equally quick routes, Dijkstra's search meets the one with the longer first road sooner,
// and keeps it. Choosing the same way makes the two searches agree on nearly every route.
inline fn wins_tie(network: Network, step: Label, known: Label) -> Bool {
  node = node_in(step)
  time_in(step) == time_in(known)
    and network.time(port_of(node, lane_in(step))) > network.time(port_of(node, lane_in(known)))
}

// Adds the suitable vehicles that the latest wave met.
fn WaveSearch.add_candidates(
  self,
  fleet: Fleet,
  incident: Incident,
  edit candidates: List<Candidate>,
) {
  claim every candidate in candidates {
    (old candidates).has(candidate) or fleet.may_offer(candidate.vehicle, incident.needs)
  }

  for junction in @occupied {
    for vehicle in fleet.suitable_at(junction, incident.needs) {
      candidates.push(Candidate { vehicle, time: time_in(@label_of(junction)), junction })
    }
  }
}

// Keeps the best candidates, in order. A junction that was expanded again has a quicker time now,
// and has added its vehicles twice.
fn WaveSearch.rank(self, edit candidates: List<Candidate>, wanted: Size) {
  claim every kept in candidates {
    any candidate in old candidates { candidate.vehicle == kept.vehicle }
  }

  for edit candidate in candidates { candidate.time = time_in(@label_of(candidate.junction)) }
  candidates.sort_by(candidate => (candidate.time, candidate.vehicle))
  candidates.dedup()
  candidates.truncate(wanted)
}
