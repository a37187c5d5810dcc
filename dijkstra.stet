// Dijkstra's search, which settles one node at a time, in order of time. It works on any map, and
// starts again from the incident when the waves give up.

part proofs/dijkstra

import ./cutoff { Cutoff }
import ./dijkstra_queue { DijkstraQueue, QueueEntry }
import ./dijkstra_table { DijkstraTable, unreached }
import ./fleet { Fleet }
import ./network { Lane, Network, Node, Port, lane_count, node_of, port_of }
import ./ranking { Candidate, are_distinct, are_in_order, keep_best, outranks, still_outranks }
import ./roads { RoadMap, open_port_is_drivable }
import ./route_tree { RouteTree, Way }
import ./routes { Signposts }
import ./searches {
  Incident, Spread, accounts_for, add_candidates, is_answer, is_far_enough, is_suitable,
  none_is_missed,
}
import ./tables { TableLimit }

pub type Dijkstra {
  table: DijkstraTable,
  queue: DijkstraQueue,
  // Nodes that a link has reached. That takes no time, so they're settled without being queued.
  linked: List<Node> = [],
  annexes_reached: Int = 0,
  pub readonly tree: ProofOnly<RouteTree> = proof_only(RouteTree.empty(0)),
  // The nodes that have left the queue or `linked`, and so have their final times.
  settled: ProofOnly<SpecSet<Node>> = proof_only(SpecSet()),
}

// Tests pass a small `last_generation`, to make the number wrap soon.
pub fn Dijkstra.new(hash_limit: TableLimit, last_generation: u32 = 0xffff_ffff) -> Dijkstra {
  Dijkstra { table: DijkstraTable.new(hash_limit, last_generation), queue: DijkstraQueue.new() }
}

pub fn Dijkstra.spread(self) -> Spread {
  Spread { junctions_reached: @table.size - @annexes_reached, storage: @table.storage }
}

// Runs Dijkstra's algorithm against the direction of travel. It returns the `wanted` first to
// arrive, once it has met all that tie with the last, since any of those may have a lower number.
pub fn Dijkstra.search(
  edit self,
  map: RoadMap,
  fleet: Fleet,
  incident: Incident,
  wanted: Size,
) -> List<Candidate> {
  require wanted > 0
  claim is_answer(result, @tree, map, fleet, incident, wanted) and @has_tree()

  @start(map, incident.junction)
  var candidates = List<Candidate>(), cutoff = Cutoff.new(incident, wanted), work = 0
  spec var now = 0
  loop {
    // Each settled node has been expanded, and its vehicles have been met.
    invariant @is_sound(map.network, now) and @has_expanded_all(map.network, none)
    invariant are_met(candidates, @tree, @settled, fleet, incident, wanted)
    invariant cutoff.wanted == wanted and cutoff.roll.is_sound(@tree, fleet, incident)
    invariant is_far_enough(candidates, @tree, fleet, incident, wanted, cutoff.latest_useful)

    // Links are left unexpanded only if the search is about to end.
    invariant @linked.is_empty() or now > cutoff.latest_useful

    entry = @next_queued(proof_only(map.network), proof_only(now), cutoff.latest_useful) else break
    spec now = entry.time
    var node = entry.node
    loop {
      invariant @is_sound(map.network, now) and @is_due(map.network, node, now)
      invariant are_met(candidates, @tree, @settled.without(node), fleet, incident, wanted)
      invariant @tree.goal == incident.junction
      invariant cutoff.wanted == wanted and cutoff.roll.is_sound(@tree, fleet, incident)
      invariant is_far_enough(candidates, @tree, fleet, incident, wanted, cutoff.latest_useful)

      if fleet.has_available_at(node) {
        add_candidates(edit candidates, fleet, incident, node, entry.time)
      }

      prove are_met(candidates, @tree, @settled, fleet, incident, wanted)
      work += 1
      @expand(map, node, entry.time)
      if cutoff.is_due(candidates, work) {
        cutoff.call_roll(candidates, fleet, incident, @tree)
        @rank(edit candidates, fleet, incident, wanted)
        cutoff.note_ranking(candidates, work)

        // A ranking that was put off may show that the rest of a large junction isn't needed.
        if entry.time > cutoff.latest_useful { break }
      }

      node = @next_linked(proof_only(map.network), proof_only(now)) else break
    }
  }

  @rank(edit candidates, fleet, incident, wanted)
  proof none_is_missed(candidates, @tree, map, fleet, incident, wanted, cutoff.latest_useful)
  candidates
}

// Keeps the best candidates, in order.
fn Dijkstra.rank(
  self,
  edit candidates: List<Candidate>,
  fleet: Fleet,
  incident: Incident,
  wanted: Size,
) {
  proved require are_met(candidates, @tree, @settled, fleet, incident, wanted)
  claim are_met(candidates, @tree, @settled, fleet, incident, wanted)
  claim candidates.size <= wanted and are_in_order(candidates)
  claim every arrival: Int {
    if outranks(old candidates, wanted, arrival, Int.max_value()) {
      outranks(candidates, wanted, arrival, Int.max_value())
    }
  }

  keep_best(edit candidates, wanted)
  prove every number: Int {
    is_met(candidates, @tree, @settled, fleet, incident, wanted, number)
  } by {
    stays_met(old candidates, candidates, @tree, @settled, fleet, incident, wanted, number)
  }
}

fn Dijkstra.start(edit self, map: RoadMap, goal: Node) {
  claim @is_sound(map.network, 0) and @tree.goal == goal and @linked.is_empty()
  claim every node: Node { not @settled.has(node) }

  @table.reset()
  @queue.clear()
  @linked.clear()
  @annexes_reached = 0
  @make_room(map, 1)
  slot = @table.find_or_add(goal)
  @table.set_route(slot, 0, 0)
  @queue.push(edit @table, QueueEntry { time: 0, node: goal, slot })
  @tree = proof_only(RouteTree.empty(goal).with_way(goal, Way { time: 0, lane: 0 }))
  @settled = proof_only(SpecSet())
}

// Settles the nearest node in the queue, unless it's too late to be useful.
inline fn Dijkstra.next_queued(
  edit self,
  network: ProofOnly<Network>,
  now: ProofOnly<Int>,
  latest_useful: Int,
) -> QueueEntry? {
  proved require @is_sound(network, now) and @has_expanded_all(network, none)
  proved require @linked.is_empty() or now > latest_useful
  claim match result {
    some(entry) => @is_sound(network, entry.time)
      and entry.time <= latest_useful
      and @is_due(network, entry.node, entry.time)
      and @has_settled(entry.node, old @settled)
    none => @tree.is_settled(network, latest_useful)
      and @has_tree()
      and identical(@settled, old @settled)
      and every node: Node {
        if @tree.reaches(node, latest_useful) { @settled.has(node) }
      }
  }

  entry = try @queue.pop(edit @table)
  if entry.time > latest_useful { return none }
  @settled = proof_only(@settled.with_key(entry.node))
  entry
}

// Settles a node that a link has reached.
inline fn Dijkstra.next_linked(
  edit self,
  network: ProofOnly<Network>,
  now: ProofOnly<Int>,
) -> Node? {
  proved require @is_sound(network, now) and @has_expanded_all(network, none)
  claim @is_sound(network, now)
  claim match result {
    some(node) => @is_due(network, node, now) and @has_settled(node, old @settled)
    none => @linked.is_empty() and identical(@settled, old @settled)
  }

  node = try @linked.pop()
  @settled = proof_only(@settled.with_key(node))
  node
}

// Tries a route through a settled node from each node that leads into it.
fn Dijkstra.expand(edit self, map: RoadMap, node: Node, now: Int) {
  // No route is this slow, since it has fewer roads than `max_junctions`.
  require now < unreached - u32.max_value()
  proved require @is_sound(map.network, now) and @is_due(map.network, node, now)
  claim @is_sound(map.network, now)
    and @has_expanded_all(map.network, none)
    and @has_grown_from(old @tree)

  @make_room(map, lane_count)
  for lane in 0..lane_count {
    invariant @is_sound(map.network, now) and @has_grown_from(old @tree)
    invariant every tried: Lane {
      end = map.network.end(port_of(node, tried))
      if tried < lane and end.is_open { @tree.reaches(node_of(end.far), now + end.time) }
    }

    port = port_of(node, lane)
    if map.network.is_open(port) { @try_port(map, port, now) }
  }
}

inline fn Dijkstra.try_port(edit self, map: RoadMap, port: Port, now: Int) {
  spec end = map.network.end(port)

  proved require @is_sound(map.network, now) and @tree.reaches(node_of(port), now)
  proved require end.is_open and now + end.time < unreached
  claim @is_sound(map.network, now) and @has_grown_from(old @tree)
  claim @tree.reaches(node_of(end.far), now + end.time)

  proof open_port_is_drivable(map, port)
  far_end = map.network.far_end(port)
  node = node_of(far_end)
  time = now + map.network.time(port)
  index = @table.find_or_add(node)
  known = @table.state(index).time
  prove known == @table.state_of(node).time and @queue.is_sound(@table)

  // No time is negative, so this skips every node that has already left the queue.
  if time >= known { return }

  @table.set_route(index, time, u8(far_end % lane_count))
  @tree = proof_only(@tree.with_way(node, Way { time, lane: far_end % lane_count }))
  prove @tree.is_sound(map.network) and @has_tree() and @queue.is_sound(@table)
  entry = QueueEntry { time, node, slot: index }
  if known != unreached {
    @queue.lower(edit @table, entry)
  } else {
    // By the time that this node leaves the queue, its arcs will be in the cache.
    map.network.nodes.prefetch(node)
    @annexes_reached += Int(map.is_annex(node))
    if map.network.is_link(port) { @linked.push(node) } else { @queue.push(edit @table, entry) }
  }
}

inline fn Dijkstra.make_room(edit self, map: RoadMap, more: Size) {
  proved require @queue.is_sound(@table)
  claim @queue.is_sound(@table) and identical(@queue.times, old @queue.times)
  claim every node: Node { @table.state_of(node) == (old @table).state_of(node) }

  if @table.has_room(more) { return }
  @table.move_to_direct(map.network.nodes.size)
  @queue.follow_move()
}

pub Dijkstra is Signposts {
  spec fn route_tree(self) -> RouteTree {
    if @has_tree() { @tree } else { RouteTree.empty(0) }
  }

  fn lane_out_of(self, node: Node) -> Lane {
    claim if @route_tree().ways.get(node) is some(way) { result == way.lane }

    index = @table.find(node) else panic("a route passes only through settled nodes")
    @table.state(index).lane
  }
}
