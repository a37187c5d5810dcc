// The fast search, which expands a whole wave of nodes at a time.
//
// A wave is every queued node whose time is within about one road of the least. Its nodes don't
// wait for each other, so their reads of memory overlap and their arcs are tried eight at a time. A
// few are expanded too early, and are queued again when a quicker route turns up. The search goes
// on until nothing in the queue is quick enough to matter, so the times are still exact.
//
// It gives up, and leaves the answer to Dijkstra's search, for any of these reasons:
// - The map has more nodes than a label can number, or the queue more labels than it can hold.
// - It comes to an open slow road, or to a time that could overflow a label (wave_horizon.stet).
// - It has wasted too much work (wave_work.stet), or spread too far ahead (wave_overshoot.stet).
//
// The order of the waves decides some ties between routes. So that order, and the point of giving
// up, must depend only on the map, the fleet and the incident's junction. They mustn't depend on
// how many vehicles are wanted, on their delays, on the deadline, or on `step_count`, which varies
// with the table's collisions.

part proofs/waves

import cpu/simd512
import ./cutoff { Cutoff }
import ./fleet { Fleet }
import ./network {
  Arc, Lane, Network, Node, end_is_in_arc, lane_count, lane_shift, node_of, open_bit, port_of,
  time_shift,
}
import ./packed { Width, low_bits }
import ./packed_time { quick_width }
import ./ranking { Candidate, are_distinct, are_in_order, keep_best, outranks }
import ./roads { RoadMap, ports_are_paired }
import ./route_tree { RouteTree, Way }
import ./routes { Signposts }
import ./searches {
  Incident, Spread, add_candidates, is_answer, is_far_enough, is_suitable, none_is_missed,
}
import ./tables { TableLimit }
import ./wave_horizon { Horizon }
import ./wave_labels {
  Label, generation_bits, is_unstamped, lane_bits, lane_in, new_label, node_in, node_limit,
  time_bits, time_in, time_limit,
}
import ./wave_overshoot { Overshoot }
import ./wave_queue { WaveQueue }
import ./wave_rows { keep_marked, row_size }
import ./wave_table { TableEntries, WaveTable }
import ./wave_work { is_too_much_work, work_of_wave }

pub type WaveSearch {
  table: WaveTable,
  queue: WaveQueue = WaveQueue.new(),
  // The labels that were last taken from the queue.
  wave: List<Label> = [],
  // The labels that the latest wave led to, and a bit for each that may be an improvement.
  steps: List<Label> = List.filled(row_size, u64(0)),
  marks: List<u8> = [],
  // The nodes of the latest wave that have an available vehicle.
  occupied: List<Node> = [],
  annexes_reached: Int = 0,
  // The least time in the queue. Every quicker node has its final route, even if the search gives
  // up.
  earliest: Int = 0,
  pub readonly tree: ProofOnly<RouteTree> = proof_only(RouteTree.empty(0)),
}

// Tests pass a small `last_generation`, to make the number wrap soon.
pub fn WaveSearch.new(
  hash_limit: TableLimit,
  last_generation: wave_table.Generation = wave_table.max_generation,
) -> WaveSearch {
  WaveSearch { table: WaveTable.new(hash_limit, last_generation) }
}

pub fn WaveSearch.spread(self) -> Spread {
  Spread { junctions_reached: @table.size - @annexes_reached, storage: @table.storage }
}

pub WaveSearch is Signposts {
  spec fn route_tree(self) -> RouteTree {
    if @has_tree() { @tree } else { RouteTree.empty(0) }
  }

  fn lane_out_of(self, node: Node) -> Lane {
    claim if @route_tree().ways.get(node) is some(way) { result == way.lane }

    lane_in(@label_of(node))
  }
}

// Whether a search that gave up had already settled a vehicle that Dijkstra's then found.
pub fn WaveSearch.has_settled(self, candidate: Candidate) -> Bool {
  claim if result and @has_tree() { @tree.reaches(candidate.junction, candidate.time) }

  candidate.time < @earliest and time_in(@label_of(candidate.junction)) == candidate.time
}

fn WaveSearch.label_of(self, node: Node) -> Label {
  require node < node_limit
  claim if @has_tree() { @tree.ways.get(node) == way_in(result) }

  @table.find(node) else panic("the node has been reached")
}

// Returns the `wanted` first to arrive, or none if it gives up.
//
// Each pass has five stages. The 1st, 3rd and 5th decide tied routes, so they never read `cutoff`
// or `candidates`. The 2nd and 4th may only end the search. Changing the stages' order would change
// where some searches stop or give up, and so what `last_spread` reports.
pub fn WaveSearch.search(
  edit self,
  map: RoadMap,
  fleet: Fleet,
  incident: Incident,
  wanted: Size,
) -> List<Candidate>? {
  require wanted > 0
  claim if result is some(found) { is_answer(found, @tree, map, fleet, incident, wanted) }
  claim @has_tree() and @tree.is_sound(map.network) and @tree.goal == incident.junction

  @start(incident.junction)

  if map.network.nodes.size > node_limit { return none }

  // A step's lane leads back to the node that it came from.
  proof ports_are_paired(map)
  @steps[0] = new_label(incident.junction, 0)
  var step_count = 1, wave_size = 1, work = 0, overshoot = Overshoot.new()
  var horizon = Horizon.new(map.network, incident.junction, map.quick_time_limit())
  var candidates = List<Candidate>(), cutoff = Cutoff.new(incident, wanted)

  // The queue as it was before the latest wave was taken.
  spec var queue = @queue
  loop {
    // Every label stands for a real route, and no way into an expanded node has been dropped.
    invariant @is_sound(map.network) and are_valid(@tree, map.network, @steps, step_count)
    invariant has_tried(@tree, @queue, map.network, @steps, step_count)
    invariant are_reached(candidates, @tree, fleet, incident)

    // The vehicles at each expanded node have been met.
    invariant are_met(candidates, @tree, @queue, fleet, incident, wanted)
    invariant is_far_enough(candidates, @tree, fleet, incident, wanted, cutoff.latest_useful)

    // 1. Queue the last wave's steps, and take the next wave. The queue's size counts as work, so
    //    it
    // gets room for every step that was written, and not just for `step_count`.
    if not @queue.make_room(lane_count * wave_size) { return none }
    @improve(map, step_count)
    spec queue = @queue
    prove are_met(candidates, @tree, queue, fleet, incident, wanted)
    least = @take_wave(horizon.time) else break
    wave_size = @wave.size

    // 2. Stop if it isn't needed, before it can make the search give up.
    if @earliest > cutoff.latest_useful { break }

    // 3. Expand it, or give up. The reasons may be tested in any order, but only a wave that passes
    // the first two is safe to expand.
    if @earliest > horizon.latest_safe { return none }
    if @comes_to_slow_road(map.network) { return none }
    @expand(map.network, fleet, proof_only(queue))
    work += @work_of_latest_wave(fleet)
    overshoot.note_wave(@earliest, horizon.time, @table.size)
    if is_too_much_work(work, @table.size) or not overshoot.allows(@table.size) { return none }

    // 4. Meet its vehicles. A ranking that was put off may show that it wasn't needed after all.
    @meet_vehicles(fleet, incident, edit candidates)
    if cutoff.is_due(candidates, work, overshoot.is_ranking_urgent) {
      @update_cutoff(edit cutoff, edit candidates, fleet, incident, work)
      overshoot.note_ranking()
      if @earliest > cutoff.latest_useful { break }
    }

    // 5. Get ready for the next wave.
    horizon.advance(map.network, node_in(least), @earliest, wave_size)
    step_count = @keep_promising(wave_size)
  }

  // Nothing useful was still waiting, so every node that matters has been expanded.
  prove every label: Label {
    if queue.has(label) { time_in(label) > cutoff.latest_useful }
  }

  prove every node: Node {
    if @tree.ways.get(node) is some(way) and way.time <= cutoff.latest_useful {
      expanded_at(@tree, queue, node) == way.time
    }
  }

  @rank(edit candidates, wanted)
  prove are_met(candidates, @tree, queue, fleet, incident, wanted)
  proof none_is_missed(candidates, @tree, map, fleet, incident, wanted, cutoff.latest_useful)
  candidates
}

fn WaveSearch.start(edit self, goal: Node) {
  claim @has_tree() and identical(@tree, RouteTree.empty(goal))
  claim every label: Label { not @queue.has(label) }

  @table.reset()
  @queue.clear()
  @annexes_reached = 0
  @earliest = 0
  @tree = proof_only(RouteTree.empty(goal))
}

// Call this once the routes have been read, so that the next search doesn't pay for a wide one.
pub fn WaveSearch.finish(edit self) {
  claim @table.size == 0

  @table.reset()
}

// Moves every label up to the horizon from the queue to `wave`, which may be none of them. It
// returns the least label that the queue had, or none if it was empty.
simd fn WaveSearch.take_wave(edit self, horizon: Int) -> Label? {
  proved require horizon < time_limit - 1
  claim was_taken(@wave, old @queue, @queue)
  claim every label in @wave { time_in(label) <= horizon }
  claim every label: Label {
    if (old @queue).has(label) { result is not none and @earliest <= time_in(label) }
  }

  simd512.enable()
  least = try @queue.take_below(new_label(0, horizon + 1), edit @wave)
  @earliest = time_in(least)
  least
}

// Whether the wave would have to step along a slow road, whose time a label may not hold.
inline fn WaveSearch.comes_to_slow_road(self, network: Network) -> Bool {
  network.has_slow_road() and has_slow_way_into_any(network, @wave)
}

simd fn has_slow_way_into_any(network: Network, wave: [Label]) -> Bool {
  proved require network.has_slow_road()

  wave.any(label => network.has_slow_way_into(node_in(label)))
}

// Writes four steps for each node of the wave, and lists the nodes that have vehicles. `queue` is
// the one that the wave was taken from.
simd fn WaveSearch.expand(edit self, network: Network, fleet: Fleet, queue: ProofOnly<WaveQueue>) {
  proved require was_taken(@wave, queue, @queue) and has_tried(@tree, queue, network, [], 0)
  proved require every label in @wave {
    is_safe(network, label) and is_known(@tree, network, label)
  }

  claim are_valid(@tree, network, @steps, lane_count * @wave.size)
  claim has_tried(@tree, @queue, network, @steps, lane_count * @wave.size)
  claim every node: Node {
    expanded_at(@tree, @queue, node) == expanded_at(@tree, queue, node)
      or (expanded_at(@tree, queue, node) is none and is_noted(@occupied, fleet, node))
  }

  simd512.enable()
  prove every node: Node {
    expanded_at(@tree, @queue, node) == expanded_at(@tree, queue, node) or any label in @wave {
      node_in(label) == node and expanded_at(@tree, @queue, node) == time_in(label)
    }
  }

  @write_steps(network, fleet)
}

inline fn WaveSearch.write_steps(edit self, network: Network, fleet: Fleet) {
  proved require every label in @wave {
    is_safe(network, label) and is_known(@tree, network, label)
  }

  claim are_valid(@tree, network, @steps, lane_count * @wave.size)
  claim every label in @wave {
    is_noted(@occupied, fleet, node_in(label))
      and has_steps_from(network, label, @steps, lane_count * @wave.size)
  }

  @steps.grow_to(lane_count * @queue.capacity(), 0)
  @occupied.clear()
  fields = arc_fields(network.node_width, network.time_width)
  for at, label in @wave {
    invariant every k in 0..at { is_noted(@occupied, fleet, node_in(@wave[k])) }
    invariant every k in 0..at { has_steps_from(network, @wave[k], @steps, lane_count * at) }

    write_steps_from(network, fields, label, edit @steps, lane_count * at, @tree)
    if fleet.has_available_at(node_in(label)) { @occupied.push(node_in(label)) }
  }
}

// A mask that leaves an arc's far node, far lane and quick time, without its road's number. No wave
// that comes to a slow road is expanded, so the slow bit is left out too.
fn arc_fields(node_width: Width, time_width: Width) -> Arc {
  low_bits(u64.max_value(), node_width)
    | lane_bits
    | (low_bits(u64.max_value(), min(time_width, quick_width)) <<% time_shift)
}

inline fn write_steps_from(
  network: Network,
  fields: Arc,
  label: Label,
  edit steps: [Label],
  start: Size,
  tree: ProofOnly<RouteTree>,
) {
  proved require fields == arc_fields(network.node_width, network.time_width)
  proved require is_safe(network, label) and is_known(tree, network, label)
  claim start + lane_count <= steps.size and every at in 0..start { steps[at] == (old steps)[at] }
  claim every at in start..start + lane_count { is_valid(tree, network, steps[at]) }
  claim has_steps_from(network, label, steps, start + lane_count)

  arcs = network.nodes[node_in(label)]
  edit next = steps[start..start + lane_count]
  for k in 0..lane_count { next[k] = step_by(arcs[k], fields, label) }

  prove every lane: Lane { is_step_from(network, label, lane, steps[start + lane]) } by {
    step_follows_arc(network, label, lane)
  }

  prove every at in start..start + lane_count { is_valid(tree, network, steps[at]) } by {
    step_is_valid(tree, network, label, at - start, steps[at])
  }
}

// The horizon keeps this sum from wrapping. A way that's shut repeats the label that the table has
// already, so it's ruled out along with the steps that are too slow.
inline fn step_by(arc: Arc, fields: Arc, label: Label) -> Label {
  if (arc & open_bit) != 0 { (label & time_bits) +% (arc & fields) } else { label }
}

// Call this after `expand`, which lists the nodes that have vehicles.
inline fn WaveSearch.work_of_latest_wave(self, fleet: Fleet) -> Int {
  vehicles = @occupied.sum(junction => fleet.count_available_at(junction))
  work_of_wave(@queue.capacity(), @wave.size, vehicles)
}

// Drops most of the steps that are no improvement, and returns how many are left.
fn WaveSearch.keep_promising(edit self, wave_size: Size) -> Size {
  proved require @has_tree() and lane_count * wave_size <= @steps.size
  proved require every at in 0..lane_count * wave_size { is_unstamped(@steps[at]) }
  claim are_thinned(@tree, old @steps, lane_count * wave_size, @steps, result)

  written = lane_count * wave_size
  row_count = written.ceil_div(row_size)
  edit steps = @steps[..row_size * row_count]

  // Trying a step twice is harmless, so the last row is filled out with copies.
  if written < steps.size { steps.copy_items(written - lane_count, written, lane_count) }

  @marks.grow_to(row_count, 0)
  @table.mark_promising(steps, edit @marks[..row_count])
  keep_marked(edit steps, @marks[..row_count])
}

// Records and queues each step that's the best yet for its node.
simd fn WaveSearch.improve(edit self, map: RoadMap, step_count: Size) {
  proved require @is_sound(map.network) and are_valid(@tree, map.network, @steps, step_count)
  claim @is_sound(map.network) and @has_improved(old @tree, old @queue)
  claim every at in 0..step_count { @tree.reaches(node_in(@steps[at]), time_in(@steps[at])) }

  @table.make_room(step_count, map.network.nodes.size)
  for at in 0..step_count {
    invariant @is_sound(map.network) and @has_improved(old @tree, old @queue)

    @try_step(map, @steps[at])
  }
}

inline fn WaveSearch.try_step(edit self, map: RoadMap, step: Label) {
  proved require @is_sound(map.network) and is_valid(@tree, map.network, step)
  claim @is_sound(map.network) and @has_improved(old @tree, old @queue)
  claim @tree.reaches(node_in(step), time_in(step))

  prove (step & ~generation_bits) == step

  // By the time that this node leaves the queue, its arcs will be in the cache.
  map.network.nodes.prefetch(node_in(step))
  slot = @table.locate(step)
  if not @table.is_used(slot) {
    @table.add(slot, step, @queue.push(step))
    if map.is_annex(node_in(step)) { @annexes_reached += 1 }
  } else if time_in(step) < time_in(@table.label(slot)) {
    @table.replace(slot, step, @queue.lower(@table.position(slot), step))
  } else if wins_tie(map.network, step, @table.label(slot)) {
    @table.replace(slot, step, @table.position(slot))
  } else {
    return
  }

  @tree = proof_only(@tree.with_way(node_in(step), way_in(step)))
}

// Of two equally quick routes, Dijkstra's search meets the one with the longer first road sooner,
// and keeps it. Choosing the same way makes the two searches agree on nearly every route.
inline fn wins_tie(network: Network, step: Label, known: Label) -> Bool {
  claim if result { time_in(step) == time_in(known) }

  node = node_in(step)
  time_in(step) == time_in(known)
    and network.time(port_of(node, lane_in(step))) > network.time(port_of(node, lane_in(known)))
}

// Adds the suitable vehicles that the latest wave met.
fn WaveSearch.meet_vehicles(
  self,
  fleet: Fleet,
  incident: Incident,
  edit candidates: List<Candidate>,
) {
  proved require @has_tree() and are_reached(candidates, @tree, fleet, incident)
  claim are_reached(candidates, @tree, fleet, incident) and extends(candidates, old candidates)
  claim every node in @occupied { has_all_at(candidates, fleet, incident, node) }

  for junction in @occupied {
    add_candidates(edit candidates, fleet, incident, junction, time_in(@label_of(junction)))
  }
}

// Ranks the candidates, and has the cutoff work out from them how far the search still has to go.
fn WaveSearch.update_cutoff(
  self,
  edit cutoff: Cutoff,
  edit candidates: List<Candidate>,
  fleet: Fleet,
  incident: Incident,
  work: Int,
) {
  spec wanted = old cutoff.wanted

  proved require @has_tree() and cutoff.roll.is_sound(@tree, fleet, incident)
  proved require are_reached(candidates, @tree, fleet, incident)
  proved require are_met(candidates, @tree, @queue, fleet, incident, cutoff.wanted)
  proved require is_far_enough(
    candidates, @tree, fleet, incident, cutoff.wanted, cutoff.latest_useful,
  )
  claim cutoff.wanted == wanted and cutoff.roll.is_sound(@tree, fleet, incident)
  claim cutoff.latest_useful <= old cutoff.latest_useful
  claim are_reached(candidates, @tree, fleet, incident)
  claim are_met(candidates, @tree, @queue, fleet, incident, wanted)
  claim is_far_enough(candidates, @tree, fleet, incident, wanted, cutoff.latest_useful)

  cutoff.call_roll(candidates, fleet, incident, @tree)
  @rank(edit candidates, cutoff.wanted)
  cutoff.note_ranking(candidates, work)
}

// Keeps the best candidates, in order. A junction that was expanded again has a quicker time now,
// and has added its vehicles twice.
fn WaveSearch.rank(self, edit candidates: List<Candidate>, wanted: Size) {
  proved require @has_tree() and every met in candidates { @tree.reaches(met.junction, met.time) }
  proved require every a in candidates {
    every b in candidates {
      a.vehicle != b.vehicle or (a.junction == b.junction and a.delay == b.delay)
    }
  }

  claim candidates.size <= wanted and are_in_order(candidates) and are_distinct(candidates)
  claim every kept in candidates {
    any met in old candidates { is_updated(kept, met, @tree) }
  }

  claim every met in old candidates {
    @tree.ways.get(met.junction) is some(way)
      and is_met(candidates, wanted, way.time + met.delay, met.vehicle)
  }

  claim every arrival: Int {
    every number: Int {
      if outranks(old candidates, wanted, arrival, number) {
        outranks(candidates, wanted, arrival, number)
      }
    }
  }

  for at in 0..candidates.size {
    candidates[at].time = time_in(@label_of(candidates[at].junction))
  }

  keep_best(edit candidates, wanted)
}
