// What holds between one wave and the next.
//
// Every label in the table, the queue or the steps stands for a real route. A node that isn't
// waiting in the queue has been expanded at its present time: each way into it is in the table or
// among the steps, and its vehicles have been met.

part of waves

pub spec fn way_in(label: Label) -> Way { Way { time: time_in(label), lane: lane_in(label) } }

// Whether the table has just the times and lanes of the tree.
pub spec fn WaveSearch.has_tree(self) -> Bool { match_tree(@table.entries, @tree) }

spec fn match_tree(entries: TableEntries, tree: RouteTree) -> Bool {
  every node: Node {
    match entries.get(node) {
      some(entry) => tree.ways.get(node) == way_in(entry.label)
      none => not tree.ways.has(node)
    }
  }
}

spec fn WaveSearch.is_sound(self, network: Network) -> Bool {
  @has_tree() and @tree.is_sound(network) and every label: Label {
    if @queue.has(label) { is_known(@tree, network, label) }
  }
}

spec fn is_valid(tree: RouteTree, network: Network, label: Label) -> Bool {
  is_unstamped(label) and tree.supports(network, node_in(label), way_in(label))
}

spec fn is_known(tree: RouteTree, network: Network, label: Label) -> Bool {
  is_valid(tree, network, label) and tree.reaches(node_in(label), time_in(label))
}

spec fn are_valid(tree: RouteTree, network: Network, steps: [Label], count: Int) -> Bool {
  count <= steps.size and every at in 0..count { is_valid(tree, network, steps[at]) }
}

// The node's time, unless it's waiting to be expanded at that time.
spec fn expanded_at(tree: RouteTree, queue: WaveQueue, node: Node) -> Int? {
  opaque

  claim result is none or result == tree.ways.get(node)?.time

  way = try tree.ways.get(node)
  if is_waiting(queue, node, way.time) { none } else { way.time }
}

spec fn is_waiting(queue: WaveQueue, node: Node, time: Int) -> Bool {
  any label: Label {
    queue.has(label) and node_in(label) == node and time_in(label) == time
  }
}

// Whether the wave has just the labels that have left the queue, and none has joined it.
spec fn was_taken(wave: [Label], before: WaveQueue, now: WaveQueue) -> Bool {
  (every label in wave { before.has(label) }) and every label: Label {
    if now.has(label) { before.has(label) } else { wave.has(label) or not before.has(label) }
  }
}

// Whether nodes have only become quicker, and those that did are waiting.
spec fn WaveSearch.has_improved(self, tree: RouteTree, queue: WaveQueue) -> Bool {
  @tree.improves_on(tree) and every node: Node {
    if expanded_at(@tree, @queue, node) is some(time) { expanded_at(tree, queue, node) == time }
  }
}

spec fn has_step(steps: [Label], count: Int, node: Node, time: Int) -> Bool {
  count <= steps.size
    and any at in 0..count { node_in(steps[at]) == node and time_in(steps[at]) == time }
}

// Whether the goal, and each way into an expanded node, is in the tree or the first `count` steps.
spec fn has_tried(
  tree: RouteTree,
  queue: WaveQueue,
  network: Network,
  steps: [Label],
  count: Int,
) -> Bool {
  (tree.reaches(tree.goal, 0) or has_step(steps, count, tree.goal, 0)) and every node: Node {
    every lane: Lane {
      end = network.end(port_of(node, lane))
      if expanded_at(tree, queue, node) is some(time) and end.is_open {
        tree.reaches(node_of(end.far), time + end.time)
          or has_step(steps, count, node_of(end.far), time + end.time)
      }
    }
  }
}

// Whether the label can be extended by each open arc of its node, with no field overflowing.
spec fn is_safe(network: Network, label: Label) -> Bool {
  network.is_paired() and network.nodes.size <= node_limit and every lane: Lane {
    end = network.end(port_of(node_in(label), lane))
    if end.is_open {
      end.time < 1 << quick_width and time_in(label) + end.time < time_limit
    }
  }
}

spec fn is_step_from(network: Network, label: Label, lane: Lane, step: Label) -> Bool {
  end = network.end(port_of(node_in(label), lane))
  if not end.is_open { return step == label }
  is_unstamped(step)
    and port_of(node_in(step), lane_in(step)) == end.far
    and time_in(step) == time_in(label) + end.time
}

spec fn has_steps_from(network: Network, label: Label, steps: [Label], count: Int) -> Bool {
  every lane: Lane {
    end = network.end(port_of(node_in(label), lane))
    if end.is_open {
      has_step(steps, count, node_of(end.far), time_in(label) + end.time)
    }
  }
}

// Whether the `kept` steps are among the `written` ones, and the rest were no improvement.
spec fn are_thinned(
  tree: RouteTree,
  before: [Label],
  written: Int,
  steps: [Label],
  kept: Int,
) -> Bool {
  written <= before.size
    and kept <= steps.size
    and (every to in 0..kept {
      any from in 0..written { steps[to] == before[from] }
    })
    and every from in 0..written {
      (node, time) = (node_in(before[from]), time_in(before[from]))
      tree.reaches(node, time) or has_step(steps, kept, node, time)
    }
}

// Whether the node is listed as occupied, or else has no vehicle to offer.
spec fn is_noted(occupied: [Node], fleet: Fleet, node: Node) -> Bool {
  occupied.has(node) or every number: Int {
    every needs: u64 { not fleet.may_offer_at(number, needs, node) }
  }
}

spec fn are_reached(
  candidates: [Candidate],
  tree: RouteTree,
  fleet: Fleet,
  incident: Incident,
) -> Bool {
  every candidate in candidates {
    is_suitable(candidate, fleet, incident) and tree.reaches(candidate.junction, candidate.time)
  }
}

spec fn has_vehicle(candidates: [Candidate], number: Int) -> Bool {
  any candidate in candidates { candidate.vehicle == number }
}

spec fn is_met(candidates: [Candidate], wanted: Size, arrival: Int, number: Int) -> Bool {
  has_vehicle(candidates, number) or outranks(candidates, wanted, arrival, number)
}

// Whether each suitable vehicle at an expanded node is a candidate, or has been beaten.
spec fn are_met(
  candidates: [Candidate],
  tree: RouteTree,
  queue: WaveQueue,
  fleet: Fleet,
  incident: Incident,
  wanted: Size,
) -> Bool {
  every number: Int {
    if fleet.junction_if_suitable(number, incident.needs) is some(node)
        and expanded_at(tree, queue, node) is some(time) {
      is_met(candidates, wanted, time + fleet.delay_of(number), number)
    }
  }
}

spec fn has_all_at(candidates: [Candidate], fleet: Fleet, incident: Incident, node: Node) -> Bool {
  every number: Int {
    if fleet.may_offer_at(number, incident.needs, node) { has_vehicle(candidates, number) }
  }
}

spec fn extends(now: [Candidate], before: [Candidate]) -> Bool {
  before.size <= now.size and every at, candidate in before { now[at] == candidate }
}

spec fn is_updated(now: Candidate, before: Candidate, tree: RouteTree) -> Bool {
  now.vehicle == before.vehicle
    and now.junction == before.junction
    and now.delay == before.delay
    and tree.ways.get(now.junction)?.time == now.time
}

proof fn step_follows_arc(network: Network, label: Label, lane: Lane) {
  spec port = port_of(node_in(label), lane)
  spec arc = network.arc_at(port)
  spec fields = arc_fields(network.node_width, network.time_width)

  require is_safe(network, label)

  claim is_step_from(network, label, lane, step_by(arc, fields, label))

  end_is_in_arc(network, port)
  masked_arc_is_label(arc, network.node_width, network.time_width)
}

proof fn masked_arc_is_label(arc: Arc, node_width: Width, time_width: Width) {
  spec masked = arc & arc_fields(node_width, time_width)

  require 1 << node_width <= node_limit

  claim is_unstamped(masked) and node_in(masked) == low_bits(arc, node_width) by bits
  claim lane_in(masked) == (arc >> lane_shift) % lane_count by bits
  claim time_in(masked) == low_bits(arc >> time_shift, min(time_width, quick_width)) by bits
}

proof fn step_is_valid(tree: RouteTree, network: Network, label: Label, lane: Lane, step: Label) {
  require network.is_paired(),
    is_known(tree, network, label),
    is_step_from(network, label, lane, step)
  claim is_valid(tree, network, step)
}
