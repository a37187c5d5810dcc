// What holds at each step of Dijkstra's search. `now` is the time of the latest node to be settled.

part of dijkstra

// Whether the table has just the times and lanes of the tree.
pub spec fn Dijkstra.has_tree(self) -> Bool {
  every node: Node {
    state = @table.state_of(node)
    match @tree.ways.get(node) {
      some(way) => way.time == state.time and way.lane == state.lane and way.time < unreached
      none => state.time == unreached
    }
  }
}

spec fn Dijkstra.is_sound(self, network: Network, now: Int) -> Bool {
  now >= 0
    and @has_tree()
    and @queue.is_sound(@table)
    and @tree.is_sound(network)
    and @tree.reaches(@tree.goal, 0)
    and @linked.all_distinct(node => node)
    and (every node in @linked {
      @tree.ways.get(node)?.time == now and not @settled.has(node) and not @queue.times.has(node)
    })
    and every node: Node { @is_in_its_place(node, now) }
}

// A node that has been reached is settled, queued or linked, and the settled ones are the nearest.
spec fn Dijkstra.is_in_its_place(self, node: Node, now: Int) -> Bool {
  way = @tree.ways.get(node) else return not @settled.has(node) and not @queue.times.has(node)
  match @queue.times.get(node) {
    some(time) => time == way.time and time >= now and not @settled.has(node)
    none => way.time <= now and (@settled.has(node) or @linked.has(node))
  }
}

spec fn Dijkstra.has_expanded_all(self, network: Network, exception: Node?) -> Bool {
  every node: Node {
    if @settled.has(node) and node != exception and @tree.ways.get(node) is some(way) {
      @tree.has_expanded(network, node, way.time)
    }
  }
}

// Whether the node has just been settled, and is the only such one that's still to be expanded.
spec fn Dijkstra.is_due(self, network: Network, node: Node, now: Int) -> Bool {
  @settled.has(node) and @tree.ways.get(node)?.time == now and @has_expanded_all(network, node)
}

spec fn Dijkstra.has_settled(self, node: Node, before: SpecSet<Node>) -> Bool {
  not before.has(node) and identical(@settled, before.with_key(node))
}

spec fn Dijkstra.has_grown_from(self, before: RouteTree) -> Bool {
  @tree.improves_on(before) and every node: Node {
    if @settled.has(node) { @tree.ways.get(node) == before.ways.get(node) }
  }
}

// Whether the candidates are the suitable vehicles at these nodes, with their times, apart from
// any that have been beaten.
spec fn are_met(
  candidates: [Candidate],
  tree: RouteTree,
  nodes: SpecSet<Node>,
  fleet: Fleet,
  incident: Incident,
  wanted: Size,
) -> Bool {
  are_distinct(candidates)
    and (every candidate in candidates {
      is_suitable(candidate, fleet, incident)
        and nodes.has(candidate.junction)
        and tree.ways.get(candidate.junction)?.time == candidate.time
    })
    and every number: Int {
      is_met(candidates, tree, nodes, fleet, incident, wanted, number)
    }
}

spec fn is_met(
  candidates: [Candidate],
  tree: RouteTree,
  nodes: SpecSet<Node>,
  fleet: Fleet,
  incident: Incident,
  wanted: Size,
  number: Int,
) -> Bool {
  if fleet.junction_if_suitable(number, incident.needs) is some(junction) and nodes.has(junction) {
    tree.ways.get(junction) is some(way)
      and accounts_for(candidates, wanted, way.time + fleet.delay_of(number), number)
  } else {
    true
  }
}

// A vehicle that `keep_best` drops has been beaten, and one that was beaten still is.
proof fn stays_met(
  met: [Candidate],
  kept: [Candidate],
  tree: RouteTree,
  nodes: SpecSet<Node>,
  fleet: Fleet,
  incident: Incident,
  wanted: Size,
  number: Int,
) {
  require is_met(met, tree, nodes, fleet, incident, wanted, number)
  require every one in met {
    kept.has(one) or outranks(kept, wanted, one.time + one.delay, one.vehicle)
  }

  require are_in_order(kept), are_distinct(kept)
  claim is_met(kept, tree, nodes, fleet, incident, wanted, number)

  junction = fleet.junction_if_suitable(number, incident.needs) else return
  way = tree.ways.get(junction) else return
  arrival = way.time + fleet.delay_of(number)
  if outranks(met, wanted, arrival, number) { still_outranks(met, kept, wanted, arrival, number) }
}
