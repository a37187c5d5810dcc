// What a search has learned, as the proofs of both searches describe it. None of this is compiled.
//
// The times are shown to be exact in two halves. If a tree `is_sound`, following its lanes takes no
// longer than it says. If it `is_settled`, no route at all is quicker than it says.

part proofs/route_tree

import ./network { Lane, Network, Node, Port, lane_count, node_of, port_of }
import ./roads { Junction, RoadMap, annex_is_attached, open_port_is_drivable }
import ./routes { Route }

// The best that's known from one node: how long it takes, and the lane to leave by.
pub data Way { time: Int, lane: Lane }

pub spec data RouteTree { goal: Node, ways: SpecMap<Node, Way> }

pub spec fn RouteTree.empty(goal: Node) -> RouteTree { RouteTree { goal, ways: SpecMap() } }

pub spec fn RouteTree.with_way(self, node: Node, way: Way) -> RouteTree {
  RouteTree { goal: @goal, ways: @ways.with_entry(node, way) }
}

// Whether the node is known to be within this time of the goal.
pub spec fn RouteTree.reaches(self, node: Node, time: Int) -> Bool {
  @ways.get(node) is some(way) and way.time <= time
}

// Whether the way starts along an open road or link, to a node that's near enough to the goal.
pub spec fn RouteTree.supports(self, network: Network, node: Node, way: Way) -> Bool {
  exit = port_of(node, way.lane)
  entrance = network.end(exit).far
  end = network.end(entrance)
  way.time >= 0
    and (node == @goal
      or (end.is_open and end.far == exit and @reaches(node_of(entrance), way.time - end.time)))
}

pub spec fn RouteTree.is_sound(self, network: Network) -> Bool {
  every node: Node {
    if @ways.get(node) is some(way) { @supports(network, node, way) }
  }
}

// Whether every open way into the node has been tried, given that it's this far from the goal.
pub spec fn RouteTree.has_expanded(self, network: Network, node: Node, time: Int) -> Bool {
  every lane: Lane {
    end = network.end(port_of(node, lane))
    if end.is_open { @reaches(node_of(end.far), time + end.time) }
  }
}

// Whether the goal, and every node that's within `limit` of it, has been expanded.
pub spec fn RouteTree.is_settled(self, network: Network, limit: Int) -> Bool {
  @reaches(@goal, 0) and every node: Node {
    if @ways.get(node) is some(way) and way.time <= limit { @has_expanded(network, node, way.time) }
  }
}

// Whether no node has been lost or become slower.
pub spec fn RouteTree.improves_on(self, before: RouteTree) -> Bool {
  @goal == before.goal and every node: Node {
    if before.ways.get(node) is some(way) { @reaches(node, way.time) }
  }
}

pub proof fn no_route_is_quicker(map: RoadMap, tree: RouteTree, route: Route, start: Junction) {
  require route.leads(map, start, tree.goal)
  require tree.is_settled(map.network, route.time_on(map))
  claim tree.reaches(start, route.time_on(map))

  reaches_along(map, tree, route, 0)
}
