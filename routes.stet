// Writes out the way from a vehicle to an incident, from the lanes that a search recorded.

part proofs/routes

import ./network { Lane, Node, Port, node_of, port_of }
import ./roads { Junction, RoadMap, annex_is_attached, open_port_is_drivable }
import ./route_tree { RouteTree }

// `junctions` runs from the vehicle to the incident, with both ends, and `roads` has the number of
// the road between each and the next.
pub data Route { junctions: List<Junction>, roads: List<Int> }

// Whether each road is open, and may be driven from the junction before it to the one after.
pub spec fn Route.is_drivable(self, map: RoadMap) -> Bool {
  @junctions.size == @roads.size + 1
    and every at, road in @roads { map.can_drive(road, @junctions[at], @junctions[at + 1]) }
}

pub spec fn Route.leads(self, map: RoadMap, from: Junction, to: Junction) -> Bool {
  @is_drivable(map) and @junctions[0] == from and @junctions[@roads.size] == to
}

pub spec fn Route.time_on(self, map: RoadMap) -> Int { @roads.sum(road => map.road_time(road)) }

// A search that has ended, and so can say which way to go.
pub trait Signposts {
  // This is empty if there's been no such search.
  spec route_tree(self) -> RouteTree

  // Returns the lane by which the quickest route leaves a node that's on a candidate's route.
  lane_out_of(self, node: Node) -> Lane
}

// Keeps a buffer, so that a route's lists can be made at their final size.
pub type RouteTracer { exits: List<Port> }

pub fn RouteTracer.new() -> RouteTracer { RouteTracer { exits: [] } }

pub fn RouteTracer.route<S: Signposts>(
  edit self,
  map: RoadMap,
  start: Junction,
  goal: Junction,
  search: S,
) -> Route {
  spec tree = search.route_tree()

  claim if is_traceable(map, tree, start, goal) and tree.ways.get(start) is some(way) {
    result.leads(map, start, goal) and result.time_on(map) <= way.time
  }

  has_annex = @find_exits(map, start, goal, search)
  var junctions = List.filled(@exits.size + 1, goal)
  for at, exit in @exits {
    invariant junctions.size == @exits.size + 1 and junctions[@exits.size] == goal
    invariant every k in 0..at { junctions[k] == map.owner(node_of(@exits[k])) }

    junctions[at] = map.junction_of(node_of(exit))
  }

  route = Route { junctions, roads: @exits.map(exit => map.network.road(exit)) }
  proof same_time(map, @exits, route.roads)
  proof annex_is_attached(map, start)
  proof annex_is_attached(map, goal)

  // A route passes each node once. But it could leave a hub by one node and come back by another,
  // if the roads between them take no more time than the links do, which is none.
  may_loop = has_annex and @exits.any(exit => map.network.time(exit) == 0)
  if may_loop { route.without_loops() } else { route }
}

// Lists the port by which the route takes each road, and returns whether it passes an annex.
fn RouteTracer.find_exits<S: Signposts>(
  edit self,
  map: RoadMap,
  start: Junction,
  goal: Junction,
  search: S,
) -> Bool {
  spec tree = search.route_tree()

  claim if is_traceable(map, tree, start, goal) and tree.ways.get(start) is some(way) {
    exits_lead(map, @exits, start, goal) and time_by(map, @exits) <= way.time
  }

  @exits.clear()
  var node = start, has_annex = false
  while node != goal {
    invariant if is_traceable(map, tree, start, goal) and tree.ways.get(start) is some(way) {
      exits_lead(map, @exits, start, node) and tree.reaches(node, way.time - time_by(map, @exits))
    }

    exit = port_of(node, search.lane_out_of(node))
    spec entrance = map.network.end(exit).far
    proof if map.network.end(entrance).is_open { open_port_is_drivable(map, entrance) }
    map.network.prefetch_road(exit)
    if not map.network.is_link(exit) { @exits.push(exit) }
    if map.is_annex(node) { has_annex = true }
    node = node_of(map.network.far_end(exit))
  }

  has_annex
}

fn Route.without_loops(self) -> Route {
  claim every map: RoadMap {
    if @is_drivable(map) {
      result.leads(map, @junctions[0], @junctions[@roads.size])
        and result.time_on(map) <= @time_on(map)
    }
  }

  var last_visits = Map<Junction, Int>()
  for at, junction in @junctions {
    invariant every k in 0..at {
      last_visits.get(@junctions[k]) is some(last)
        and k <= last < at
        and @junctions[last] == @junctions[k]
    }

    last_visits[junction] = at
  }

  var direct = Route { junctions: [@junctions[0]], roads: [] }, at = 0
  loop {
    invariant 0 <= at <= @roads.size and at < @junctions.size
    invariant every map: RoadMap {
      if @is_drivable(map) {
        direct.leads(map, @junctions[0], @junctions[at])
          and direct.time_on(map) <= time_before(map, @roads, at)
      }
    }

    last = last_visits.get(@junctions[at]) else panic("every junction was recorded")
    prove every map: RoadMap {
      time_before(map, @roads, at) <= time_before(map, @roads, min(last, @roads.size))
    }

    if last == @roads.size { return direct }
    direct.roads.push(@roads[last])
    at = last + 1
    direct.junctions.push(@junctions[at])
  }
}

expect Route { junctions: [1, 2, 3, 2, 4, 4], roads: [10, 11, 12, 13, 14] }.without_loops()
  == Route { junctions: [1, 2, 4], roads: [10, 13] }
