// Writes out the way from a vehicle to an incident, from the lanes that a search recorded.

import ./network { Lane, Node, Port, node_of, port_of }
import ./roads { Junction, RoadMap }

// `junctions` runs from the vehicle to the incident, with both ends, and `roads` has the number of
// the road between each and the next.
pub data Route { junctions: List<Junction>, roads: List<Int> }

// Whether each road is open, and may be driven from the junction before it to the one after.
pub spec fn Route.is_drivable(self, map: RoadMap) -> Bool {
  @junctions.size == @roads.size + 1
    and every at, road in @roads { map.can_drive(road, @junctions[at], @junctions[at + 1]) }
}

pub spec fn Route.leads(self, map: RoadMap, from: Junction, to: Junction) -> Bool {
  @is_drivable(map) and @junctions[0] == from and @junctions[@roads.size] == to
}

pub spec fn Route.time_on(self, map: RoadMap) -> Int { @roads.sum(road => map.road_time(road)) }

// Keeps a buffer, so that a route's lists can be made at their final size.
pub type RouteTracer { exits: List<Port> }

pub fn RouteTracer.new() -> RouteTracer { RouteTracer { exits: [] } }

pub fn RouteTracer.route(
  edit self,
  map: RoadMap,
  start: Junction,
  goal: Junction,
  lane_out_of: fn(Node) -> Lane,
) -> Route {
  @exits.clear()
  var node = start, has_annex = false
  while node != goal {
    exit = port_of(node, lane_out_of(node))
    map.network.prefetch_road(exit)
    if not map.network.is_link(exit) { @exits.push(exit) }
    if map.is_annex(node) { has_annex = true }
    node = node_of(map.network.far_end(exit))
  }

  var junctions = List.filled(@exits.size + 1, goal)
  for at, exit in @exits { junctions[at] = map.junction_of(node_of(exit)) }
  route = Route { junctions, roads: @exits.map(exit => map.network.road(exit)) }

  // A route passes each node once. But it could leave a hub by one node and come back by another,
  // if the roads between them take no more time than the links do, which is none.
  may_loop = has_annex and @exits.any(exit => map.network.time(exit) == 0)
  if may_loop { route.without_loops() } else { route }
}

fn Route.without_loops(self) -> Route {
  var last_visits = Map<Junction, Int>()
  for at, junction in @junctions { last_visits[junction] = at }

  var direct = Route { junctions: [], roads: [] }, at = 0
  while at < @junctions.size {
    at = last_visits.get(@junctions[at]) else panic("every junction was recorded")
    direct.junctions.push(@junctions[at])
    if at < @roads.size { direct.roads.push(@roads[at]) }
    at += 1
  }

  direct
}

expect Route { junctions: [1, 2, 3, 2, 4, 4], roads: [10, 11, 12, 13, 14] }.without_loops()
  == Route { junctions: [1, 2, 4], roads: [10, 13] }
