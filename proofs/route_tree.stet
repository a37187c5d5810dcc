// Why a settled tree has the shortest times: by induction along a route, back from its end.

part of route_tree

spec fn time_from(map: RoadMap, route: Route, at: Int) -> Int {
  require 0 <= at <= route.roads.size
  claim 0 <= result <= route.time_on(map)

  route.roads[at..].sum(road => map.road_time(road))
}

proof fn reaches_along(map: RoadMap, tree: RouteTree, route: Route, at: Int) {
  require route.is_drivable(map), route.junctions.last() == tree.goal, 0 <= at <= route.roads.size
  require tree.is_settled(map.network, route.time_on(map))
  decreases route.roads.size - at
  claim tree.reaches(route.junctions[at], time_from(map, route, at))

  if at == route.roads.size { return }
  reaches_along(map, tree, route, at + 1)
  entrance = map.entrance(route.roads[at], route.junctions[at], route.junctions[at + 1])
  end = map.network.end(entrance)
  annex_is_as_near(map, tree, node_of(entrance), time_from(map, route, at + 1))
  annex_is_as_near(map, tree, node_of(end.far), time_from(map, route, at))
}

// Links take no time, so all of a junction's nodes are equally near.
proof fn annex_is_as_near(map: RoadMap, tree: RouteTree, node: Node, time: Int) {
  require tree.is_settled(map.network, time), 0 <= map.owner(node) < 1 << 32
  decreases node
  claim tree.reaches(node, time) == tree.reaches(u32(map.owner(node)), time)

  if node < map.junction_count { return }
  port = port_of(node, 0)
  far = map.network.end(port).far
  annex_is_as_near(map, tree, node_of(far), time)
}
