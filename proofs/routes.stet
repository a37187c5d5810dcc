// How a list of exits stands for a route.

part of routes

pub spec fn is_traceable(map: RoadMap, tree: RouteTree, start: Junction, goal: Junction) -> Bool {
  tree.is_sound(map.network) and tree.goal == goal and max(start, goal) < map.junction_count
}

// The junction that's reached by the first `count` exits, if all of them lead to the node `end`.
spec fn junction_after(map: RoadMap, exits: [Port], count: Int, end: Node) -> Int {
  map.owner(if 0 <= count < exits.size { node_of(exits[count]) } else { end })
}

spec fn exits_lead(map: RoadMap, exits: [Port], start: Node, end: Node) -> Bool {
  junction_after(map, exits, 0, end) == map.owner(start) and every at, exit in exits {
    next = junction_after(map, exits, at + 1, end)
    map.can_drive(map.network.end(exit).road, map.owner(node_of(exit)), next)
  }
}

spec fn time_by(map: RoadMap, exits: [Port]) -> Int {
  exits.sum(exit => map.road_time(map.network.end(exit).road))
}

spec fn time_before(map: RoadMap, roads: [Int], at: Int) -> Int {
  require 0 <= at <= roads.size

  roads[..at].sum(road => map.road_time(road))
}

proof fn same_time(map: RoadMap, exits: [Port], roads: [Int]) {
  require roads.size == exits.size,
    every at, exit in exits { roads[at] == map.network.end(exit).road }
  claim roads.sum(road => map.road_time(road)) == time_by(map, exits)

  if exits.size > 0 { same_time(map, exits[1..], roads[1..]) }
}
