// Lists the open ways into a junction, as (road, from, time).
fn ways_into(map: RoadMap, junction: Junction) -> List<(Int, Int, Int)> {
  var ways = List<(Int, Int, Int)>()
  for arc in map.first_arcs[junction]..map.first_arcs[junction + 1] {
    from = map.arcs[arc].open_start() else continue
    expect map.legs[arc].to == junction
    ways.push((Int(map.legs[arc].road), Int(from), Int(map.arcs[arc].time)))
  }

  ways.sorted()
}

fn small_map() -> RoadMap {
  RoadMap.new(4, [
    Road { from: 0, to: 1, time: 5 },
    Road { from: 2, to: 1, time: 7, is_one_way: true },
  ])
}

test "a two-way road leads into both of its ends, and a one-way road into one" {
  map = small_map()
  expect map.junction_count == 4 and map.road_count() == 2
  expect ways_into(map, 0) == [(0, 1, 5)]
  expect ways_into(map, 1) == [(0, 0, 5), (1, 2, 7)]
  expect ways_into(map, 2).is_empty() and ways_into(map, 3).is_empty()
}

test "a closure stops both directions of one road until it's reopened" {
  var map = small_map()
  map.close(0)
  map.close(0)
  expect map.is_closed(0) and not map.is_closed(1)
  expect ways_into(map, 0).is_empty() and ways_into(map, 1) == [(1, 2, 7)]

  map.reopen(0)
  map.reopen(1)
  expect map == small_map()
}

test "a map can be empty" { expect RoadMap.new(0, []).road_count() == 0 }

test "a map with an impossible size or a road that leaves it is refused" {
  expect RoadMap.new(-1, []) fails :bad_junction_count(-1)
  expect RoadMap.new(max_junctions + 1, []) fails :bad_junction_count(2_147_483_649)
  expect RoadMap.new(2, [Road { from: 2, to: 0, time: 1 }]) fails :no_such_junction(2)
  expect RoadMap.new(2, [Road { from: 0, to: 2, time: 1 }]) fails :no_such_junction(2)
}

test "a road that doesn't exist is refused" {
  var map = small_map()
  road = each(-1, 2)
  expect map.close(road) fails :no_such_road(_)
  expect map.reopen(road) fails :no_such_road(_)
  expect map.is_closed(road) fails :no_such_road(_)
  expect map == small_map()
}

test "each error says what was wrong" {
  expect "{MapError.bad_junction_count(-1)}" == "a map has 0 to 2147483648 junctions, and not -1"
  expect "{MapError.too_many_roads(1 << 31)}"
    == "a map has at most 2147483647 roads, and not 2147483648"
  expect "{MapError.no_such_junction(7)}" == "the map has no junction 7"
  expect "{MapError.no_such_road(7)}" == "the map has no road 7"
}
