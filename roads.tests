// Lists the open ways into a junction, as (road, from, time).
fn ways_into(map: RoadMap, junction: Junction) -> List<(Int, Int, Int)> {
  var ways = List<(Int, Int, Int)>()
  for port in 0..4 * map.network.nodes.size {
    is_open_road = map.network.is_open(port) and not map.network.is_link(port)
    if not is_open_road or map.junction_of(node_of(port)) != junction { continue }
    far_end = map.network.far_end(port)
    expect map.network.far_end(far_end) == port
    from = map.junction_of(node_of(far_end))
    ways.push((map.network.road(port), Int(from), Int(map.network.time(port))))
  }

  ways.sorted()
}

fn small_map() -> RoadMap {
  RoadMap.new(4, [
    Road { from: 0, to: 1, time: 5 },
    Road { from: 2, to: 1, time: 7, is_one_way: true },
  ])
}

// A RoadMap has no `==`, since some of its fields are only for proofs.
fn expect_unchanged(map: RoadMap) {
  new = small_map()
  expect map.network == new.network and map.arrival_ports == new.arrival_ports
  expect map.junction_count == new.junction_count and map.total_roads == new.total_roads
}

test "a two-way road leads into both of its ends, and a one-way road into one" {
  map = small_map()
  expect map.junction_count == 4 and map.road_count() == 2
  expect ways_into(map, 0) == [(0, 1, 5)]
  expect ways_into(map, 1) == [(0, 0, 5), (1, 2, 7)]
  expect ways_into(map, 2).is_empty() and ways_into(map, 3).is_empty()
}

test "a closure stops both directions of one road until it's reopened" {
  var map = small_map()
  map.close(0)
  map.close(0)
  expect map.is_closed(0) and not map.is_closed(1)
  expect ways_into(map, 0).is_empty() and ways_into(map, 1) == [(1, 2, 7)]

  map.reopen(0)
  map.reopen(1)
  expect_unchanged(map)
}

test "a road's time can be read, whether it's open or closed" {
  var map = small_map()
  map.close(each(0, 1))
  expect map.time_of(0) == 5 and map.time_of(1) == 7
}

test "times read back as set, and take just the bits that the longest needs" (
  changes: List<(Bool, u32)>,
) {
  var map = small_map(), times: [u32; 2] = [5, 7]
  for (is_second, time) in changes + [(false, 0), (true, 0)] {
    times[Int(is_second)] = time
    map.set_time(Int(is_second), time)
    expect map.network.time_width == max(times[0], times[1]).bit_width()
    expect ways_into(map, 0) == [(0, 1, Int(times[0]))] and ways_into(map, 2).is_empty()
    expect ways_into(map, 1) == [(0, 0, Int(times[0])), (1, 2, Int(times[1]))]
  }
}

test "the limit of quick times follows the longest quick road, and leaves out a slow one" {
  var map = small_map()
  expect map.quick_time_limit() == 8 and not map.network.has_slow_road()
  map.set_time(0, (1 << 27) - 1)
  expect map.quick_time_limit() == 1 << 27 and not map.network.has_slow_road()
  map.set_time(0, 1 << 27)
  expect map.quick_time_limit() == 8 and map.network.has_slow_road()
  map.set_time(1, 1 << 27)
  expect map.quick_time_limit() == 1
}

test "a junction keeps all of its roads, however many annexes they take" {
  count = each(3..20)
  hubs: [u32; 3] = [1, 63, 64]
  map = RoadMap.new(66, List.filled_by(3 * count, road => Road {
    from: hubs[road % 3],
    to: 65,
    time: u32(road),
  }))

  for first, hub in hubs {
    expect ways_into(map, hub) == List.filled_by(count, at => (3 * at + first, 65, 3 * at + first))
  }

  expect ways_into(map, 65) == List.filled_by(3 * count, road => (road, Int(hubs[road % 3]), road))
}

test "a map can be empty" { expect RoadMap.new(0, []).road_count() == 0 }

test "a map with an impossible size or a road that leaves it is refused" {
  expect RoadMap.new(-1, []) fails :bad_junction_count(-1)
  expect RoadMap.new(max_junctions + 1, []) fails :bad_junction_count(2_147_483_649)
  expect RoadMap.new(2, [Road { from: 2, to: 0, time: 1 }]) fails :no_such_junction(2)
  expect RoadMap.new(2, [Road { from: 0, to: 2, time: 1 }]) fails :no_such_junction(2)
}

test "a road that doesn't exist is refused" {
  var map = small_map()
  road = each(-1, 2)
  expect map.close(road) fails :no_such_road(_)
  expect map.reopen(road) fails :no_such_road(_)
  expect map.is_closed(road) fails :no_such_road(_)
  expect map.set_time(road, u32.max_value()) fails :no_such_road(_)
  expect map.time_of(road) fails :no_such_road(_)
  expect_unchanged(map)
}

test "each error says what was wrong" {
  expect "{MapError.bad_junction_count(-1)}" == "a map has 0 to 2147483648 junctions, and not -1"
  expect "{MapError.too_many_roads(1 << 31)}"
    == "a map has at most 2147483647 roads, and not 2147483648"
  expect "{MapError.no_such_junction(7)}" == "the map has no junction 7"
  expect "{MapError.no_such_road(7)}" == "the map has no road 7"
}
