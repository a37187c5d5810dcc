// Compares the search by waves with Dijkstra's, on maps that are too large for the slow model.
import random { Rng }
import ./bench/city { City, add_delays }
import ./bench/region { Region }
import ./bench/shapes { Shape }
import ./dijkstra { Dijkstra }
import ./fleet { Vehicle }
import ./roads { Road }
import ./searches { Deadline, drop_late }
import ./support/maps { road }

// Returns whether the search by waves finished. It has to do the same with any hash limit.
fn expect_agreement(map: RoadMap, fleet: Fleet, incident: Incident, wanted: Size) -> Bool {
  var plain = Dijkstra.new(64), moving = WaveSearch.new(20), hashing = WaveSearch.new(1024)
  found = moving.search(map, fleet, incident, wanted)
  expect hashing.search(map, fleet, incident, wanted) == found

  var expected =
    plain.search(map, fleet, incident, wanted).sorted_by(one => (one.arrival(), one.vehicle))

  // Dijkstra's search reaches only what the answer needs. This holds even if the waves gave up.
  expect moving.spread().junctions_reached <= 5000 + 20 * plain.spread().junctions_reached

  var candidates = found else return false
  drop_late(edit candidates, incident)
  drop_late(edit expected, incident)
  expect candidates == expected.first_items(wanted)
  true
}

fn random_search(edit rng: Rng, city: City) -> Bool {
  var vehicles = city.random_vehicles(edit rng, 1 + rng.below(40))
  if rng.chance(0.5) { add_delays(edit rng, edit vehicles, 1 << rng.below(33)) }
  fleet = city.fleet_of(vehicles)
  var incident = Incident { junction: city.random_junction(edit rng), needs: u64(rng.below(2)) }
  if rng.chance(0.3) { incident.deadline = Deadline.new(1 << rng.below(34)) }
  expect_agreement(city.map, fleet, incident, 1 + rng.below(6))
}

// Searches from junction 0 for a vehicle at the last junction.
fn search_across(junction_count: Size, roads: [Road]) -> Bool {
  map = RoadMap.new(junction_count, roads)
  var fleet = Fleet.new(map)
  fleet.put(Vehicle { number: 1, junction: u32(junction_count - 1) })
  expect_agreement(map, fleet, Incident { junction: 0 }, 1)
}

test "it finishes, and agrees with Dijkstra's search, on towns with main roads" (seed: Int) {
  var rng = random.new(seed)
  roads = Region.new(edit rng, 30).roads(edit rng)
  expect random_search(edit rng, City { map: RoadMap.new(900, roads), roads })
}

test "it finishes a search across a region that's far larger than its first allowance" {
  var rng = random.new(1)
  expect search_across(150 * 150, Region.new(edit rng, 150).roads(edit rng))
}

test "it agrees with Dijkstra's search or gives up, on maps of every shape" (
  seed: Int,
  shape: Shape,
) {
  var rng = random.new(seed)
  _ = random_search(edit rng, shape.city(edit rng, 12))
}

// The slow roads make the waves wide, and the quick ones make them many.
test "it doesn't spread through a city of any shape that's beyond its vehicle" (
  seed: Int,
  shape: Shape,
) {
  var rng = random.new(seed)
  var roads = shape.city(edit rng, 110).roads
  (first, length, quick) = (110 * 110, 20 + rng.below(100), rng.below(30))
  slow = length * quick + (1 << rng.below(24))
  roads.push(road(first, rng.below(first), slow))
  for at in first..first + length {
    roads.push(road(at, at + 1, quick))
    for _ in 0..1 + rng.below(2) { roads.push(road(at, at + length + 1, slow)) }
  }

  city = City { map: RoadMap.new(first + 2 * length + 1, roads), roads }
  fleet = city.fleet_of([Vehicle { number: 1, junction: u32(first + length) }])
  _ = expect_agreement(city.map, fleet, Incident { junction: u32(first) }, 1)

  // Nor does it if it's a deadline that ends the search.
  urgent = Incident { junction: u32(first), deadline: Deadline.new(length * quick / 2) }
  _ = expect_agreement(city.map, fleet, urgent, 1)
}

test "a vehicle that's met too early is offered once, with its quicker time" {
  // The first wave is wide enough to reach junction 4 by its slow road.
  slow = [road(0, 4, 100), road(0, 4, 100)]
  quick = List.filled_by(4, at => road(at, at + 1, 1))
  expect search_across(5, quick + slow)
}

test "it gives up rather than let a time overflow a label" {
  time = (1 << 26) - 1
  expect search_across(4, List.filled_by(3, at => road(at, at + 1, time)))
  expect not search_across(6, List.filled_by(5, at => road(at, at + 1, time)))
  expect not search_across(2, [road(0, 1, each(time_limit - 1, time_limit))])
}

test "it gives up if it keeps scanning a long queue for a few nodes" {
  spine = List.filled_by(2000, at => road(2 * at, 2 * at + 2, 1))
  teeth = List.filled_by(2000, at => road(2 * at, 2 * at + 1, 1_000_000))
  expect not search_across(4001, spine + teeth)
}

test "it gives up when its queue is full" {
  // A tree that branches at every other junction grows slowly enough to pass the other limits.
  var roads = List<Road>()
  for fork in 0..1 << 17 {
    roads.push(road(2 * fork, 2 * fork + 1, 10))
    if fork > 0 { roads.push(road(2 * ((fork - 1) / 2) + 1, 2 * fork, 10)) }
  }

  map = RoadMap.new(1 << 18, roads)
  var fleet = Fleet.new(map), search = WaveSearch.new(64)
  fleet.put(Vehicle { number: 1, junction: (1 << 18) - 1 })
  expect search.search(map, fleet, Incident { junction: 0 }, 1) is none
  expect search.queue.capacity() == 65_536
}

test "it takes over again once the last road that was too slow for it has cleared" {
  slowest = u32.max_value()
  var map = RoadMap.new(3, [road(0, 1, 5), road(1, 2, each(5, Int(slowest)))])
  var fleet = Fleet.new(map)
  fleet.put(Vehicle { number: 1, junction: 2 })
  incident = Incident { junction: 0 }
  map.set_time(0, slowest)
  map.set_time(1, slowest)
  map.set_time(0, 6)
  expect not expect_agreement(map, fleet, incident, 1)
  map.set_time(1, 7)
  expect expect_agreement(map, fleet, incident, 1)
}

test "a slow road beside it stops it only if that's open and leads toward the incident" {
  slow = Road { from: 0, to: 2, time: each(u32(1 << 27), 1 << 28, 1 << 31, 0xffff_ffff) }
  expect not search_across(4, [road(0, 3, 5), slow])
  expect search_across(4, [road(0, 3, 5), Road { ..slow, is_one_way: true }])

  var map = RoadMap.new(4, [road(0, 3, 5), slow]), fleet = Fleet.new(map)
  fleet.put(Vehicle { number: 1, junction: 3 })
  map.close(1)
  expect expect_agreement(map, fleet, Incident { junction: 0 }, 1)
}

test "roads that it doesn't come to can be as slow as any, and it searches just as before" (
  seed: Int,
  shape: Shape,
) {
  // With the largest units, a search gets near the end of a label's time.
  var rng = random.new(seed), roads = shape.city(edit rng, 16).roads
  unit = 1 << rng.below(21)
  for edit street in roads { street.time = u32(street.time % 64 * unit) }
  city = City { map: RoadMap.new(256, roads), roads }
  fleet = city.fleet_of(city.random_vehicles(edit rng, 1 + rng.below(40)))
  incident = Incident { junction: city.random_junction(edit rng) }
  var usual = WaveSearch.new(64), search = WaveSearch.new(64), changed = copy city.map
  found = usual.search(city.map, fleet, incident, 1) else return

  nodes = List.filled_by(city.map.network.nodes.size, at => u32(at))
  reached = nodes.filter_map(node => usual.table.find(node).map(_ => city.map.junction_of(node)))
  for number, edit street in roads {
    if reached.has(street.from) or reached.has(street.to) or rng.chance(0.5) { continue }
    street.time = u32.max_value() >> rng.below(5)
    changed.set_time(number, street.time)
    if rng.chance(0.5) { changed.close(number) }
  }

  for map in [changed, RoadMap.new(256, roads)] {
    expect search.search(map, fleet, incident, 1) == found and search.spread() == usual.spread()
  }
}
