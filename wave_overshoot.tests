// No search may reach more junctions than NOTES.md allows, whatever the map's shape.
import random
import ./dijkstra { Dijkstra }
import ./routescratch { Deadline, Fleet, Incident, Offer, Road, RoadMap, Vehicle, Workspace }
import ./support/maps { road, slowest_loop }
import ./tests/model { World }
import ./waves { WaveSearch }

// Returns the offers, and how many junctions they needed.
fn search_within_bound(world: World, incident: Incident, count: Size) -> (List<Offer>, Int) {
  map = RoadMap.new(world.junction_count, world.roads)
  var fleet = Fleet.new(map), workspace = Workspace.new()
  for vehicle in world.vehicles { fleet.put(vehicle) }
  offers = workspace.nearest(map, fleet, incident, count)
  needed = world.count_needed(incident, count)
  expect workspace.last_spread().junctions_reached <= 36 * needed + 3026

  // That leaves out waves that gave up, so each search is also tried alone.
  var by_waves = WaveSearch.new(64), plain = Dijkstra.new(64)
  wanted = fleet.count_suitable(incident.needs, count)
  _ = by_waves.search(map, fleet, incident, wanted)
  _ = plain.search(map, fleet, incident, wanted)
  expect by_waves.spread().junctions_reached <= 36 * needed + 3026
  expect plain.spread().junctions_reached <= 6 * needed + 2
  (offers, needed)
}

test "a search keeps to its bound when wide waves meet a bushy tree" {
  roads = List.filled_by(88_572, at => road(at / 3, at + 1, if at + 1 < 1093 { 1 } else { 1000 }))
    + List.filled_by(100, at => road(if at == 0 { 0 } else { 88_572 + at }, 88_573 + at, 10))
    + List.filled_by(50, at => road(88_623 + at, 88_623 + at, 1_000_000))
  vehicle = Vehicle { number: 1, junction: 88_625 }
  world = World { junction_count: 88_673, roads, closed: Set(), vehicles: [vehicle] }
  (offers, needed) = search_within_bound(world, Incident { junction: 0 }, 1)
  expect offers.map(offer => offer.time) == [530] and needed == 1146
}

test "a search keeps to its bound at a junction with a million roads" {
  set_time_limit(120s)
  roads = List.filled_by(1_000_000, at => road(0, at + 1, 10))
  vehicle = Vehicle { number: 1, junction: 0 }
  world = World { junction_count: 1_000_001, roads, closed: Set(), vehicles: [vehicle] }
  incident = Incident { junction: 0, deadline: Deadline.new(0) }
  (offers, needed) = search_within_bound(world, incident, 1)
  expect offers.map(offer => offer.time) == [0] and needed == 499_999
}

// Adds a level to a tree that grows from junction 0. The last level began at `start`.
fn add_level(edit roads: List<Road>, edit start: Int, branches: Int, time: Int) {
  end = roads.size + 1
  for parent in start..end {
    for _ in 0..branches { roads.push(road(parent, roads.size + 1, time)) }
  }

  start = end
}

// These are at the incident, but set off too late to beat any other.
fn crowd(size: Size) -> List<Vehicle> {
  List.filled_by(size, number => Vehicle { number, junction: 0, delay: 1_000_000 })
}

test "a search keeps to its bound when it has put off ranking a crowd of vehicles" {
  var roads = List<Road>(), start = 0
  for branches in [3, 3, 2, 3, 3, 3, 3, 3] { add_level(edit roads, edit start, branches, 100) }
  roads.push(road(0, roads.size + 1, 1))
  vehicles = crowd(1900) + [Vehicle { number: -1, junction: u32(roads.size) }]
  world = World { junction_count: roads.size + 1, roads, closed: Set(), vehicles }
  (offers, needed) = search_within_bound(world, Incident { junction: 0 }, 1900)
  expect offers[0].vehicle == -1 and needed == 2
}

// A search spreads fastest through a tree. Its levels' times make the waves too wide or too narrow,
// and a line beside it puts a vehicle at any distance.
test "a search keeps to its bound in any tree, with any crowd, count and deadline" (seed: Int) {
  var rng = random.new(seed), roads = List<Road>(), start = 0, time = 10.pow(rng.below(3))
  while roads.size < 5000 {
    if rng.chance(0.3) { time = [0, 1, 10, 100, 1000][rng.below(5)] }
    add_level(edit roads, edit start, if rng.chance(0.8) { 3 } else { 1 + rng.below(5) }, time)
  }

  (first, pace) = (roads.size + 1, 1 + rng.below(10))
  for at in 0..[1, 1, 5, 60][rng.below(4)] {
    roads.push(road(if at == 0 { 0 } else { roads.size }, roads.size + 1, pace))
  }

  // A loop widens the waves, or with the longest time, makes them give up if they come to it.
  last = roads.size
  for at in first..=last {
    if rng.chance(0.1) {
      roads.push([road(at, at, 1_000_000), slowest_loop(at)][rng.below(2)])
    }
  }

  var vehicles = crowd([0, rng.below(4000), 1900][rng.below(3)])
  var incident = Incident { junction: 0 }
  count = [1, max(vehicles.size, 1), vehicles.size + 1][rng.below(3)]
  vehicles.push(Vehicle { number: -1, junction: u32(last), delay: u32(rng.below(2) * 1000) })
  if rng.chance(0.2) {
    incident.deadline = Deadline.new(rng.below(1 << rng.below(22)))
  }

  world = World { junction_count: last + 1, roads, closed: Set(), vehicles }
  _ = search_within_bound(world, incident, count)
}
