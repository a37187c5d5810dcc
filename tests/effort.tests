// A search should do little more than its answer needs.
import random
import routescratch { Deadline, Fleet, Incident, Road, RoadMap, Vehicle, Workspace }
import ../bench/shapes { Shape, grid }
import ../support/algorithms { Algorithm, algorithm_for, roads_to_force }

test "a search along a quick road doesn't cover a city that's far beyond its vehicle" {
  var rng = random.new(1)
  var roads = Shape.equal_times.city(edit rng, 150).roads

  // Each junction of the quick road has two slow ones. The first's go to the middle of the city.
  (first, length) = (u32(150 * 150), u32(150))
  for from in first..first + length {
    slow = Road { from, to: if from == first { 75 * 151 } else { from + length }, time: 1_000_000 }
    roads.extend([Road { from, to: from + 1, time: 30 }, slow, slow])
  }

  map = RoadMap.new(first + 2 * length, roads)
  var fleet = Fleet.new(map), workspace = Workspace.new()
  fleet.put(Vehicle { number: 1, junction: first + length })
  expect workspace.nearest(map, fleet, Incident { junction: first })[0].time == 4500
  expect workspace.last_spread().junctions_reached < 5000
}

const side = 201
const middle = side * side / 2

// This junction has no roads.
const island = side * side

// Every search of a scene has to use its algorithm.
data Scene { map: RoadMap, algorithm: Algorithm }

// A grid of roads that each take 10. A test that calls this runs once with each search.
fn grid_scene() -> Scene {
  algorithm = each(Algorithm.all)
  map = RoadMap.new(island + 1, grid(side, () => 10) + roads_to_force(algorithm, middle))
  Scene { map, algorithm }
}

// Returns the offers' vehicles, and expects the search to reach no more than the junctions that are
// within this many roads of the middle.
fn Scene.search_within(
  self,
  roads: Int,
  fleet: Fleet,
  count: Size,
  deadline: Deadline? = none,
) -> List<Int> {
  incident = Incident { junction: middle, deadline }
  expect algorithm_for(@map, fleet, incident, count) == @algorithm
  var workspace = Workspace.new()
  offers = workspace.nearest(@map, fleet, incident, count)
  expect workspace.last_spread().junctions_reached <= 2 * roads * (roads + 1) + 1
  offers.map(offer => offer.vehicle)
}

test "a search stops at the last arrival, when a sooner vehicle replaces one that it met first" {
  scene = grid_scene()
  var fleet = Fleet.new(scene.map)
  fleet.put(Vehicle { number: 1, junction: middle, delay: 1_000_000 })
  fleet.put(Vehicle { number: 2, junction: middle + 5, delay: 30 })
  fleet.put(Vehicle { number: 3, junction: island })
  expect scene.search_within(9, fleet, 1) == [2]
}

test "a search stops soon, even if a great many vehicles replace as many others" {
  var scene = grid_scene(), fleet = Fleet.new(scene.map)
  count = each(500, 5000)

  // The larger crowd is too much work for the waves, so they give up when they meet it.
  if count == 5000 { scene.algorithm = :dijkstra }
  for number in 0..count {
    fleet.put(Vehicle { number, junction: middle + 5 })
    fleet.put(Vehicle { number: count + number, junction: middle + 4, delay: 1_000_000 })
  }

  fleet.put(Vehicle { number: -1, junction: island })
  expect scene.search_within(9, fleet, count) == List.filled_by(count, number => number)
}

test "a search doesn't wait out the delays once it has met every suitable vehicle" {
  scene = grid_scene()
  var fleet = Fleet.new(scene.map)
  for number in 1..=8 {
    delay = if number == 8 { each(u32(0), 1_000_000) } else { 1_000_000 }
    fleet.put(Vehicle { number, junction: u32(middle + 9 - number), delay })
  }

  fleet.put(Vehicle { number: 9, junction: island, is_busy: true })
  count = each(2, 7, 8, 9)
  expect scene.search_within(9, fleet, count) == [8, 7, 6, 5, 4, 3, 2, 1].first_items(count)
}

test "a search stops at a delayed vehicle's shortest travel time, and not the first that it finds" {
  // The slow roads make the first wave wide enough to meet the vehicle by one of them.
  slow = Road { from: 0, to: 4, time: 900 }
  roads =
    [slow, slow] + List.filled_by(1000, at => Road { from: u32(at), to: u32(at + 1), time: 1 })
  map = RoadMap.new(1001, roads)
  var fleet = Fleet.new(map), workspace = Workspace.new()
  fleet.put(Vehicle { number: 1, junction: 4, delay: 2_000_000 })
  fleet.put(Vehicle { number: 2, junction: 1, delay: 1_000_000 })
  expect workspace.nearest(map, fleet, Incident { junction: 0 })[0].vehicle == 2
  expect workspace.last_spread().junctions_reached < 20
}

test "a near deadline keeps a search short, even when a suitable vehicle is cut off" {
  scene = grid_scene()
  var fleet = Fleet.new(scene.map)
  fleet.put(Vehicle { number: 1, junction: island })
  fleet.put(Vehicle { number: 2, junction: middle + 1, delay: 1_000_000 })
  expect scene.search_within(21, fleet, each(1, 2), Deadline.new(200)).is_empty()
}

test "a search doesn't try all of the roads at a large junction just past the last arrival" {
  var roads = List.filled_by(5, at => Road { from: u32(at), to: u32(at + 1), time: 10 })
  for to in u32(6)..20_000 { roads.push(Road { from: 5, to, time: 10 }) }
  algorithm = each(Algorithm.all)
  map = RoadMap.new(20_000, roads + roads_to_force(algorithm, 0))

  // The last two replace the first two, before it's time to rank them all again.
  var fleet = Fleet.new(map), workspace = Workspace.new()
  for number in 0..2 {
    fleet.put(Vehicle { number, junction: 3, delay: 1000 })
    fleet.put(Vehicle { number: number + 2, junction: 4 })
  }

  fleet.put(Vehicle { number: 4, junction: 19_999 })
  incident = Incident { junction: 0 }
  expect algorithm_for(map, fleet, incident, 2) == algorithm
  offers = workspace.nearest(map, fleet, incident, 2)
  expect offers.map(offer => offer.vehicle) == [2, 3]
  expect workspace.last_spread().junctions_reached < 100
}
