// A search should do little more than its answer needs.
import random
import routescratch { Fleet, Incident, Road, RoadMap, Vehicle, Workspace }
import ../bench/shapes { Shape }

test "a search along a quick road doesn't cover a city that's far beyond its vehicle" {
  var rng = random.new(1)
  var roads = Shape.equal_times.city(edit rng, 150).roads

  // Each junction of the quick road has two slow ones. The first's go to the middle of the city.
  (first, length) = (u32(150 * 150), u32(150))
  for from in first..first + length {
    slow = Road { from, to: if from == first { 75 * 151 } else { from + length }, time: 1_000_000 }
    roads.extend([Road { from, to: from + 1, time: 30 }, slow, slow])
  }

  map = RoadMap.new(first + 2 * length, roads)
  var fleet = Fleet.new(map), workspace = Workspace.new()
  fleet.put(Vehicle { number: 1, junction: first + length })
  expect workspace.nearest(map, fleet, Incident { junction: first })[0].time == 4500
  expect workspace.last_spread().junctions_reached < 5000
}
