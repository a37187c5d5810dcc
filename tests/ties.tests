// Of several equally quick routes, the same one has to be chosen every time.
import random
import routescratch { Deadline, Incident, Road, RoadMap, Workspace }
import ../bench/city { City, add_delays }
import ../support/algorithms { algorithm_for }

// Returns whether the waves found the first vehicle, and gave up before they had found them all.
fn check_ties(seed: Int) -> Bool {
  var rng = random.new(seed)

  // With the larger unit, times outgrow a label partway through the longer searches.
  unit = [1, 1 << 24][rng.below(2)]
  quickest = rng.below(2)
  var roads = City.new(edit rng, 20).roads.map(road => {
    Road { ..road, time: u32(unit * (quickest + rng.below(2 - quickest) + rng.below(2))) }
  })

  // The longer searches also start again if they come to one of these.
  for _ in 0..max(rng.below(8) - 3, 0) { roads[rng.below(roads.size)].time = u32.max_value() }

  city = City { map: RoadMap.new(400, roads), roads }
  var vehicles = city.random_vehicles(edit rng, 30)
  if rng.chance(0.5) { add_delays(edit rng, edit vehicles, 20 * unit) }
  fleet = city.fleet_of(vehicles)
  incident = Incident { junction: city.random_junction(edit rng) }
  var direct = Workspace.new(0), crowded = Workspace.new(256)
  expected = direct.nearest(city.map, fleet, incident, 30)
  for count in [30, 1, 4, 12, 30] {
    expect crowded.nearest(city.map, fleet, incident, count) == expected.first_items(count)

    time = rng.below(50 * unit)
    urgent = Incident { ..incident, deadline: Deadline.new(time) }
    expect crowded.nearest(city.map, fleet, urgent, count)
      == expected.first_items(count).filter(offer => offer.arrival() <= time)
  }

  algorithm_for(city.map, fleet, incident, 1) == :waves
    and algorithm_for(city.map, fleet, incident, 30) == :dijkstra
}

test "a route depends on no hash limit, count, deadline or earlier search" (seed: Int) {
  _ = check_ties(seed)
}

test "some of those searches start again with Dijkstra's when they're asked for more vehicles" {
  expect List.filled_by(20, check_ties).has(true)
}
