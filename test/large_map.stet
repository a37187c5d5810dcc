// Runs the built package on large maps, and compares it with a plain search.
import random { Rng }
import routescratch { Deadline, Incident, Offer, RoadMap, Storage, Vehicle, Workspace }
import ../bench/city { City, add_delays, incubator }
import ../bench/plain { PlainSearch }
import ../bench/region { Region }
import ../bench/shapes { Shape }
import ../support/algorithms { Algorithm, algorithm_for }
import ../support/problems { Mismatch }

// What some searches ended with.
data Endings { storages: Set<Storage> = Set(), algorithms: Set<Algorithm> = Set() }

fn check_route(city: City, vehicles: [Vehicle], incident: Incident, offer: Offer) {
  var junctions: List<u32> = [vehicles[offer.vehicle].junction], at = junctions[0], time = 0
  for number in offer.route.roads {
    road = city.roads[number]
    is_allowed = road.from == at or (road.to == at and not road.is_one_way)
    if not is_allowed or city.map.is_closed(number) {
      fail Mismatch { problem: "road {number} can't be driven from junction {at}" }
    }

    at = if road.from == at { road.to } else { road.from }
    junctions.push(at)
    time += road.time
  }

  if at != incident.junction or time != offer.time or junctions != offer.route.junctions {
    fail Mismatch { problem: "vehicle {offer.vehicle}'s route doesn't match its roads" }
  }
}

// Each round is a fleet's size, a number of searches, and how many vehicles each asks for. With a
// `delay_limit`, the vehicles have delays, and every other incident has a deadline.
fn check_city(
  edit rng: Rng,
  edit workspace: Workspace,
  city: City,
  rounds: [(Int, Int, Int)],
  delay_limit: Int? = none,
) -> Endings {
  var plain = PlainSearch.new(city), endings = Endings {}
  for (fleet_size, searches, count) in rounds {
    var vehicles = city.random_vehicles(edit rng, fleet_size)
    if delay_limit is some(limit) { add_delays(edit rng, edit vehicles, limit) }
    fleet = city.fleet_of(vehicles)
    plain.set_vehicles(vehicles)
    for search in 0..searches {
      needs: u64 = if search % 4 == 3 { incubator } else { 0 }
      var incident = Incident { junction: city.random_junction(edit rng), needs }
      if delay_limit is some(limit) and search % 2 == 1 {
        incident.deadline = Deadline.new(rng.below(2 * limit))
      }

      offers = workspace.nearest(city.map, fleet, incident, count)
      if offers.map(offer => (offer.arrival(), offer.vehicle)) != plain.nearest(incident, count) {
        fail Mismatch { problem: "the searches disagree at junction {incident.junction}" }
      }

      for offer in offers { check_route(city, vehicles, incident, offer) }
      endings.storages.add(workspace.last_spread().storage)
      if algorithm_for(city.map, fleet, incident, count) is some(algorithm) {
        endings.algorithms.add(algorithm)
      }
    }
  }

  endings
}

// Gives a third of the roads, always the same ones, new times below the limit.
fn change_traffic(edit rng: Rng, edit city: City, time_limit: Int) {
  for number in 0..city.roads.size by 3 {
    time = u32(rng.below(time_limit))
    city.roads[number].time = time
    city.map.set_time(number, time)
  }
}

fn main() {
  var rng = random.new(1), workspace = Workspace.new()

  // The last of these asks for every vehicle, so it crosses nearly the whole map.
  rounds = [(20_000, 1000, 3), (200, 20, 3), (200, 1, 200)]
  grid = City.new(edit rng, 2000)
  if check_city(edit rng, edit workspace, grid, rounds).storages.size != 2 {
    fail Mismatch { problem: "only one kind of storage was tried" }
  }

  _ = check_city(edit rng, edit workspace, grid, [(20_000, 200, 3), (200, 1, 200)], 300)

  // With main roads, the search by waves expands many junctions more than once.
  roads = Region.new(edit rng, 500).roads(edit rng)
  var towns = City { map: RoadMap.new(500 * 500, roads), roads }
  _ = check_city(edit rng, edit workspace, towns, [(1200, 1000, 3), (200, 1, 200)])
  _ = check_city(edit rng, edit workspace, towns, [(1200, 1000, 3), (200, 2, 200)], 300_000)

  // This map has enough roads that their numbers have to move to make room for the longest times.
  for time_limit in [1 << 22, 1 << 32, 100_000] {
    change_traffic(edit rng, edit towns, time_limit)
    _ = check_city(edit rng, edit workspace, towns, [(1200, 50, 3), (200, 1, 200)])
  }

  // The waves give up on most of these, for a slow road, too much work or too wide a spread.
  for shape in Shape.all {
    city = shape.city(edit rng, 300)
    endings = check_city(edit rng, edit workspace, city, [(300, 12, 3), (50, 1, 50)])
    suits_waves = shape is :shuffled_numbers | :equal_times | :zero_times
    if endings.algorithms.has(:dijkstra) == suits_waves {
      fail Mismatch { problem: "the searches of {shape} used {endings.algorithms.keys()}" }
    }

    for delay_limit in [1000, 1 << 32] {
      _ = check_city(edit rng, edit workspace, city, [(300, 6, 3), (50, 2, 30)], delay_limit)
    }
  }
}
