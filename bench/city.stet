// Makes up a grid of streets, and vehicles on it, for timing and for tests at full size.
import random { Rng }
import routescratch { Fleet, Road, RoadMap, Vehicle }

// One vehicle in 8 has this equipment.
pub const incubator = 1

pub data City { map: RoadMap, roads: List<Road> }

// Each block takes 5 to 60 seconds. One road in 10 is one-way, and one in 100 is closed.
pub fn City.new(edit rng: Rng, side: Size) -> City {
  var roads = List<Road>()
  for junction in 0..side * side {
    if junction % side + 1 < side { roads.push(random_road(edit rng, junction, junction + 1)) }
    if junction / side + 1 < side { roads.push(random_road(edit rng, junction, junction + side)) }
  }

  var map = RoadMap.new(side * side, roads)
  for _ in 0..roads.size / 100 { map.close(rng.below(roads.size)) }
  City { map, roads }
}

fn random_road(edit rng: Rng, a: Int, b: Int) -> Road {
  (from, to) = if rng.chance(0.5) { (a, b) } else { (b, a) }
  Road { from: u32(from), to: u32(to), time: u32(5 + rng.below(56)), is_one_way: rng.chance(0.1) }
}

pub fn City.random_junction(self, edit rng: Rng) -> u32 { u32(rng.below(@map.junction_count)) }

// One vehicle in 4 is busy.
pub fn City.random_vehicles(self, edit rng: Rng, count: Size) -> List<Vehicle> {
  List.filled_by(count, number => Vehicle {
    number,
    junction: @random_junction(edit rng),
    equipment: if rng.below(8) == 0 { incubator } else { 0 },
    is_busy: rng.chance(0.25),
  })
}

// A third are on the road, a third are at a station, and a third are on call and take the longest.
pub fn add_delays(edit rng: Rng, edit vehicles: [Vehicle], limit: Int) {
  for edit vehicle in vehicles {
    vehicle.delay = u32([0, rng.below(limit) / 2, limit - 1][rng.below(3)])
  }
}

pub fn City.fleet_of(self, vehicles: [Vehicle]) -> Fleet {
  var fleet = Fleet.new(@map)
  for vehicle in vehicles { fleet.put(vehicle) }
  fleet
}
