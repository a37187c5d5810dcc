// Checks that a search doesn't go through a depot's vehicles for each quicker route that it finds.
import random { Rng }
import routescratch { Fleet, Incident, Road, RoadMap, Vehicle, Workspace }
import ../bench/city { City, incubator }
import ../bench/shapes { Shape }
import ../support/algorithms { check_algorithm }
import ../support/maps { one_way, slowest_loop }
import ../support/problems { TooSlow }

const side = 300
const turn_count = 1024
const depot = side * side + 2 * turn_count
const junction_count = depot + 2 * turn_count
const incident = Incident { junction: 0, needs: incubator }

// A quick road runs into a grid's last junction. The depot can join it at any turn, through a tree
// of roads that take no time, and each turn gives a quicker route than the one nearer the grid.
fn roads_from_depot() -> List<Road> {
  var rng = random.new(1)
  var roads = Shape.equal_times.city(edit rng, side).roads
  for branch in 1..2 * turn_count - 1 {
    roads.push(one_way(depot + (branch - 1) / 2, depot + branch, 0))
  }

  for at in 0..turn_count {
    turn = side * side - 1 + 2 * at
    roads.extend([one_way(turn + 2, turn + 1, 1), one_way(turn + 1, turn, 1)])
    roads.push(one_way(depot + turn_count - 1 + at, turn, 1_000_000 - 3 * at))

    // This makes the waves wide enough to take the road from the depot at once.
    roads.push(one_way(turn + 1, turn + 1, 4_000_000))
  }

  roads
}

// The machine may stall, so this is the best of a few searches.
fn time_search(map: RoadMap, fleet: Fleet, count: Size) -> Duration {
  var workspace = Workspace.new(), best = 24h
  for _ in 0..3 {
    start = Clock.monotonic()
    offers = workspace.nearest(map, fleet, incident, count)
    best = min(best, Clock.monotonic() - start)
    if offers.size != count { panic("every vehicle can reach the grid") }
  }

  best
}

// The vehicles share the tree's first junctions, in no order. Only `equipped` have an incubator.
fn crowd(edit rng: Rng, size: Size, junctions: Size, equipped: Size) -> List<Vehicle> {
  var vehicles = List.filled_by(size, number => Vehicle {
    number,
    junction: u32(depot + rng.below(junctions)),
    equipment: if number < equipped { incubator } else { 0 },
  })

  rng.shuffle(edit vehicles)
  vehicles
}

fn main() {
  var rng = random.new(1)
  roads = roads_from_depot()
  city = City { map: RoadMap.new(junction_count, roads), roads }
  plain_map = RoadMap.new(junction_count, roads + [slowest_loop(incident.junction)])
  for (size, junctions) in [(20_000, 1), (200_000, 1), (200_000, 3)] {
    for (equipped, count) in [(1, 1), (size, 1), (size, 500)] {
      fleet = city.fleet_of(crowd(edit rng, size, junctions, equipped))
      check_algorithm(:dijkstra, plain_map, fleet, incident, count)
      time = time_search(city.map, fleet, count)
      plain_time = time_search(plain_map, fleet, count)
      if time > plain_time * 10 {
        fail TooSlow {
          problem: "finding {count} of {equipped} suitable vehicles among {size} took {time}, "
            + "and Dijkstra's search took {plain_time}",
        }
      }
    }
  }
}
