// Checks that a short search doesn't pay for the size of the map, whatever came before it.
import routescratch { Fleet, Incident, RoadMap, Vehicle, Workspace, default_hash_limit }
import ../support/algorithms { Algorithm, check_algorithm }
import ../support/maps { line }
import ../support/problems { TooSlow }

const junction_count = 4_000_000

// Enough for the generation number of the search by waves to wrap twice.
const search_count = 1100

// The machine may stall in any search, but not in the same one of every round.
const round_count = 5

data Scene { map: RoadMap, fleet: Fleet }

// A line of junctions, with one vehicle near its start.
fn Scene.new(road_time: u32) -> Scene {
  map = line(junction_count, road_time)
  var fleet = Fleet.new(map)
  fleet.put(Vehicle { number: 1, junction: 50 })
  Scene { map, fleet }
}

fn Scene.time_search(self, edit workspace: Workspace, junction: u32) -> Duration {
  start = Clock.monotonic()
  offers = workspace.nearest(@map, @fleet, Incident { junction })
  if offers.size != 1 { panic("the vehicle can reach every junction") }
  Clock.monotonic() - start
}

// Times the short searches of a new workspace, and as many again after one across the whole map.
fn Scene.time_short_searches(self, hash_limit: Int) -> List<Duration> {
  var times = List.filled(2 * search_count, 24h)
  for _ in 0..round_count {
    var workspace = Workspace.new(hash_limit)
    for at, edit time in times {
      if at == search_count { _ = @time_search(edit workspace, junction_count - 1) }
      time = min(time, @time_search(edit workspace, 0))
    }
  }

  times
}

// What it costs on this machine to allocate and write a word for each junction.
fn time_to_fill_an_array() -> Duration {
  // The arrays are kept, so that each is in new memory.
  var best = 24h, arrays = List<List<Int>>()
  for round in 0..round_count {
    start = Clock.monotonic()
    arrays.push(List.filled(junction_count, 1))
    if arrays[round][Random.below(junction_count)] != 1 { panic("the array was filled") }
    best = min(best, Clock.monotonic() - start)
  }

  best
}

fn main() {
  fill_time = time_to_fill_an_array()

  for (algorithm, road_time) in [
    (Algorithm.waves, u32(50)),
    (Algorithm.dijkstra, u32.max_value()),
  ] {
    scene = Scene.new(road_time)
    for junction in [u32(0), junction_count - 1] {
      check_algorithm(algorithm, scene.map, scene.fleet, Incident { junction })
    }

    for hash_limit in [16, default_hash_limit] {
      for search, time in scene.time_short_searches(hash_limit) {
        // The first search waits for the system to supply a few pages, which may be 2 MB each.
        limit = if search == 0 { fill_time / 2 } else { fill_time / 20 }
        if time > limit {
          fail TooSlow {
            problem: "with roads of {road_time} and a hash limit of {hash_limit}, "
              + "search {search} took {time}, which is over {limit}",
          }
        }
      }
    }
  }
}
