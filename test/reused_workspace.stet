// Checks that no search of a long run stalls, on a grid whose junctions are numbered in no order.
import random
import routescratch { Fleet, Incident, RoadMap, Vehicle, Workspace }
import ../bench/shapes { grid, random_numbering, renumbered }
import ../support/problems { Mismatch, TooSlow }

const side = 200
const middle = side * side / 2 + side / 2
const search_count = 14_000

// The machine may stall in any search, but not each time that it's repeated.
const most_repeats = 10

data Scene { map: RoadMap, fleet: Fleet, incident: Incident, travel_time: Int }

fn Scene.time_search(self, edit workspace: Workspace) -> Duration {
  start = Clock.monotonic()
  offers = workspace.nearest(@map, @fleet, @incident)
  elapsed = Clock.monotonic() - start
  if offers.map(offer => offer.time) != [@travel_time] {
    fail Mismatch { problem: "the vehicle should be offered, with a time of {@travel_time}" }
  }

  elapsed
}

// One new workspace makes the same search again and again.
fn check_run(map: RoadMap, numbers: [u32], hash_limit: Int, blocks: Int) {
  var fleet = Fleet.new(map), workspace = Workspace.new(hash_limit)
  fleet.put(Vehicle { number: 1, junction: numbers[middle + blocks] })
  incident = Incident { junction: numbers[middle] }
  scene = Scene { map, fleet, incident, travel_time: 10 * blocks }
  typical = List.filled_by(101, _ => scene.time_search(edit workspace)).sorted()[50]

  workspace = Workspace.new(hash_limit)
  for search in 1..=search_count {
    before = copy workspace
    var time = scene.time_search(edit workspace), repeats = 0
    while time > typical * 10 {
      if repeats == most_repeats {
        fail TooSlow {
          problem: "with a hash limit of {hash_limit}, search {search} took {time}, "
            + "and a typical one took {typical}",
        }
      }

      workspace = copy before
      time = scene.time_search(edit workspace)
      repeats += 1
    }
  }
}

fn main() {
  var rng = random.new(1)
  numbers = random_numbering(edit rng, side * side)
  map = RoadMap.new(side * side, renumbered(grid(side, () => 10), numbers))
  check_run(map, numbers, 4096, 40)
  check_run(map, numbers, 8192, 55)
}
