// Checks that no search of a long run stalls, on a grid whose junctions are numbered in no order.
import random
import routescratch { Fleet, Incident, Road, RoadMap, Vehicle, Workspace }
import ../bench/shapes { grid }

const side = 200
const middle = side * side / 2 + side / 2
const search_count = 14_000

// The machine may stall in any search, but not in the same one of every round.
const most_rounds = 10

data Mismatch { problem: Text }

// One new workspace makes the same search again and again.
fn check_run(map: RoadMap, numbers: [u32], hash_limit: Int, blocks: Int) {
  var fleet = Fleet.new(map), times = List.filled(search_count, 24h)
  fleet.put(Vehicle { number: 1, junction: numbers[middle + blocks] })
  for round in 1..=most_rounds {
    var workspace = Workspace.new(hash_limit)
    for edit time in times {
      start = Clock.monotonic()
      offers = workspace.nearest(map, fleet, Incident { junction: numbers[middle] })
      time = min(time, Clock.monotonic() - start)
      if offers.map(offer => offer.time) != [10 * blocks] {
        fail Mismatch { problem: "the vehicle should be offered, with a time of {10 * blocks}" }
      }
    }

    typical = times.sorted()[search_count / 2]
    stalled = times.find_last_where(time => time > typical * 10) else return
    if round == most_rounds {
      fail Mismatch {
        problem: "with a hash limit of {hash_limit}, search {stalled + 1} took {times[stalled]}, "
          + "and a typical one took {typical}",
      }
    }
  }
}

fn main() {
  var rng = random.new(1), numbers = List.filled_by(side * side, at => u32(at))
  rng.shuffle(edit numbers)
  map = RoadMap.new(side * side, grid(side, () => 10).map(road => {
    Road { ..road, from: numbers[road.from], to: numbers[road.to] }
  }))

  check_run(map, numbers, 4096, 40)
  check_run(map, numbers, 8192, 55)
}
