// Checks that a very slow road doesn't slow the searches that never come to it.
import random
import routescratch { Fleet, Incident, Road, RoadMap, Vehicle, Workspace }
import ../bench/shapes { grid }
import ../support/problems { Mismatch, TooSlow }

const side = 2000
const blocked = u32.max_value()
const search_count = 3000

// The machine may stall in any search, but seldom in the same one of both rounds.
const round_count = 2

type Run { name: Text, map: RoadMap, workspace: Workspace, times: List<Duration> }

fn Run.new(name: Str, take map: RoadMap) -> Run {
  Run { name, map, workspace: Workspace.new(), times: List.filled(search_count, 24h) }
}

fn Run.search(edit self, fleet: Fleet, at: Size, incident: Incident) -> List<(Int, Int)> {
  start = Clock.monotonic()
  offers = @workspace.nearest(@map, fleet, incident, 3)
  @times[at] = min(@times[at], Clock.monotonic() - start)
  offers.map(offer => (offer.vehicle, offer.time))
}

fn Run.total_ms(self) -> Int { @times.sum(time => time.micros()) / 1000 }

fn main() {
  var rng = random.new(1)
  var roads = grid(side, () => 5 + rng.below(56))
  var map = RoadMap.new(side * side, roads), fleet = Fleet.new(map), slowed = List<Run>()
  for number in 0..2000 {
    fleet.put(Vehicle { number, junction: u32(rng.below(side * side)) })
  }

  incidents = List.filled_by(search_count, _ => Incident { junction: u32(rng.below(side * side)) })

  map.close(0)
  var usual = Run.new("no slow road", map)
  map.set_time(0, blocked)
  slowed.push(Run.new("a closed slow road", map))
  map.reopen(0)
  slowed.push(Run.new("an open slow road", map))
  roads[0].time = blocked
  slowed.push(Run.new("a road that was built slow", RoadMap.new(side * side, roads)))

  // The maps take turns, so that they're timed under the same load.
  for _ in 0..round_count {
    for at, incident in incidents {
      expected = usual.search(fleet, at, incident)
      for edit run in slowed {
        if run.search(fleet, at, incident) != expected {
          fail Mismatch { problem: "with {run.name}, the offers at {incident.junction} differ" }
        }
      }
    }
  }

  for run in slowed {
    Log.line("{run.name}: {run.total_ms()} ms, and {usual.total_ms()} ms without it")
    if 2 * run.total_ms() > 3 * usual.total_ms() {
      fail TooSlow { problem: "{run.name} made searches take over half as long again" }
    }
  }
}
