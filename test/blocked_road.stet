// Checks that a very slow road doesn't slow the searches that never come to it.
import random
import routescratch { Fleet, Incident, Road, RoadMap, Vehicle, Workspace }
import ../bench/shapes { grid }

const side = 2000
const blocked = u32.max_value()

// The machine may stall in any search, but not in the same one of every round.
const round_count = 3

data Mismatch { problem: Text }

fn timed_search(
  edit workspace: Workspace,
  edit best: Duration,
  map: RoadMap,
  fleet: Fleet,
  incident: Incident,
) -> List<(Int, Int)> {
  start = Clock.monotonic()
  offers = workspace.nearest(map, fleet, incident, 3)
  best = min(best, Clock.monotonic() - start)
  offers.map(offer => (offer.vehicle, offer.time))
}

// The two maps take turns, so that they're timed under the same load.
fn compare(name: Str, usual: RoadMap, slowed: RoadMap, fleet: Fleet, incidents: [Incident]) {
  var usual_times = List.filled(incidents.size, 24h), slowed_times = copy usual_times
  var first = Workspace.new(), second = Workspace.new()
  for _ in 0..round_count {
    for at, incident in incidents {
      expected = timed_search(edit first, edit usual_times[at], usual, fleet, incident)
      if timed_search(edit second, edit slowed_times[at], slowed, fleet, incident) != expected {
        fail Mismatch { problem: "{name}: the offers differ at junction {incident.junction}" }
      }
    }
  }

  (before, after) = (total_ms(usual_times), total_ms(slowed_times))
  Log.line("{name}: {after} ms, and {before} ms without it")
  if 2 * after > 3 * before { fail Mismatch { problem: "{name}: over half as long again" } }
}

fn total_ms(times: [Duration]) -> Int { times.sum(time => time.micros()) / 1000 }

fn main() {
  var rng = random.new(1)
  var roads = grid(side, () => 5 + rng.below(56))
  var usual = RoadMap.new(side * side, roads), fleet = Fleet.new(usual)
  for number in 0..2000 {
    fleet.put(Vehicle { number, junction: u32(rng.below(side * side)) })
  }

  incidents = List.filled_by(3000, _ => Incident { junction: u32(rng.below(side * side)) })
  usual.close(0)

  var slowed = copy usual
  slowed.set_time(0, blocked)
  compare("a closed slow road", usual, slowed, fleet, incidents)
  slowed.reopen(0)
  compare("an open slow road", usual, slowed, fleet, incidents)

  roads[0].time = blocked
  slowed = RoadMap.new(side * side, roads)
  compare("a road that was built slow", usual, slowed, fleet, incidents)
}
