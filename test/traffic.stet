// Checks that a traffic update on four million junctions is quick, and changes only what it should.
import random { Rng }
import routescratch { Road, RoadMap }
import ../bench/shapes { grid }
import ../support/problems { Mismatch, TooSlow }

const side = 2000
const change_count = 100_000

// The machine may stall in any round, but not in all of them.
const round_count = 3

// Sets different roads, all over a new map, to times from 8 to `longest`. It returns how long that
// took.
fn time_update(edit rng: Rng, roads: [Road], longest: Int) -> Duration {
  var map = RoadMap.new(side * side, roads), changes = Map<Int, u32>()
  while changes.size < change_count {
    changes[rng.below(roads.size)] = u32(8 + rng.below(longest - 7))
  }

  start = Clock.monotonic()
  for road, time in changes { map.set_time(road, time) }
  elapsed = Clock.monotonic() - start

  for number, road in roads {
    expected = changes.get(number) else road.time
    if map.time_of(number) != expected or map.is_closed(number) {
      fail Mismatch { problem: "road {number} should be open, with a time of {expected}" }
    }
  }

  elapsed
}

fn main() {
  var rng = random.new(1)
  roads = grid(side, () => 10)

  // The longer times make it repack the map.
  for longest in [14, Int(u32.max_value())] {
    var best = 24h
    for _ in 0..round_count { best = min(best, time_update(edit rng, roads, longest)) }
    Log.line("{change_count} times of up to {longest}: {best}")
    if best >= 1s { fail TooSlow { problem: "the update took a second or more" } }
  }
}
