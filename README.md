# routescratch
A Stet package that finds the nearest available ambulances on a road map with millions of junctions,
and gives their routes. It's for a simulator that runs thousands of short searches.

A search runs backward from the incident. It keeps travel times and queue positions in a small hash
table, which is emptied by advancing a generation number, so nothing the size of the map is cleared.
A search that spreads widely moves to a directly indexed array partway through.

For speed, it expands a whole wave of junctions at once (waves.stet). Where that doesn't suit the
map, it starts again with Dijkstra's search (dijkstra.stet), which has a table of the same kind.

## Using it
Add it to your project with `stet add DIR dispatch/routescratch`, where DIR is this folder.

```stet
import dispatch/routescratch { Fleet, Incident, Road, RoadMap, Vehicle, Workspace }

fn main() {
  var map = RoadMap.new(3, [
    Road { from: 0, to: 1, time: 60 },
    Road { from: 1, to: 2, time: 30, is_one_way: true },
    Road { from: 0, to: 2, time: 70 },
  ])
  map.close(2)  // A road's number is its position in the list.

  var fleet = Fleet.new(map)
  fleet.put(Vehicle { number: 7, junction: 0 })
  fleet.put(Vehicle { number: 8, junction: 1, is_busy: true })

  var workspace = Workspace.new()  // Make one, and use it for every search.
  for offer in workspace.nearest(map, fleet, Incident { junction: 2 }, 3) {
    // Prints "7 takes 90 by [0, 1, 2]".
    Console.print("{offer.vehicle} takes {offer.time} by {offer.route.junctions}")
  }
}
```

demo/main.stet is a longer example. Build it with `stet build demo/main.stet -o tmp/demo`.

| Call | What it does |
|-|-|
| `RoadMap.new(junction_count, roads)` | Builds a map. Junctions are numbered from 0. A road's time is a u32 in any unit, and may be 0. |
| `map.close(road)`, `reopen`, `is_closed` | Closes or reopens a road, in both directions and in constant time. |
| `Fleet.new(map)` | Makes an empty fleet. |
| `fleet.put(vehicle)` | Adds a vehicle, or replaces the one with its number. Its `equipment` is 64 bits, whose meanings you choose. |
| `fleet.move_to(number, junction)`, `set_busy`, `remove`, `get` | Changes or reads one vehicle. |
| `Workspace.new(hash_limit = 16_384)` | Makes a workspace, which hashes up to that many junctions in a search. It works with any map. |
| `workspace.nearest(map, fleet, incident, count = 1)` | Returns up to `count` offers, by time and then by vehicle number. A vehicle must be free, able to get there, and have every bit of `incident.needs`. |
| `workspace.last_spread()` | Says how many junctions the latest search reached, and which storage it ended in. |

A junction, road or vehicle that doesn't exist makes a call fail and change nothing, except that
`get` returns none. A map has at most 2^31 junctions, and fewer than 2^31 roads.

## Speed and memory
These times are from one core of a shared server with AVX-512, and vary by about a third from run to
run. Without AVX-512, searches take a fifth longer. To repeat them, run what
`stet build bench/NAME.stet -o tmp/bench` builds.

bench/dispatch.stet is a simulator's run, with four million junctions, 20,000 moving vehicles and
100,000 incidents. It takes about 6 s, of which 0.2 s builds the map. Its memory peaks at 262 MB, of
which 100 MB is the caller's list of roads.

bench/main.stet finds the three nearest vehicles on a grid of four million junctions.

| Vehicles on the map | This package | With `hash_limit` 0, so no hashing | A plain search that clears an array |
|-:|-:|-:|-:|
| 100,000 | 6 µs | 9 µs | 1,200 µs |
| 20,000 | 27 µs | 38 µs | 1,300 µs |
| 2,000 | 200 µs | 250 µs | 2,000 µs |
| 100 | 3.7 ms | 3.6 ms | 23 ms |

The package is tuned for junctions of up to four roads. bench/unusual.stet times other shapes, such
as a line or a star, which gain nothing from waves. Dijkstra's search, which is about four times
slower on a road map, takes over in these cases:
- Some road's time is 2^27 or more, or a search gets near a time of 2^28. In milliseconds, those are
  37 and 74 hours.
- The map has over 2^25 junctions, counting one more for every two roads past a junction's fourth.
- Tens of thousands of junctions are queued at once, or the waves are wasting too much work.

A map takes about 35 bytes a junction, even one with no roads, and as much again for every two roads
past its fourth. A road adds about 3 bytes. A workspace starts at 1.1 MB. Its first wide search
allocates 10 bytes for each junction of the map, with their number rounded up to a power of two, and
later ones reuse that. If Dijkstra's search spreads widely, it allocates another 24 bytes for each.

A search stops once it has enough vehicles, or all of the suitable ones. If it needs one that's cut
off by closures, it visits every junction that leads to the incident before it gives up.

## What's proved
These hold for every call that returns.
- A vehicle that's offered is in the fleet, isn't busy, and has all of the equipment that's needed.
- There are no more offers than were asked for, and they're in order of their stated times and then
  of vehicle number.
- A search fails just when the incident is off the map, or the fleet was made for a map of another
  size.
- In both searches' tables, advancing the generation leaves no slot in use, in the hash table or in
  the array, even when the number wraps.

## What's only tested
- The times are exactly the shortest, whichever storage is in use.
- No nearer vehicle is missed, none is offered twice, and a tie for the last place goes to the lower
  number.
- Each route can be driven in its stated time, allowing for closures and one-way streets.
- A used workspace gives the same offers and routes as a new one, and a vehicle's route doesn't depend
  on the hash limit or on `count`.

Those are compared with a slow model (tests/model.tests) on random small maps, with a generation
number that wraps every few searches, and tests/ties.tests checks the choice of route. waves.tests
compares the two searches. test/large_map.stet checks the first three on four million junctions, and
on maps of unusual shapes. Indexes and sums that the compiler can't prove safe are checked at run
time, except that the search by waves checks its times against their limit once for each wave.
