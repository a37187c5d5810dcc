# routescratch
A Stet package that finds the nearest available ambulances on a road map with millions of junctions,
and gives their routes. It's for a simulator that runs thousands of short searches.

A search runs backward from the incident. It keeps travel times and queue positions in a small hash
table, which is emptied by advancing a generation number, so nothing the size of the map is cleared.
A search that spreads widely moves to a directly indexed array partway through.

## Using it
Add it to your project with `stet add DIR dispatch/routescratch`, where DIR is this folder.

```stet
import dispatch/routescratch { Fleet, Incident, Road, RoadMap, Vehicle, Workspace }

fn main() {
  var map = RoadMap.new(3, [
    Road { from: 0, to: 1, time: 60 },
    Road { from: 1, to: 2, time: 30, is_one_way: true },
    Road { from: 0, to: 2, time: 70 },
  ])
  map.close(2)  // A road's number is its position in the list.

  var fleet = Fleet.new(map)
  fleet.put(Vehicle { number: 7, junction: 0 })
  fleet.put(Vehicle { number: 8, junction: 1, is_busy: true })

  var workspace = Workspace.new()  // Make one, and use it for every search.
  for offer in workspace.nearest(map, fleet, Incident { junction: 2 }, 3) {
    // Prints "7 takes 90 by [0, 1, 2]".
    Console.print("{offer.vehicle} takes {offer.time} by {offer.route.junctions}")
  }
}
```

demo/main.stet is a longer example. Build it with `stet build demo/main.stet -o tmp/demo`.

| Call | What it does |
|-|-|
| `RoadMap.new(junction_count, roads)` | Builds a map. Junctions are numbered from 0. A road's time is a u32 in any unit, and may be 0. |
| `map.close(road)`, `reopen`, `is_closed` | Closes or reopens a road, in both directions and in constant time. |
| `Fleet.new(map)` | Makes an empty fleet. |
| `fleet.put(vehicle)` | Adds a vehicle, or replaces the one with its number. Its `equipment` is 64 bits, whose meanings you choose. |
| `fleet.move_to(number, junction)`, `set_busy`, `remove`, `get` | Changes or reads one vehicle. |
| `Workspace.new(hash_limit = 4096)` | Makes a workspace, which hashes up to that many junctions in a search. It works with any map. |
| `workspace.nearest(map, fleet, incident, count = 1)` | Returns up to `count` offers, by time and then by vehicle number. A vehicle must be free, able to get there, and have every bit of `incident.needs`. |
| `workspace.last_spread()` | Says how many junctions the latest search reached, and which storage it ended in. |

A junction, road or vehicle that doesn't exist makes a call fail and change nothing, except that
`get` returns none. A map has at most 2^31 junctions, and fewer than 2^31 roads.

## Speed and memory
These are times to find the three nearest vehicles on a grid of four million junctions, on one core
of a server. To repeat them, run what `stet build bench/main.stet -o tmp/bench` builds.

| Vehicles on the map | This package | With `hash_limit` 0, so no hashing | A plain search that clears an array |
|-:|-:|-:|-:|
| 100,000 | 16 µs | 21 µs | 660 µs |
| 20,000 | 60 µs | 74 µs | 770 µs |
| 2,000 | 590 µs | 660 µs | 1,700 µs |
| 100 | 15 ms | 15 ms | 27 ms |

A map takes 4 bytes a junction, 40 a two-way road and 24 a one-way road. A workspace starts at
192 KB. Its first wide search allocates 24 bytes for each junction of the map, which later ones reuse.

A search stops once it has enough vehicles, or all of the suitable ones. If it needs one that's cut
off by closures, it visits every junction that leads to the incident before it gives up.

## What's proved
These hold for every call that returns.
- A vehicle that's offered is in the fleet, isn't busy, and has all of the equipment that's needed.
- There are no more offers than were asked for, and they're in order of their stated times and then
  of vehicle number.
- A search fails just when the incident is off the map, or the fleet was made for a map of another
  size.
- Resetting the scratch table leaves no slot in use, in the hash table or in the array, even when
  the generation number wraps.

## What's only tested
- The times are exactly the shortest, whichever storage is in use.
- No nearer vehicle is missed, none is offered twice, and a tie for the last place goes to the lower
  number.
- Each route can be driven in its stated time, allowing for closures and one-way streets.
- A used workspace gives the same offers and routes as a new one.

Those are compared with a slow model (tests/model.tests) on random small maps, with a generation
number that wraps every few searches. test/large_map.stet checks the first three on four million
junctions. Indexes and sums that the compiler can't prove safe are checked at run time.
