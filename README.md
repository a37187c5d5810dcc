# routescratch
A Stet package that finds the available ambulances that can arrive first, on a road map with millions
of junctions, and gives their routes. It's for a simulator that runs thousands of short searches.

A search runs backward from the incident. It keeps travel times and queue positions in a small hash
table, which is emptied by advancing a generation number, so nothing the size of the map is cleared.
A search that spreads widely moves to a directly indexed array partway through.

For speed, it expands a whole wave of junctions at once (waves.stet). Where that doesn't suit the
map, it starts again with Dijkstra's search (dijkstra.stet), which has a table of the same kind.

## Using it
Add it to your project with `stet add DIR dispatch/routescratch`, where DIR is this folder.

```stet
import dispatch/routescratch { Deadline, Fleet, Incident, Road, RoadMap, Vehicle, Workspace }

fn main() {
  var map = RoadMap.new(3, [
    Road { from: 0, to: 1, time: 60 },
    Road { from: 1, to: 2, time: 30, is_one_way: true },
    Road { from: 0, to: 2, time: 70 },
  ])
  map.close(2)  // A road's number is its position in the list.

  var fleet = Fleet.new(map)
  fleet.put(Vehicle { number: 7, junction: 0 })
  fleet.put(Vehicle { number: 8, junction: 1, is_busy: true })
  fleet.put(Vehicle { number: 9, junction: 1, delay: 70 })  // It's nearer, but sets off later.
  fleet.put(Vehicle { number: 10, junction: 2 })
  fleet.set_delay(10, 300)  // Now it can't make the deadline.

  var workspace = Workspace.new()  // Make one, and use it for every search.
  incident = Incident { junction: 2, deadline: Deadline.new(120) }
  for offer in workspace.nearest(map, fleet, incident, 3) {
    // Prints "7 drives 90 and arrives at 90, by [0, 1, 2]",
    // and then "9 drives 30 and arrives at 100, by [1, 2]".
    Console.print(
      "{offer.vehicle} drives {offer.time} and arrives at {offer.arrival()}, "
        + "by {offer.route.junctions}"
    )
  }

  map.set_time(0, map.time_of(0) + 20)  // Traffic slows road 0, from the next search on.
  offers = workspace.nearest(map, fleet, incident, 3)
  Console.print("{offers.map(offer => offer.vehicle)}")  // Prints "[9, 7]".
}
```

demo/main.stet is a longer example. Build it with `stet build demo/main.stet -o tmp/demo`.

| Call | What it does |
|-|-|
| `RoadMap.new(junction_count, roads)` | Builds a map. Junctions are numbered from 0. A road's time is a u32 in any unit, and may be 0. |
| `map.close(road)`, `reopen`, `is_closed` | Closes or reopens a road, in both directions and in constant time. |
| `map.set_time(road, time)`, `time_of` | Sets or reads a road's time, which is the same in each direction that it may be driven. A closed road stays closed. Fleets and workspaces go on working with the map. |
| `Fleet.new(map)` | Makes an empty fleet. |
| `fleet.put(vehicle)` | Adds a vehicle, or replaces the one with its number. Its `equipment` is 64 bits, whose meanings you choose. Its `delay` before it sets off is a u32 in the roads' unit, and is 0 unless given. |
| `fleet.move_to(number, junction)`, `set_busy`, `set_delay`, `remove`, `get` | Changes or reads one vehicle. |
| `Deadline.new(time)` | Makes the latest arrival for an incident's optional `deadline`. It fails if the time is negative. |
| `Workspace.new(hash_limit = 16_384)` | Makes a workspace, which hashes up to that many junctions in a search. The limit may be from 0 to 2^29, but no search hashes over 1,048,576. It works with any map. |
| `workspace.nearest(map, fleet, incident, count = 1)` | Returns up to `count` offers, by arrival and then by vehicle number. A vehicle must be free, able to get there by any deadline, and have every bit of `incident.needs`. |
| `offer.arrival()` | Adds `offer.delay` to `offer.time`, which is the shortest travel time. |
| `workspace.last_spread()` | Says how many junctions the latest search reached, and which storage it ended in. |

A junction, road or vehicle that doesn't exist makes a call fail and change nothing, except that
`get` returns none. A map has at most 2^31 junctions, and fewer than 2^31 roads.

## Speed and memory
These times are from one core of a shared server with AVX-512, and vary by about a third from run to
run. Without AVX-512, searches take a fifth longer. To repeat them, run what
`stet build bench/NAME.stet -o tmp/bench` builds.

bench/dispatch.stet is a simulator's run, with four million junctions, 20,000 moving vehicles and
100,000 incidents. It takes about 6 s, of which 0.2 s builds the map. Its memory peaks at 262 MB, of
which 100 MB is the caller's list of roads.

bench/main.stet finds the three nearest vehicles on a grid of four million junctions.

| Vehicles on the map | This package | With `hash_limit` 0, so no hashing | A plain search that clears an array |
|-:|-:|-:|-:|
| 100,000 | 6 µs | 9 µs | 1,200 µs |
| 20,000 | 27 µs | 38 µs | 1,300 µs |
| 2,000 | 200 µs | 250 µs | 2,000 µs |
| 100 | 3.7 ms | 3.6 ms | 23 ms |

The package is tuned for junctions of up to four roads. bench/unusual.stet times other shapes, such
as a line or a star, which gain nothing from waves. Dijkstra's search, which is about four times
slower on a road map, takes over in these cases:
- A search comes to an open road whose time is 2^27 or more, or gets near a time of 2^28. In
  milliseconds, those are 37 and 74 hours. Searches that don't come to such a road stay quick, so
  close a blocked road if nothing should drive it.
- The map has over 2^25 junctions, counting one more for every two roads past a junction's fourth.
- Tens of thousands of junctions are queued at once, or the waves are wasting too much work.
- The waves reach far more junctions than the answer needs, or meet far more vehicles than junctions.

A map takes about 35 bytes a junction, even one with no roads, and as much again for every two roads
past its fourth. A road adds about 3 bytes. A workspace starts at 1.1 MB. Its first wide search
allocates 10 bytes for each junction of the map, with their number rounded up to a power of two, and
later ones reuse that. If Dijkstra's search spreads widely, it allocates another 24 bytes for each.
A new workspace reserves 68 bytes times its hash limit, which is first rounded up to a power of two.
A limit over 1,048,576 acts as that ceiling, so a new workspace never reserves over 72 MB.

On bench/dispatch.stet's map, setting a random road's time takes under 0.2 µs, and closing one takes
about 0.1 µs. A map packs its times into the bits that its longest needs, and any that are spare. If
a new time doesn't fit, `set_time` repacks the map with room for any u32, so it never does so twice.
On four million junctions that call takes about 0.2 s, and adds about 9 bytes a junction.

A search stops when its travel time passes the deadline, or the last arrival once it has enough
vehicles, or when it has found all of the suitable ones. So delays make it go farther: with delays of
up to five minutes, a search on bench/dispatch.stet's map takes about 60% longer. With no deadline, if
it needs a vehicle that's cut off by closures, it visits every junction that leads to the incident.
Counting the suitable vehicles may go through every different set of equipment in the fleet, at a few
ns each. With delays it counts again whenever the number that it has met doubles.

## What's proved
These hold for every call that returns. They're about the roads, times, closures and vehicles as you
last gave them. They hold for the waves and for Dijkstra's search, in the hash table and in the array,
whatever the workspace was used for before.

Of `nearest` (routescratch.stet):
- A vehicle that's offered is in the fleet, isn't busy, and has all of the equipment that's needed.
  None is offered twice.
- Its route leads from where it is to the incident, in just the stated time. The route uses no closed
  road, and never goes the wrong way along a one-way street.
- No route that it could drive is quicker.
- Its arrival is exactly its vehicle's delay plus that time, and isn't past the deadline.
- A suitable vehicle that can arrive by the deadline is left out only if there are `count` offers,
  and each arrives sooner, or ties and has a lower number.
- There are no more offers than were asked for, and they're in order of arrival and then of number.
- A search fails just when the incident is off the map, or the fleet was made for a map of another
  size.

So an earlier search or the hash limit can't change which vehicles are offered, their order or their
times, and a deadline only cuts the list short. Which of several equally quick routes you get is only
tested.

Of deadlines, maps, fleets and workspaces:
- `Deadline.new` fails just when the time is negative, and otherwise keeps it.
- A new map has the roads that it was built from, all open. `close` and `reopen` act on the road that
  you name, and change no other.
- `set_time` gives one road its new time, and `time_of` returns it. Setting a time changes no other
  road, opens or closes none, and doesn't change which way one may be driven. Both calls fail just
  when there's no such road, and then change nothing.
- Each change to the fleet does what it says to one vehicle, and leaves the others alone. The fleet's
  record of where its free vehicles are is always up to date.
- When a search moves from the hash table to the array, it keeps every travel time and queue position,
  and adds none.
- Each search starts with an empty hash table and array, even when the generation number wraps.

To read the proof, start at route_tree.stet and searches.stet. Each module's invariants and lemmas
are in the file of the same name in proofs/.

## What's checked at run time
Nothing proves that a call returns. Indexes and sums that the compiler can't prove safe are checked
as it runs, and so are a few facts that the proofs use, such as that a junction has a port left for
each of its roads, and that the array has a slot for each node. A bug there would panic.

## What's only tested
- Every call ends, and doesn't panic.
- A route passes no junction twice.
- The choice among equally quick routes doesn't depend on earlier searches, the hash limit, `count` or
  the deadline (tests/ties.tests).
- A search stops where it should, in spite of a cut-off vehicle or long delays (tests/effort.tests,
  and test/wide_grid.stet on four million junctions).
- A short search doesn't pay for the size of the map. test/short_search.stet times 2,200 in a row on
  four million junctions, with a search of the whole map halfway through. NOTES.md has two exceptions.
- Earlier searches don't make a later one stall. test/reused_workspace.stet times 14,000 in a row on a
  shuffled grid, and wave_table.tests counts probes with the worst hashes that they could leave.
- A very slow road doesn't slow the searches that never come to it (test/blocked_road.stet on four
  million junctions, and waves.tests).
- Every hash limit gives a workspace of under 72 MB (routescratch.tests).
- Setting times is quick: test/traffic.stet sets 100,000 on four million junctions in under a second,
  even if that repacks the map.
- No search reaches more junctions than rule 9 in NOTES.md allows (wave_overshoot.tests).
- The waves don't reach far more junctions than Dijkstra's search would (waves.tests), or take far
  longer at a crowded depot (test/crowded_depot.stet).
- What `last_spread` reports, which error a call fails with, and when Dijkstra's search takes over.

The tests also cover what's proved, in case a claim is wrong. Searches are compared with a slow model
(tests/model.tests) on random small maps, with a generation number that wraps every few searches, and
waves.tests compares the two searches. test/large_map.stet tries four million junctions and maps of
unusual shapes, and test/node_limit.stet tries maps on each side of 2^25 nodes.
