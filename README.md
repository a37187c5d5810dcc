# routescratch
This Stet package finds the available ambulances that can reach an incident first, and gives their
routes. It allows for closed roads, one-way streets, changing traffic, equipment, delays in setting
off and deadlines. It's meant for a dispatch simulator that runs thousands of short searches on a
road map with millions of junctions, so a short search doesn't pay for the size of the map.

## Getting started
In an empty folder, make a program and add this package to it. DIR is the folder that has this file.

```sh
stet new . tool empty
stet add DIR dispatch/routescratch
```

Replace src/main.stet with this:

```stet
import dispatch/routescratch { Deadline, Fleet, Incident, Road, RoadMap, Vehicle, Workspace }

fn main() {
  var map = RoadMap.new(3, [
    Road { from: 0, to: 1, time: 60 },
    Road { from: 1, to: 2, time: 30, is_one_way: true },
    Road { from: 0, to: 2, time: 70 },
  ])
  map.close(2)  // A road's number is its position in the list.

  var fleet = Fleet.new(map)
  fleet.put(Vehicle { number: 7, junction: 0 })
  fleet.put(Vehicle { number: 8, junction: 1, is_busy: true })
  fleet.put(Vehicle { number: 9, junction: 1, delay: 70 })  // It's nearer, but sets off later.
  fleet.put(Vehicle { number: 10, junction: 2 })
  fleet.set_delay(10, 300)  // Now it can't make the deadline.

  var workspace = Workspace.new()  // Make one, and use it for every search.
  incident = Incident { junction: 2, deadline: Deadline.new(120) }
  for offer in workspace.nearest(map, fleet, incident, 3) {
    Console.print(
      "{offer.vehicle} drives {offer.time} and arrives at {offer.arrival()}, "
        + "by {offer.route.junctions}"
    )
  }

  map.set_time(0, map.time_of(0) + 20)  // Traffic slows road 0, from the next search on.
  offers = workspace.nearest(map, fleet, incident, 3)
  Console.print("in traffic, the order is {offers.map(offer => offer.vehicle)}")
}
```

Then `stet run` prints this:

```text
7 drives 90 and arrives at 90, by [0, 1, 2]
9 drives 30 and arrives at 100, by [1, 2]
in traffic, the order is [9, 7]
```

`stet run` doesn't optimize, so use `stet build` for a large map. For a longer example, run
`stet run demo/main.stet` in this package's folder.

## The calls
A *map* has the junctions and the roads between them, and a *fleet* has the vehicles. A *workspace*
is the memory that searches reuse. A search goes backward from the incident, and keeps the junctions
that it reaches in a small hash table. If it would reach more than the workspace's *hash limit*, it
moves to an array with a slot for every junction. That affects speed and memory, but not the answer.

| Call | What it does |
|-|-|
| `RoadMap.new(junction_count, roads)` | It builds a map. Junctions are numbered from 0. A road's time is any u32, including 0, in a unit that you choose. |
| `map.close(road)`, `reopen`, `is_closed` | These close, reopen or ask about a road, in both directions and in constant time. |
| `map.set_time(road, time)`, `time_of` | These set or read a road's time, even while it's closed. The time applies in each direction that the road may be driven, from the next search until it's set again. Fleets and workspaces go on working with the map. |
| `Fleet.new(map)` | It makes an empty fleet. |
| `fleet.put(vehicle)` | It adds a vehicle, or wholly replaces the one with its number. A vehicle's `equipment` is 64 bits, whose meanings you choose. Its `delay` before it sets off is a u32 in the roads' unit, and is 0 unless given. |
| `fleet.move_to(number, junction)`, `set_busy`, `set_delay` | Each changes one thing about a vehicle. So moving it, or making it busy or free, keeps its delay. |
| `fleet.get(number)`, `remove` | These read or remove a vehicle. |
| `Deadline.new(time)` | It makes the latest arrival for an incident's optional `deadline`, and fails if the time is negative. |
| `Workspace.new(hash_limit = 16_384)` | It makes a workspace, which works with any map. The limit may be from 0 to 2^29, but one over 1,048,576 acts as that ceiling. |
| `workspace.nearest(map, fleet, incident, count = 1)` | It returns up to `count` offers, by arrival and then by vehicle number. A vehicle has to be free, have every bit of `incident.needs`, and be able to arrive by any deadline. |
| `offer.arrival()` | It adds `offer.delay` to `offer.time`, which is the shortest travel time. `offer.route` lists the junctions and roads to drive. |
| `workspace.last_spread()` | It says how many junctions the latest search reached, and whether that ended in the hash table (`hashed`) or the array (`direct`). |

A junction, road or vehicle that doesn't exist makes a call fail and change nothing, except that
`get` returns none. A map has at most 2^31 junctions, and fewer than 2^31 roads. NOTES.md has the
finer rules.

## Speed
These times are from one core of a shared server with AVX-512, and vary by half or more from run to
run. Without AVX-512, searches take about a quarter longer. To repeat them, run
`stet build bench/NAME.stet -o tmp/bench` and then `tmp/bench`.

bench/dispatch.stet is a simulator's run, with four million junctions, 20,000 moving vehicles and
100,000 incidents. It takes about 8 to 11 s, of which 0.3 s builds the map.

bench/main.stet finds the three nearest vehicles on a grid of four million junctions.

| Vehicles on the map | This package | With a hash limit of 0 | A plain search that clears an array |
|-:|-:|-:|-:|
| 100,000 | 11 µs | 16 µs | 4 ms |
| 20,000 | 30 µs | 45 µs | 4 ms |
| 2,000 | 200 µs | 270 µs | 6 ms |
| 100 | 6 ms | 5 ms | 35 ms |

### How far a search goes
A search stops when its travel time passes the deadline, or the last arrival once it has enough
vehicles, or when it has found all of the suitable ones. So delays make it go farther. With delays of
up to five minutes, a search on bench/dispatch.stet's map takes about 60% longer. If it has no
deadline and needs a vehicle that's cut off by closures, it visits every junction that leads to the
incident.

Counting the suitable vehicles may go through every different set of equipment in the fleet, at a few
ns each. With delays, a search counts again whenever the number that it has met doubles.

### When a search starts again
The package has two ways to search. It first tries *waves*, each of which takes many junctions at
about the same distance and tries their roads together. Where that doesn't suit the map, it starts
again with *Dijkstra's search*, which takes one junction at a time and is three to four times slower
on a road map. A search that starts again pays for its waves too, so one that does so late can take
about a third longer than Dijkstra's search would alone. It starts again in these cases:
- It comes to an open *slow road*, whose time is 2^27 or more, or it gets near a travel time of 2^28.
  In milliseconds, those are 37 and 74 hours. Searches that don't come to a slow road stay quick, but
  it's better to close a blocked road if nothing should drive it.
- The map has over 2^25 junctions, counting one more for every two roads past a junction's fourth.
- Tens of thousands of junctions are waiting for a wave at once, or the waves are wasting too much
  work.
- The waves reach far more junctions than the answer needs, or meet far more vehicles than junctions.

The waves are tuned for junctions of up to four roads. bench/unusual.stet times other shapes, such as
a line or a star, which gain nothing from them.

### Changing the map
On bench/dispatch.stet's map, closing a random road takes about 0.1 µs, and setting its time takes
about 0.2 µs. A map packs its times into the bits that its longest needs, and any that are spare. If
a new time doesn't fit, `set_time` repacks the map with room for any u32, so it never does so twice.
On four million junctions that call takes up to 0.2 s.

## Memory
A map takes about 35 bytes a junction, even one with no roads, and as much again for every two roads
past its fourth. A road adds about 3 bytes, and a repack adds about 9 bytes a junction.

A new workspace reserves 68 bytes times its hash limit, which is first rounded up to a power of two.
That's 1.1 MB by default, and just under 72 MB at the ceiling. The first search that moves to the
array allocates 10 bytes for each junction of the map, with their number rounded up to a power of
two, and later ones reuse that. If Dijkstra's search moves too, it allocates another 24 bytes for
each.

bench/dispatch.stet peaks at about 262 MB, of which 100 MB is the caller's own list of roads.

## What's proved
These hold for every call that returns. They're about the roads, times, closures and vehicles as you
last gave them. They hold for the waves and for Dijkstra's search, in the hash table and in the array,
whatever the workspace was used for before.

These are proved of `nearest`:
- A vehicle that's offered is in the fleet, isn't busy, and has all of the equipment that's needed.
  None is offered twice.
- Its route leads from where it is to the incident, in just the stated time. The route uses no closed
  road, and never goes the wrong way along a one-way street.
- No route that it could drive is quicker.
- Its arrival is exactly its vehicle's delay plus that time, and isn't past the deadline.
- A suitable vehicle that can arrive by the deadline is left out only if there are `count` offers,
  and each arrives sooner, or ties and has a lower number.
- There are no more offers than were asked for, and they're in order of arrival and then of number.
- A search fails just when the incident is off the map, or the fleet was made for a map of another
  size.

So an earlier search or the hash limit can't change which vehicles are offered, their order or their
times, and a deadline only cuts the list short. Which of several equally quick routes you get is only
tested.

These are proved of deadlines, maps, fleets and workspaces:
- `Deadline.new` fails just when the time is negative, and otherwise keeps it.
- A new map has the roads that it was built from, all open. `close` and `reopen` act on the road that
  you name, and change no other.
- `set_time` gives one road its new time, and `time_of` returns it. Setting a time changes no other
  road, opens or closes none, and doesn't change which way one may be driven. Both calls fail just
  when there's no such road, and then change nothing.
- Each change to the fleet does what it says to one vehicle, and leaves the others alone. The fleet's
  record of where its free vehicles are is always up to date.
- When a search moves from the hash table to the array, it keeps all that it knows about each
  junction, and adds nothing.
- Each search starts with an empty hash table and array. They're emptied by advancing a generation
  number, and this holds even when that number wraps.

Nothing proves that a call returns. Indexes and sums that the compiler can't prove safe are checked
as it runs, and so are a few facts that the proofs use, such as that the array has a slot for each
junction. A bug there would panic.

## What's only tested
- Every call ends, and doesn't panic.
- A route passes no junction twice.
- The choice among equally quick routes doesn't depend on earlier searches, the hash limit, `count` or
  the deadline (tests/ties.tests).
- A search stops where it should, in spite of a cut-off vehicle or long delays (tests/effort.tests,
  and test/wide_grid.stet on four million junctions).
- A short search doesn't pay for the size of the map. test/short_search.stet times 2,200 in a row on
  four million junctions, with a search of the whole map halfway through. Rule 6 in NOTES.md has two
  exceptions.
- Earlier searches don't make a later one stall. test/reused_workspace.stet times 14,000 in a row on a
  shuffled grid, and wave_table.tests tries the worst hashes that they could leave.
- A slow road doesn't slow the searches that never come to it (test/blocked_road.stet on four million
  junctions, and waves.tests).
- No hash limit takes a new workspace past the memory that's given for the ceiling (routescratch.tests).
- Setting times is quick. test/traffic.stet sets 100,000 on four million junctions in under a second,
  even if that repacks the map.
- No search reaches more junctions than rule 9 in NOTES.md allows (wave_overshoot.tests).
- The waves don't reach far more junctions than Dijkstra's search would (waves.tests), or take far
  longer at a crowded depot (test/crowded_depot.stet).
- `last_spread` reports what it should, a call that fails gives the right error, and Dijkstra's search
  takes over when it should.

The tests also cover what's proved, in case a claim is wrong. Searches are compared with a slow model
(tests/model.tests) on random small maps, with a generation number that wraps every few searches, and
waves.tests compares the two searches. test/large_map.stet tries four million junctions and maps of
unusual shapes, and test/node_limit.stet tries maps on each side of 2^25 junctions.

## A guide to the files
Inside the package, a map is a network of *nodes*. Each node has four *ports*, which are the places
where a road can end, and a port's *lane* is its number within its node. Every junction is a node. One
with over four roads also gets *annexes*, which are extra nodes that are linked to it at no cost.

| Files | What they're for |
|-|-|
| routescratch.stet | It's all that a caller can import. `nearest` tries the waves, and then Dijkstra's search if they give up. |
| roads.stet, fleet.stet | These have the map and the fleet. |
| network.stet, ports.stet, packed_time.stet, packed.stet | These lay the map out as nodes, and pack it into bits. |
| waves.stet, wave_*.stet | These serve only the waves. They have their table, queue and vector code, and the rules for how far a wave goes and when to give up. |
| dijkstra.stet, dijkstra_*.stet | These serve only Dijkstra's search, which has its own table and queue. |
| searches.stet, tables.stet | These have the types that both searches and both tables use. |
| cutoff.stet, ranking.stet, roll_call.stet | Both searches use these to rank their vehicles, and to know when to stop. |
| routes.stet | It writes out a route from what either search recorded. |
| route_tree.stet, proofs/ | To read the proof, start at route_tree.stet and searches.stet. A module's invariants and lemmas are in the file of the same name in proofs/. |
| NAME.tests, tests/, test/ | A module's tests are beside it. tests/ has those of the whole package, and test/ has scripts that run at full size. |
| support/ | It has the helpers that tests, scripts and benchmarks share. A test that's meant for one of the two searches checks that it got it, with support/algorithms.stet. |
| bench/, demo/ | These have the benchmarks with their maps, and the longer example. |

tests/model.tests, bench/plain.stet and the spec functions check the package's code, so they mustn't
share it. `stet test` runs the tests in a few seconds. Before a change lands, it has to pass
`stet prove --thorough` and `stet test --thorough --scripts`, which take a few minutes each.
