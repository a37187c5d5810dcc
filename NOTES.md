# Notes

## Open questions
None.

## Rules that must always hold
1. The travel time that I'm given is exactly the shortest on the map, whether the search stayed in
   the hash table or moved to the array. The arrival is exactly the vehicle's delay plus that time.
2. I can drive the route that I'm given. It leads from the vehicle to the incident in the stated
   time, uses no closed road, and never goes the wrong way along a one-way street.
3. I'm never offered a busy or unsuitable vehicle, one that arrives after the deadline, or the same
   vehicle twice.
4. No suitable vehicle that can arrive by the deadline is passed over for one that arrives later, or
   that ties and has a higher number.
5. The same map, closures, fleet and incident always give the same answer, down to the choice among
   equally quick routes, which may be any of them. Neither the hash limit nor an earlier search
   changes it, even when the generation number wraps. A deadline, or asking for fewer vehicles, only
   cuts the list short.
6. A short search doesn't pay for the size of the map: it neither clears nor allocates anything that
   large. A search is short if it reaches no more than one in 256 of the map's junctions, or stays in
   a small hash table, which is one with a limit of up to 32,768. A large junction counts several
   times: once more for every two roads past its fourth, rounded up. Closed and one-way roads count,
   and a road to itself counts twice.
   - A small hash table is cleared once in 511 searches, as its generation number wraps.
   - In the array or a large hash table, a search that uses up to one in 256 of the slots erases just
     those. Every 511th wider one clears them all before it returns.

   There are two exceptions:
   - With a low hash limit, a short search may be the first to move to the array, and so reserves it
     and waits for the pages that it touches. On four million junctions that takes 1 to 15 ms, once.
     A large hash table's pages are supplied in the same way.
   - Once in 2^32 - 1 uses, Dijkstra's search clears its hash table and frees its array, which the
     next move reserves again.
7. Earlier searches never make a later one stall, however my junctions are numbered. They choose its
   hash, and the worst choice that's been found makes it take about three times as long as in a new
   workspace. The clearing in rule 6 is the only other cost that they pass on.
8. Setting a road's time changes no other road, and never opens or closes a road or changes which way
   one may be driven. Even the longest time leaves a road open, and a closed road has its new time
   when it reopens.
9. A search goes little farther than it needs to. It needs no junction whose travel time is past the
   deadline, or past the last offer's arrival once it has enough, or past that of the farthest
   suitable vehicle. So a near deadline keeps it short, even when a suitable vehicle is cut off. A
   junction that ties with the least of those is still needed, so a search crosses all roads that
   take no time from there.
   - It usually runs past what it needs by a few roads, and `last_spread` counts those junctions too.
     On any map, a search that needs n junctions reaches at most 36n + 3,026, where a large junction
     counts in n as it does in rule 6. wave_overshoot.stet explains the figures.
   - If it starts again with Dijkstra's search, that reaches at most 6n + 2 of its own, since it may
     expand 2n junctions before it ranks its vehicles. `last_spread` then describes only that one.
   - A slow road, of 2^27 or more, costs next to nothing to a search that never comes to it, and
     gives exact times to one that does. A search comes to a road if it reaches either end, even as
     it runs past what it needs.

## Other rules
- To close or slow one direction of a street alone, give it as two one-way roads. A junction is closed
  by closing its roads.
- Closures aren't counted: closing a road twice and reopening it once leaves it open.
- A map may have several roads between two junctions, and roads from a junction to itself.
- Vehicles and incidents are always at junctions, and turning costs nothing.
- A vehicle's number is any Int, and any number of vehicles may wait at one junction.
- A deadline is the only limit on travel time.
- A search moves to the array before it tries roads that could take it past the hash limit, so it may
  move a little early. A junction with over four roads takes more than one slot.
