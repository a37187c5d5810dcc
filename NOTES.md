# Notes

## Open questions
None.

## Rules that must always hold
1. The travel time that I'm given is exactly the shortest on the map, whether the search stayed in
   the hash table or moved to the arrays.
2. I can drive the route that I'm given. It leads from the vehicle to the incident in the stated
   time, uses no closed road, and never goes the wrong way along a one-way street.
3. I'm never offered a busy or unsuitable vehicle, or the same vehicle twice.
4. No suitable vehicle that can arrive by the deadline is passed over for one that arrives later, or
   that ties and has a higher number.
5. An earlier search never changes my answer, even when the generation number wraps.
6. A short search doesn't pay for the size of the map: it neither clears nor allocates anything
   that large. There are two exceptions:
   - With a low hash limit, a short search may be the first to move to the array, and so reserves it
     and waits for the pages that it touches. On four million junctions that takes 1 to 15 ms, once.
     A large hash table's pages are supplied in the same way.
   - Once in 2^32 - 1 uses, Dijkstra's search clears its hash table and frees its array, which the
     next move reserves again.
7. Every offer's arrival is exactly its vehicle's delay plus its shortest travel time, and is never
   past the deadline.
8. A near deadline keeps a search short, even when a suitable vehicle is cut off.
9. Setting a road's time changes no other road.
10. Setting a road's time never opens or closes a road, or changes which way one may be driven.
11. Earlier searches never make a later one stall, however my junctions are numbered. They choose its
    hash, and the worst choice that's been found makes it take about three times as long as in a new
    workspace. The clearing that these notes describe is the only other cost that they pass on.
12. A very slow road, of 2^27 or more, costs next to nothing to a search that never comes to it, and
    gives exact times to one that does. A search comes to a road if it reaches either end, even as it
    runs past the junctions that it needs.
13. On any map, a search that needs n junctions reaches at most 36n + 3,026. A large junction counts
    several times in n, as it does for a short search. If it starts again with Dijkstra's search, that
    reaches at most 6n + 2 of its own. The figures come from three steps:
    - A junction that counts once has up to four roads, so the n and their neighbors are at most 3n + 2.
    - The waves may run ahead to four times as many, and 1,000 more.
    - Their last wave may add the neighbors of all of those, which triples it again.

    Dijkstra's search may expand 2n junctions before it ranks its vehicles, and reaches their neighbors.

## Other rules
- A vehicle carries up to 64 kinds of equipment, one bit for each, and is suitable if it has every
  kind that the incident needs.
- A closure is of a whole road, in both directions. To close one direction alone, give the street as
  two one-way roads. A junction is closed by closing its roads.
- A road's time can be set to any u32. It applies in each direction that the road may be driven, from
  the next search until it's set again. To slow one direction alone, use two one-way roads.
- A closed road's time can be set and read. It stays closed, and has that time when it reopens. Even
  the longest time doesn't close a road.
- Setting a time costs about as much as closing a road. At most once in a map's life, a time that's
  too long for the map's packing makes that call repack the whole map, which then takes more memory.
- Vehicles and incidents are always at junctions, and turning costs nothing.
- A short search is one that reaches no more than one in 256 of the map's junctions, or stays in a
  small hash table, which is one with a limit of up to 32,768. A junction counts once more for every
  two roads past its fourth, rounded up. Closed and one-way roads count, and a road to itself counts
  twice.
- Moving a vehicle, or making it busy or free, keeps its delay. Replacing it doesn't.
- A deadline is the only limit on travel time. It only cuts the list short: the offers that remain,
  routes included, are those that I'd get without it.
- A search needs no junction whose travel time is past the deadline, or past the last offer's arrival
  once it has enough, or past that of the farthest suitable vehicle. One that ties with the least of
  those still counts as needed, so a search crosses all roads that take no time from there.
- Of several equally quick routes, any may be given. The same map, closures, fleet and incident
  always give the same one, whatever the hash limit is and however many vehicles are asked for.
- Closures aren't counted: closing a road twice and reopening it once leaves it open.
- A map may have several roads between two junctions, and roads from a junction to itself.
- A vehicle's number is any Int, and any number of vehicles may wait at one junction.
- A search moves to the array before it tries roads that could take it past the hash limit, so it may
  move a little early. A junction with over four roads takes more than one slot.
- A search may run past the junctions that it needs, and `last_spread` counts the others too.
  That's usually by a few roads, and rule 13 gives the worst. If it started again with Dijkstra's
  search, only that one is described.
- A workspace clears a small hash table once in 511 searches, as its generation number wraps.
- In the array or a large hash table, a search that uses up to one in 256 of the slots erases just
  those. Every 511th wider one clears them all before it returns.
