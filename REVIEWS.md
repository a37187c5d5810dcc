# Reviews

## 2027-01-08, of 53994b4
I found no wrong offer, time or route, and no panic or hang. There's one minor bug, in how far a
search may spread.

### Bug: a search can reach more junctions than NOTES.md allows
NOTES.md says that at worst a search reaches about 16 times the junctions that it needs, and 4,000
more. These two, each in a default workspace, go past that. Both maps are contrived, and the harm is
only the time shown.

1. No junction here has over four roads, and all roads are two-way.
   - Input: for j from 1 to 88,572, a road joins (j - 1) / 3 and j. It takes 1 if j < 1,093, and
     otherwise 1,000. Then come 100 roads of time 10, in a line through junctions 0, 88,573, 88,574
     and so on to 88,672. Then each of 88,623 to 88,672 has a road to itself of time 1,000,000. The
     only vehicle is at 88,625, and the incident is at 0.
   - Right answer: the vehicle's time is 530, and 1,146 junctions are that near. So the search should
     reach no more than about 22,336.
   - What it did: `last_spread` gave 29,578, after 2.6 ms.
2. A large junction has no such limit at all.
   - Input: junction 0 has a road of time 10 to each of a million others. The vehicle and the
     incident are both at 0, with a deadline of 0.
   - Right answer: one junction is needed, so about 4,016 at most. NOTES.md counts a large junction
     several times in its rule for a short search, but doesn't say so in this one.
   - What it did: it reached all 1,000,001, in 65 ms.

### For the owner to decide
README.md or NOTES.md already names each of these. The times are on a grid of four million junctions.
- With no deadline, a cut-off vehicle makes a search cover the map. Asking for two, with one suitable
  vehicle next door and the only other behind closures, took 0.39 s. With a deadline of 600 it took
  0.25 ms. A thousand such calls would take over six minutes. Is a deadline enough of a remedy?
- One road with a time of 2^27 or more slows every search, even if it's closed and far away. Setting a
  closed corner road to the largest u32 made searches two to three times slower. A traffic feed might
  well use that value for "blocked".
- `Workspace.new(1 << 29)` is allowed, but it stopped the program for lack of memory on a machine with
  24 GB, where a caller might expect a failure. A limit of 2^28 worked.

### What I tried
All of it but the demo and the benchmark ran from a separate project that had added the package.
- I compared 10.6 million searches on 166,000 random maps with a plain Dijkstra's search of my own.
  The maps were grids, lines, hubs and tangles of 1 to 160,000 junctions, with one-way, parallel and
  looping roads. Times were zero, tied, widely mixed, or near 2^27 and 2^32. Times, closures and
  vehicles changed between searches, and eight workspaces with hash limits from 0 to 500,000 were
  reused from map to map. Every offer matched, no route passed a junction twice, and no route depended
  on the hash limit, the count or the deadline.
- On four million junctions, I timed the ticket's case 7 (15 ms), a repack (0.17 s), a million flips
  between a short and the longest time, and a third of the roads jammed. I also tried grid widths
  that might upset the hashes, a million vehicles at one depot, a million sets of equipment, and
  delays that make farther vehicles arrive sooner. None stalled.
- I tried an empty map, a count of 0, the extreme road and vehicle numbers, a route of four million
  slowest roads, and changed times on maps on each side of 2^25 junctions.
- The README's example and the demo run. bench/dispatch.stet gives the same offers and routes as
  before `set_time` was added. Both versions took about 10 s here, where the README says 6 s.
