# Reviews

## 2027-01-08, of 53994b4
I found no wrong offer, time or route, and no panic or hang. There's one minor bug, in how far a
search may spread.

### Bug: a search can reach more junctions than NOTES.md allows
NOTES.md says that at worst a search reaches about 16 times the junctions that it needs, and 4,000
more. These two, each in a default workspace, go past that. Both maps are contrived, and the harm is
only the time shown.

1. No junction here has over four roads, and all roads are two-way.
   - Input: for j from 1 to 88,572, a road joins (j - 1) / 3 and j. It takes 1 if j < 1,093, and
     otherwise 1,000. Then come 100 roads of time 10, in a line through junctions 0, 88,573, 88,574
     and so on to 88,672. Then each of 88,623 to 88,672 has a road to itself of time 1,000,000. The
     only vehicle is at 88,625, and the incident is at 0.
   - Right answer: the vehicle's time is 530, and 1,146 junctions are that near. So the search should
     reach no more than about 22,336.
   - What it did: `last_spread` gave 29,578, after 2.6 ms.
2. A large junction has no such limit at all.
   - Input: junction 0 has a road of time 10 to each of a million others. The vehicle and the
     incident are both at 0, with a deadline of 0.
   - Right answer: one junction is needed, so about 4,016 at most. NOTES.md counts a large junction
     several times in its rule for a short search, but doesn't say so in this one.
   - What it did: it reached all 1,000,001, in 65 ms.

### For the owner to decide
README.md or NOTES.md already names each of these. The times are on a grid of four million junctions.
- With no deadline, a cut-off vehicle makes a search cover the map. Asking for two, with one suitable
  vehicle next door and the only other behind closures, took 0.39 s. With a deadline of 600 it took
  0.25 ms. A thousand such calls would take over six minutes. Is a deadline enough of a remedy?
- One road with a time of 2^27 or more slows every search, even if it's closed and far away. Setting a
  closed corner road to the largest u32 made searches two to three times slower. A traffic feed might
  well use that value for "blocked".
- `Workspace.new(1 << 29)` is allowed, but it stopped the program for lack of memory on a machine with
  24 GB, where a caller might expect a failure. A limit of 2^28 worked.

### What I tried
All of it but the demo and the benchmark ran from a separate project that had added the package.
- I compared 10.6 million searches on 166,000 random maps with a plain Dijkstra's search of my own.
  The maps were grids, lines, hubs and tangles of 1 to 160,000 junctions, with one-way, parallel and
  looping roads. Times were zero, tied, widely mixed, or near 2^27 and 2^32. Times, closures and
  vehicles changed between searches, and eight workspaces with hash limits from 0 to 500,000 were
  reused from map to map. Every offer matched, no route passed a junction twice, and no route depended
  on the hash limit, the count or the deadline.
- On four million junctions, I timed the ticket's case 7 (15 ms), a repack (0.17 s), a million flips
  between a short and the longest time, and a third of the roads jammed. I also tried grid widths
  that might upset the hashes, a million vehicles at one depot, a million sets of equipment, and
  delays that make farther vehicles arrive sooner. None stalled.
- I tried an empty map, a count of 0, the extreme road and vehicle numbers, a route of four million
  slowest roads, and changed times on maps on each side of 2^25 junctions.
- The README's example and the demo run. bench/dispatch.stet gives the same offers and routes as
  before `set_time` was added. Both versions took about 10 s here, where the README says 6 s.

## 2027-01-08, second review, of d01747e
I found no wrong offer, time or route, and no panic. There's one bug, in speed. The code hasn't
changed since the review above, so its bug and its three gaps still stand.

### Bug: in a reused workspace, a search now and then takes hundreds of times as long
How long a search takes depends on how many came before it. At worst, one took three and a half
minutes in place of 0.15 s. The stalls are rare, and their answers were right. I saw them only on maps
whose junctions are numbered in no geographic order, as they might be by a database's ids. It took a
raised hash limit to make one last over a second.

- Input: a square grid of two-way roads that each take 10. Its junctions are numbered by shuffling
  the list 0, 1, 2 … with `random.new(1).shuffle`, and reading it row by row. Going row by row, each
  junction adds its road to the right, and then its road down. The incident is at column and row
  side / 2, and the only vehicle is some blocks to its right. One new workspace makes every search,
  with a count of 1 and no deadline.
  1. The side is 2,000, and the hash limit is 1,048,576. Search 32,595 times with the vehicle 180
     blocks away. Then put it 700 blocks away, and search twice more.
  2. With that map and limit, search 1,700 times with the vehicle 700 blocks away.
  3. The side is 200, and the hash limit is the default. Search 100,000 times with the vehicle 80
     blocks away.
- Right answer: a search should take about as long as it does in a new workspace, since it reaches the
  same junctions. SPEC.md says that nothing carries over between searches, and README.md says to make
  one workspace and use it for all. Neither README.md nor NOTES.md warns of stalls.
- What it did:

  | Input | Junctions reached | In a new workspace | In the reused one |
  |-:|-:|-:|-|
  | 1 | 984,205 | 0.15 s | Search 32,596 took 214 s. The same search, straight after, took 0.11 s. |
  | 2 | 984,205 | 0.14 s | Search 1,408 took 1.9 s, and search 1,699 took 6.9 s. |
  | 3 | 13,285 | 1.1 ms | Search 13,839 took 0.29 s, 36,929 took 0.32 s, and 90,687 took 0.52 s. |

  A busy machine doesn't explain it: search 32,596 was slow on both maps, and the next was quick. With
  the default limit, input 1's slowest search took 0.15 s. With a limit of 0, input 3's took 5 ms.

### What I tried
All of it ran from separate projects that had added the package.
- I timed each search of long runs in one workspace, with the default hash limit and with 1,048,576.
  Grids of nine widths that were numbered by rows had no such stall. Nor did grids numbered by tiles,
  in Z-order, or by rows with a tenth of the junctions missing.
- I copied maps, fleets and used workspaces, and changed the copies apart or put one back over
  another. Between searches came removals, failed calls, and changes of time that repack the map.
  Counts went up to 2^56, deadlines to the largest Int, and equipment to its 64th bit. All 2.4 million
  searches, on maps of up to 512 junctions, matched a plain model of my own. A fleet rebuilt in
  another order, with a new workspace, always gave the same routes.
- The same comparison passed in a build without AVX-512 (720,000 searches), and in WebAssembly under
  Node (180,000).
- On four million junctions, a workspace's first short search took at most 17 ms, by either search and
  with either numbering. That's near the 1 to 15 ms in NOTES.md.
- The README's example passes `stet release` in a caller's project, and prints what it says. That
  release took three minutes, as it proved the package's claims again.
