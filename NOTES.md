# Notes

## Open questions
- **What makes a vehicle suitable?** SPEC.md doesn't say. Here a vehicle carries up to 64 kinds of
  equipment, one bit for each, and is suitable if it has every kind that the incident needs.
- **What can be closed?** Here it's a whole road, in both directions. To close one direction alone,
  give the street as two one-way roads. A junction is closed by closing its roads.
- **Can a vehicle or an incident be partway along a road?** Here both are always at a junction, and
  turning costs nothing.

## Rules that must always hold
1. The travel time that I'm given is exactly the shortest on the map, whether the search stayed in
   the hash table or moved to the arrays.
2. I can drive the route that I'm given. It leads from the vehicle to the incident in the stated
   time, uses no closed road, and never goes the wrong way along a one-way street.
3. I'm never offered a busy or unsuitable vehicle, or the same vehicle twice.
4. No suitable vehicle is passed over for one that's farther away, and a tie goes to the lower
   vehicle number.
5. An earlier search never changes my answer, even when the generation number wraps.
6. A short search doesn't pay for the size of the map: it neither clears nor allocates anything
   that large.

## Other rules
- Of several equally quick routes, any may be given. The same map, closures, fleet and incident
  always give the same one, whatever the hash limit is.
- Closures aren't counted: closing a road twice and reopening it once leaves it open.
- A map may have several roads between two junctions, and roads from a junction to itself.
- A vehicle's number is any Int, and any number of vehicles may wait at one junction.
- A search moves to the array before it looks at a junction whose roads could take it past the hash
  limit, so it may move a little early.
- When the generation number wraps, after 2^32 - 1 searches, the workspace frees its array, and the
  next wide search allocates another.
