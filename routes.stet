// The way from a vehicle to an incident.

import ./roads { Junction }

// `junctions` runs from the vehicle to the incident, with both ends, and `roads` has the number of
// the road between each and the next.
pub data Route { junctions: List<Junction>, roads: List<Int> }
