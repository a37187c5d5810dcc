// Lets a test choose one of the two searches, and check that it got it, which a caller can't see.
import ./maps { slowest_loop }
import ./problems { Mismatch }
import ../routescratch { Fleet, Incident, Road, RoadMap }
import ../waves { WaveSearch }

pub type Algorithm = waves | dijkstra

// Returns the roads to add to an ordinary map, so that a search for an incident at this junction
// uses the algorithm. Check that it does, with `algorithm_for`.
pub fn roads_to_force(algorithm: Algorithm, junction: Int) -> List<Road> {
  match algorithm {
    :waves => []
    :dijkstra => [slowest_loop(junction)]
  }
}

// Returns the search that `nearest` ends with, or none if it needs no search. This runs the waves
// again, and they give up at the same point in any workspace.
pub fn algorithm_for(map: RoadMap, fleet: Fleet, incident: Incident, count: Size) -> Algorithm? {
  wanted = fleet.count_suitable(incident.needs, count)
  if wanted == 0 { return none }

  var search = WaveSearch.new(64)
  if search.search(map, fleet, incident, wanted) is none { :dijkstra } else { :waves }
}

// For scripts, which fail where a test would use `expect`.
pub fn check_algorithm(
  expected: Algorithm,
  map: RoadMap,
  fleet: Fleet,
  incident: Incident,
  count: Size = 1,
) {
  if algorithm_for(map, fleet, incident, count) != expected {
    fail Mismatch { problem: "the search at junction {incident.junction} should use {expected}" }
  }
}
