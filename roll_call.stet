// Tells when a search has met every suitable vehicle, and so needn't wait out their delays.

import ./fleet { Fleet, are_all_suitable }
import ./ranking { Candidate }
import ./route_tree { RouteTree }
import ./searches { Incident, is_suitable, reaches_all }

pub type RollCall {
  // The travel time of each vehicle that has been noted, by its number.
  times: Map<Int, Int> = Map(),
  // How many vehicles are suitable, if that's less than `count_limit`. Counting them all could take
  // longer than a short search, so the limit is raised only as they're met.
  suitable_count: Size = 0,
  count_limit: Size = 0,
}

pub fn RollCall.new() -> RollCall { RollCall {} }

pub fn RollCall.size(self) -> Size { @times.size }

// Notes the candidates, and returns the longest travel time if there's no other suitable vehicle.
pub fn RollCall.note(
  edit self,
  candidates: [Candidate],
  fleet: Fleet,
  incident: Incident,
  tree: ProofOnly<RouteTree>,
) -> Int? {
  proved require @is_sound(tree, fleet, incident)
  proved require every met in candidates {
    is_suitable(met, fleet, incident) and tree.reaches(met.junction, met.time)
  }

  claim @is_sound(tree, fleet, incident)
  claim if result is some(longest) { reaches_all(tree, fleet, incident, longest) }

  for candidate in candidates { @times[candidate.vehicle] = candidate.time }

  if @times.size >= @count_limit {
    @count_limit = 2 * @times.size + 1
    @suitable_count = fleet.count_suitable(incident.needs, @count_limit)
  }

  if @times.size < @suitable_count { return none }
  proof are_all_suitable(fleet, incident.needs, @times.keys())
  @times.values().max()
}

pub spec fn RollCall.is_sound(self, tree: RouteTree, fleet: Fleet, incident: Incident) -> Bool {
  @suitable_count == min(fleet.suitable_count(incident.needs), @count_limit)
    and every number, time in @times {
      fleet.junction_if_suitable(number, incident.needs) is some(start)
        and tree.reaches(start, time)
    }
}
