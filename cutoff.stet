// Tells a search how far it has to go, from the vehicles that it has met.
//
// A vehicle that's farther away may set off sooner, so meeting enough of them doesn't end a search.
// But none can arrive before its travel time, so the last one's arrival is as far as it has to go.
// Nor does it have to go past the deadline, or past the farthest suitable vehicle.

import ./fleet { Fleet }
import ./ranking { Candidate, are_distinct, are_in_order, outranks }
import ./roll_call { RollCall }
import ./route_tree { RouteTree }
import ./searches { Incident, is_suitable, reaches_all }

// This many vehicles of a roll call can be read in the time that it takes to expand a node.
const roll_per_work = 16

pub type Cutoff {
  pub readonly wanted: Size,
  // No junction with a longer travel time than this can change the answer.
  pub readonly latest_useful: Int,
  // The next ranking waits for this many candidates, and this much work.
  due_count: Int,
  due_work: Int = 0,
  pub readonly roll: RollCall = RollCall.new(),
}

pub fn Cutoff.new(incident: Incident, wanted: Size) -> Cutoff {
  Cutoff { wanted, due_count: wanted, latest_useful: incident.deadline?.time else Int.max_value() }
}

// Whether it's time to rank the candidates. `work` counts expansions of a node, or their like. An
// urgent ranking doesn't wait for more of that.
pub inline fn Cutoff.is_due(
  self,
  candidates: [Candidate],
  work: Int,
  is_urgent: Bool = false,
) -> Bool {
  candidates.size >= @due_count and (is_urgent or work >= @due_work)
}

// Call this just before `keep_best`, which forgets the vehicles that are beaten.
pub fn Cutoff.call_roll(
  edit self,
  candidates: [Candidate],
  fleet: Fleet,
  incident: Incident,
  tree: ProofOnly<RouteTree>,
) {
  proved require @roll.is_sound(tree, fleet, incident)
  proved require every met in candidates {
    is_suitable(met, fleet, incident) and tree.reaches(met.junction, met.time)
  }

  claim @wanted == old @wanted and @roll.is_sound(tree, fleet, incident)
  claim @latest_useful == old @latest_useful or reaches_all(tree, fleet, incident, @latest_useful)

  // If none has a delay, any that's beaten is as far away as the last arrival, so it can't end the
  // search sooner.
  if candidates.all(candidate => candidate.delay == 0) { return }
  if @roll.note(candidates, fleet, incident, tree) is some(longest) {
    @latest_useful = min(@latest_useful, longest)
  }
}

// Call this with what `keep_best` left.
pub fn Cutoff.note_ranking(edit self, best: [Candidate], work: Int) {
  proved require are_in_order(best) and are_distinct(best)
  claim @wanted == old @wanted
  claim @latest_useful == old @latest_useful
    or outranks(best, @wanted, @latest_useful, Int.max_value())

  if best.size == @wanted {
    @latest_useful = min(@latest_useful, best[@wanted - 1].arrival())
  }

  // Ranking a great many vehicles again is put off until the search has done as much other work, or
  // has doubled.
  @due_count = max(best.size + 1, @wanted)
  @due_work = work + min(@wanted + @roll.size() / roll_per_work, work)
}
