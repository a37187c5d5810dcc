// Chooses the best of the vehicles that a search has met, by arrival and then by number.

part proofs/ranking

import ./roads { Junction }

// A suitable vehicle, and the time of a route from it to the incident.
pub data Candidate { vehicle: Int, time: Int, junction: Junction, delay: u32 }

pub fn Candidate.arrival(self) -> Int { @time + @delay }

// Keeps the best `wanted` candidates, in order and without repeats.
pub fn keep_best(edit candidates: List<Candidate>, wanted: Size) {
  proved require repeats_are_exact(candidates)
  claim candidates.size <= wanted and are_in_order(candidates) and are_distinct(candidates)
  claim every kept in candidates { (old candidates).has(kept) }
  claim every met in old candidates {
    candidates.has(met) or outranks(candidates, wanted, met.time + met.delay, met.vehicle)
  }

  claim every arrival: Int {
    every number: Int {
      if outranks(old candidates, wanted, arrival, number) {
        outranks(candidates, wanted, arrival, number)
      }
    }
  }

  sort_without_repeats(edit candidates)
  prove every arrival: Int {
    every number: Int {
      if outranks(old candidates, wanted, arrival, number) {
        outranks(candidates, wanted, arrival, number)
      }
    }
  } by {
    still_outranks(old candidates, candidates, wanted, arrival, number)
  }

  candidates.truncate(wanted)
}

fn sort_without_repeats(edit candidates: List<Candidate>) {
  proved require repeats_are_exact(candidates)
  claim every kept in candidates { (old candidates).has(kept) }
  claim every met in old candidates { candidates.has(met) }
  claim are_in_order(candidates) and are_distinct(candidates)

  candidates.sort_by(candidate => (candidate.arrival(), candidate.vehicle))
  prove are_in_order(candidates) and repeats_are_exact(candidates)
  candidates.dedup()
}

pub spec fn Candidate.is_no_worse(self, arrival: Int, number: Int) -> Bool {
  @time + @delay < arrival or (@time + @delay == arrival and @vehicle <= number)
}

pub spec fn are_in_order(candidates: [Candidate]) -> Bool {
  every at, later in candidates {
    every earlier in 0..at {
      candidates[earlier].is_no_worse(later.time + later.delay, later.vehicle)
    }
  }
}

pub spec fn are_distinct(candidates: [Candidate]) -> Bool {
  candidates.all_distinct(candidate => candidate.vehicle)
}

// Whether the list starts with `wanted` different vehicles that each rank at least as well as this.
pub spec fn outranks(candidates: [Candidate], wanted: Int, arrival: Int, number: Int) -> Bool {
  wanted <= candidates.size and every at in 0..wanted {
    candidates[at].is_no_worse(arrival, number)
      and every earlier in 0..at { candidates[earlier].vehicle != candidates[at].vehicle }
  }
}

pub spec fn repeats_are_exact(candidates: [Candidate]) -> Bool {
  every a in candidates {
    every b in candidates {
      if a.vehicle == b.vehicle { a == b }
    }
  }
}

test "it drops repeats before it cuts the list, and a tie for last goes to the lower number" {
  var met = [(7, 5), (9, 1), (3, 5), (9, 1)].map(((vehicle, time)) => Candidate {
    vehicle,
    time,
    junction: 0,
    delay: 0,
  })

  keep_best(edit met, 2)
  expect met.map(candidate => candidate.vehicle) == [9, 3]
}
