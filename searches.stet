// What a search is asked, and what it finds.

import ./fleet { Equipment, Fleet }
import ./ranking { Candidate, are_distinct, are_in_order, outranks }
import ./roads { Junction, RoadMap }
import ./route_tree { RouteTree, no_route_is_quicker }
import ./routes { Route }
import ./tables { Storage }

// The latest arrival that's of use, in the roads' unit.
pub data Deadline { time: Int } where time >= 0

pub type DeadlineError = negative(Int)

DeadlineError is Shown {
  fn text(self) -> Text {
    match self {
      :negative(time) => "the deadline {time} is negative"
    }
  }
}

pub fn Deadline.new(time: Int) -> Deadline fails DeadlineError {
  claim fails == (time < 0)
  claim if succeeds { result.time == time }

  if time < 0 { fail :negative(time) }
  Deadline { time }
}

pub data Incident { junction: Junction, needs: Equipment = 0, deadline: Deadline? = none }

pub spec fn Incident.is_in_time(self, arrival: Int) -> Bool {
  if @deadline is some(deadline) { arrival <= deadline.time } else { true }
}

// How far a search spread, and which storage it ended in.
pub data Spread { junctions_reached: Size, storage: Storage }

// What each search is proved to give: the best `wanted` vehicles, and a tree that has their routes.
// Those past the deadline are still to be dropped, and needn't be the best.
pub spec fn is_answer(
  found: [Candidate],
  tree: RouteTree,
  map: RoadMap,
  fleet: Fleet,
  incident: Incident,
  wanted: Size,
) -> Bool {
  found.size <= wanted
    and are_in_order(found)
    and are_distinct(found)
    and tree.is_sound(map.network)
    and tree.goal == incident.junction
    and (every candidate in found {
      is_suitable(candidate, fleet, incident) and tree.reaches(candidate.junction, candidate.time)
    })
    and misses_none(found, map, fleet, incident, wanted)
}

// Whether the candidate may be offered, and has its vehicle's junction and delay.
pub spec fn is_suitable(candidate: Candidate, fleet: Fleet, incident: Incident) -> Bool {
  fleet.may_offer_at(candidate.vehicle, incident.needs, candidate.junction)
    and candidate.delay == fleet.delay_of(candidate.vehicle)
}

pub spec fn misses_none(
  found: [Candidate],
  map: RoadMap,
  fleet: Fleet,
  incident: Incident,
  wanted: Size,
) -> Bool {
  opaque

  every number: Int {
    every route: Route {
      arrival = route.time_on(map) + fleet.delay_of(number)
      if can_come(map, fleet, incident, number, route) and incident.is_in_time(arrival) {
        accounts_for(found, wanted, arrival, number)
      }
    }
  }
}

// Whether the vehicle may be offered, and can drive this route from where it is to the incident.
pub spec fn can_come(
  map: RoadMap,
  fleet: Fleet,
  incident: Incident,
  number: Int,
  route: Route,
) -> Bool {
  fleet.junction_if_suitable(number, incident.needs) is some(start)
    and route.leads(map, start, incident.junction)
}

// Whether a vehicle that arrives then was found, and no later, or else wasn't good enough.
pub spec fn accounts_for(found: [Candidate], wanted: Size, arrival: Int, number: Int) -> Bool {
  (any candidate in found {
    candidate.vehicle == number and candidate.time + candidate.delay <= arrival
  }) or outranks(found, wanted, arrival, number)
}

// Whether every suitable vehicle is known to be within this travel time.
pub spec fn reaches_all(tree: RouteTree, fleet: Fleet, incident: Incident, time: Int) -> Bool {
  every number: Int {
    if fleet.junction_if_suitable(number, incident.needs) is some(start) {
      tree.reaches(start, time)
    }
  }
}

// Whether no junction past this travel time can change the answer.
pub spec fn is_far_enough(
  found: [Candidate],
  tree: RouteTree,
  fleet: Fleet,
  incident: Incident,
  wanted: Size,
  limit: Int,
) -> Bool {
  limit == Int.max_value()
    or not incident.is_in_time(limit + 1)
    or outranks(found, wanted, limit, Int.max_value())
    or reaches_all(tree, fleet, incident, limit)
}

// A search may stop once it has settled everything up to a limit that's far enough.
pub proof fn none_is_missed(
  found: [Candidate],
  tree: RouteTree,
  map: RoadMap,
  fleet: Fleet,
  incident: Incident,
  wanted: Size,
  limit: Int,
) {
  require tree.goal == incident.junction, tree.is_settled(map.network, limit)
  require is_far_enough(found, tree, fleet, incident, wanted, limit)
  require every number: Int {
    if fleet.junction_if_suitable(number, incident.needs) is some(start)
        and tree.ways.get(start) is some(way)
        and way.time <= limit {
      accounts_for(found, wanted, way.time + fleet.delay_of(number), number)
    }
  }

  claim misses_none(found, map, fleet, incident, wanted)

  prove every number: Int {
    every route: Route {
      arrival = route.time_on(map) + fleet.delay_of(number)
      if can_come(map, fleet, incident, number, route) and incident.is_in_time(arrival) {
        accounts_for(found, wanted, arrival, number)
      }
    }
  } by {
    if limit == Int.max_value() or route.time_on(map) <= limit {
      no_route_is_quicker(map, tree, route, route.junctions[0])
    }
  }
}

// Cuts the list short at the deadline.
pub fn drop_late(edit found: List<Candidate>, incident: Incident) {
  proved require are_in_order(found)
  claim found.size <= old found.size and found == (old found)[..found.size]
  claim every at, candidate in old found {
    (at < found.size) == incident.is_in_time(candidate.time + candidate.delay)
  }

  deadline = incident.deadline else return
  if found.find_where(candidate => candidate.arrival() > deadline.time) is some(first_late) {
    found.truncate(first_late)
  }
}

// Adds the suitable vehicles at a junction that's this far from the incident.
pub fn add_candidates(
  edit candidates: List<Candidate>,
  fleet: Fleet,
  incident: Incident,
  junction: Junction,
  time: Int,
) {
  spec start = old candidates.size

  claim start <= candidates.size and every at in 0..start { candidates[at] == (old candidates)[at] }
  claim every at in start..candidates.size {
    added = candidates[at]
    added.time == time
      and added.junction == junction
      and is_suitable(added, fleet, incident)
      and every earlier in start..at { candidates[earlier].vehicle != added.vehicle }
  }

  claim every number: Int {
    if fleet.may_offer_at(number, incident.needs, junction) {
      any candidate in candidates { candidate.vehicle == number }
    }
  }

  suitable = fleet.suitable_at(junction, incident.needs)
  for at, vehicle in suitable {
    invariant candidates
      == old candidates + suitable[..at].map(each => Candidate {
        vehicle: each.number,
        time,
        junction,
        delay: each.delay,
      })

    candidates.push(Candidate { vehicle: vehicle.number, time, junction, delay: vehicle.delay })
  }
}
