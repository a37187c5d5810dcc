// Finds the available ambulances that can arrive first on a large road map, with their routes.
//
// A Workspace searches backward from the incident, and is meant to be reused. A short search costs
// only as much as the junctions that it visits, however large the map is.

pub module

import ./dijkstra { Dijkstra }
import ./fleet as vehicles
import ./ranking { Candidate }
import ./roads
import ./routes { RouteTracer, is_traceable }
import ./searches { accounts_for, can_come, drop_late }
import ./tables
import ./waves { WaveSearch }

pub type Junction = roads.Junction
pub type Road = roads.Road
pub type RoadMap = roads.RoadMap
pub type MapError = roads.MapError

pub type Equipment = vehicles.Equipment
pub type Vehicle = vehicles.Vehicle
pub type Fleet = vehicles.Fleet
pub type FleetError = vehicles.FleetError

// The most junctions that a caller lets a search hash.
pub type HashLimit = Int where 0 <= it <= 1 << 29
pub type Storage = tables.Storage

pub type Incident = searches.Incident
pub type Deadline = searches.Deadline
pub type DeadlineError = searches.DeadlineError
pub type Spread = searches.Spread
pub type Route = routes.Route

pub const default_hash_limit = 16_384

const no_spread = Spread { junctions_reached: 0, storage: :hashed }

// `time` is the travel time along the route, which the vehicle starts after its `delay`.
pub data Offer { vehicle: Int, time: Int, route: Route, delay: u32 = 0 }

pub fn Offer.arrival(self) -> Int {
  claim result == @delay + @time

  @time + @delay
}

// Whether it arrives sooner than this, or ties and has a lower number.
pub spec fn Offer.beats(self, arrival: Int, number: Int) -> Bool {
  @delay + @time < arrival or (@delay + @time == arrival and @vehicle < number)
}

pub type SearchError = no_such_junction(Junction) | fleet_is_for_another_map

SearchError is Shown {
  fn text(self) -> Text {
    match self {
      :no_such_junction(junction) =>
        "the incident is at junction {junction}, which isn't on the map"
      :fleet_is_for_another_map => "the fleet was made for a map with another number of junctions"
    }
  }
}

// The memory that searches reuse. It isn't tied to a map or a fleet.
pub type Workspace {
  waves: WaveSearch,
  // For the searches that `waves` gives up on.
  dijkstra: Dijkstra,
  tracer: RouteTracer = RouteTracer.new(),
  spread: Spread = no_spread,
}

// A search moves to the array when it may be about to reach more than `hash_limit` junctions, or
// than 1,048,576 if that's less. The limit affects speed and memory, and never the answer.
pub fn Workspace.new(hash_limit: HashLimit = default_hash_limit) -> Workspace {
  limit = min(hash_limit, tables.most_hashed)
  Workspace { waves: WaveSearch.new(limit), dijkstra: Dijkstra.new(limit) }
}

// Of the vehicles that can answer the incident, returns the `count` that arrive first, in order of
// arrival and then of number. It returns fewer if no more can get there by the deadline.
pub fn Workspace.nearest(
  edit self,
  map: RoadMap,
  fleet: Fleet,
  incident: Incident,
  count: Size = 1,
) -> List<Offer> fails SearchError {
  claim fails
    == (incident.junction >= map.junction_count or fleet.junction_count != map.junction_count)
  claim if succeeds { result.size <= count }
  claim if succeeds {
    every offer in result {
      fleet.may_offer(offer.vehicle, incident.needs)
        and offer.delay == fleet.get(offer.vehicle)?.delay
    }
  }

  claim if succeeds and incident.deadline is some(deadline) {
    every offer in result { offer.delay + offer.time <= deadline.time }
  }

  claim if succeeds {
    every at, later in result {
      every earlier in result[..at] { earlier.beats(later.delay + later.time, later.vehicle) }
    }
  }

  claim if succeeds { result.all_distinct(offer => offer.vehicle) }

  // Each vehicle can drive its route to the incident, in just the stated time.
  claim if succeeds {
    every offer in result {
      can_come(map, fleet, incident, offer.vehicle, offer.route)
        and offer.route.time_on(map) == offer.time
    }
  }

  // Take any suitable vehicle, and any route that it could drive by the deadline. Either it's
  // offered with a time that's no longer, or there are `count` offers and each arrives sooner or
  // ties with a lower number.
  claim if succeeds {
    every number: Int {
      every route: Route {
        time = route.time_on(map)
        arrival = fleet.delay_of(number) + time
        if can_come(map, fleet, incident, number, route) and incident.is_in_time(arrival) {
          (any offer in result { offer.vehicle == number and offer.time <= time })
            or (result.size == count and every offer in result { offer.beats(arrival, number) })
        }
      }
    }
  }

  if incident.junction >= map.junction_count { fail :no_such_junction(incident.junction) }
  if fleet.junction_count != map.junction_count { fail :fleet_is_for_another_map }

  @spread = no_spread

  // Looking for more vehicles than there are would search the whole map.
  wanted = fleet.count_suitable(incident.needs, count)
  if wanted == 0 { return [] }

  by_waves = @waves.search(map, fleet, incident, wanted)
  has_given_up = by_waves is none
  var candidates = by_waves else @dijkstra.search(map, fleet, incident, wanted)
  drop_late(edit candidates, incident)
  @spread = if has_given_up { @dijkstra.spread() } else { @waves.spread() }

  offers = @offers_for(candidates, map, incident.junction, has_given_up)
  @waves.finish()

  // If the fleet's size cut the search short, every suitable vehicle has been found.
  proof if candidates.size == wanted < count {
    vehicles.are_all_suitable(fleet, incident.needs, candidates.map(candidate => candidate.vehicle))
  }

  // A route takes no longer than its offer says, and no route is quicker, so the two are equal.
  prove every offer in offers {
    can_come(map, fleet, incident, offer.vehicle, offer.route)
      and accounts_for(candidates, wanted, offer.route.time_on(map) + offer.delay, offer.vehicle)
  }

  offers
}

fn Workspace.offers_for(
  edit self,
  candidates: [Candidate],
  map: RoadMap,
  goal: Junction,
  has_given_up: Bool,
) -> List<Offer> {
  proved require @waves.has_tree() and (not has_given_up or @dijkstra.has_tree())
  proved require every candidate in candidates {
    tree = if has_given_up { @dijkstra.tree } else { @waves.tree }
    tree.reaches(candidate.junction, candidate.time)
      and is_traceable(map, tree, candidate.junction, goal)
      and is_traceable(map, @waves.tree, candidate.junction, goal)
  }

  claim result.size == candidates.size
  claim every at, candidate in candidates { result[at].is_for(candidate, map, goal) }

  var offers = List<Offer>()
  offers.reserve(candidates.size)
  for at, candidate in candidates {
    invariant offers.size == at and every k in 0..at { offers[k].is_for(candidates[k], map, goal) }

    // The two searches may break a tie differently. A route that the waves had settled before they
    // gave up is kept, so that asking for more vehicles doesn't change it.
    route = if not has_given_up or @waves.has_settled(candidate) {
      @tracer.route(map, candidate.junction, goal, @waves)
    } else {
      @tracer.route(map, candidate.junction, goal, @dijkstra)
    }

    offers.push(Offer {
      vehicle: candidate.vehicle,
      time: candidate.time,
      route,
      delay: candidate.delay,
    })
  }

  offers
}

spec fn Offer.is_for(self, candidate: Candidate, map: RoadMap, goal: Junction) -> Bool {
  @vehicle == candidate.vehicle
    and @time == candidate.time
    and @delay == candidate.delay
    and @route.leads(map, candidate.junction, goal)
    and @route.time_on(map) <= @time
}

// Describes the latest search, which helps in choosing a hash limit.
pub fn Workspace.last_spread(self) -> Spread { @spread }
