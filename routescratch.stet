// Finds the nearest available ambulances on a large road map, with their routes.
//
// A Workspace searches backward from the incident, and is meant to be reused. A short search costs
// only as much as the junctions that it visits, however large the map is.

pub module

import ./dijkstra { Dijkstra }
import ./fleet as vehicles
import ./ranking { Candidate }
import ./roads
import ./routes { RouteTracer }
import ./scratch
import ./searches
import ./waves { WaveSearch }

pub type Junction = roads.Junction
pub type Road = roads.Road
pub type RoadMap = roads.RoadMap
pub type MapError = roads.MapError

pub type Equipment = vehicles.Equipment
pub type Vehicle = vehicles.Vehicle
pub type Fleet = vehicles.Fleet
pub type FleetError = vehicles.FleetError

pub type HashLimit = scratch.HashLimit
pub type Storage = scratch.Storage

pub type Incident = searches.Incident
pub type Spread = searches.Spread
pub type Route = routes.Route

pub const default_hash_limit = 16_384

const no_spread = Spread { junctions_reached: 0, storage: :hashed }

pub data Offer { vehicle: Int, time: Int, route: Route }

pub type SearchError = no_such_junction(Junction) | fleet_is_for_another_map

SearchError is Shown {
  fn text(self) -> Text {
    match self {
      :no_such_junction(junction) =>
        "the incident is at junction {junction}, which isn't on the map"
      :fleet_is_for_another_map => "the fleet was made for a map with another number of junctions"
    }
  }
}

// The memory that searches reuse. It isn't tied to a map or a fleet.
pub type Workspace {
  waves: WaveSearch,
  // For the searches that `waves` gives up on.
  dijkstra: Dijkstra,
  tracer: RouteTracer = RouteTracer.new(),
  spread: Spread = no_spread,
}

// A search moves to the array when it may be about to reach more than `hash_limit` junctions. The
// limit affects speed and memory, and never the answer.
pub fn Workspace.new(hash_limit: HashLimit = default_hash_limit) -> Workspace {
  Workspace { waves: WaveSearch.new(hash_limit), dijkstra: Dijkstra.new(hash_limit) }
}

// Returns the `count` nearest vehicles that can answer the incident, in order of time and then of
// number. It returns fewer if no more can get there.
pub fn Workspace.nearest(
  edit self,
  map: RoadMap,
  fleet: Fleet,
  incident: Incident,
  count: Size = 1,
) -> List<Offer> fails SearchError {
  claim fails
    == (incident.junction >= map.junction_count or fleet.junction_count != map.junction_count)
  claim if succeeds { result.size <= count }
  claim if succeeds {
    every offer in result { fleet.may_offer(offer.vehicle, incident.needs) }
  }

  claim if succeeds { result.is_sorted_by(offer => (offer.time, offer.vehicle)) }

  if incident.junction >= map.junction_count { fail :no_such_junction(incident.junction) }
  if fleet.junction_count != map.junction_count { fail :fleet_is_for_another_map }

  @spread = no_spread

  // Looking for more vehicles than there are would search the whole map.
  wanted = fleet.count_suitable(incident.needs, count)
  if wanted == 0 { return [] }

  by_waves = @waves.search(map, fleet, incident, wanted)
  has_given_up = by_waves is none
  candidates = by_waves else @dijkstra.search(map, fleet, incident, wanted)
  @spread = if has_given_up { @dijkstra.spread() } else { @waves.spread() }

  offers = best_offers(candidates, wanted, candidate => {
    // The two searches may break a tie differently. A route that the waves had settled before they
    // gave up is kept, so that asking for more vehicles doesn't change it.
    is_by_waves = not has_given_up or candidate.time < @waves.earliest
    @tracer.route(map, candidate.junction, incident.junction, node => {
      if is_by_waves { @waves.lane_out_of(node) } else { @dijkstra.lane_out_of(node) }
    })
  })

  @waves.finish()
  offers
}

fn best_offers(
  take candidates: List<Candidate>,
  wanted: Size,
  route_of: fn(Candidate) -> Route,
) -> List<Offer> {
  claim result.size <= wanted
  claim result.is_sorted_by(offer => (offer.time, offer.vehicle))
  claim every offer in result {
    any candidate in old candidates { candidate.vehicle == offer.vehicle }
  }

  candidates.sort_by(candidate => (candidate.time, candidate.vehicle))
  best = candidates.first_items(wanted)

  // Without this step, the proof of the offers' order takes a long search.
  prove best.is_sorted_by(candidate => (candidate.time, candidate.vehicle))
  best.map(candidate => Offer {
    vehicle: candidate.vehicle,
    time: candidate.time,
    route: route_of(candidate),
  })
}

// Describes the latest search, which helps in choosing a hash limit.
pub fn Workspace.last_spread(self) -> Spread { @spread }
