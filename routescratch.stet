// Finds the nearest available ambulances on a large road map, with their routes.
//
// A Workspace searches backward from the incident, and is meant to be reused. A short search costs
// only as much as the junctions that it visits, however large the map is.

pub module

import ./fleet as vehicles
import ./frontier { Entry, Frontier }
import ./roads
import ./scratch { ScratchTable, unreached }

pub type Junction = roads.Junction
pub type Road = roads.Road
pub type RoadMap = roads.RoadMap
pub type MapError = roads.MapError

pub type Equipment = vehicles.Equipment
pub type Vehicle = vehicles.Vehicle
pub type Fleet = vehicles.Fleet
pub type FleetError = vehicles.FleetError

pub type HashLimit = scratch.HashLimit
pub type Storage = scratch.Storage

pub const default_hash_limit = 4096

pub data Incident { junction: Junction, needs: Equipment = 0 }

// `junctions` runs from the vehicle to the incident, with both ends, and `roads` has the number of
// the road between each and the next.
pub data Route { junctions: List<Junction>, roads: List<Int> }

pub data Offer { vehicle: Int, time: Int, route: Route }

// How far a search spread, and which storage it ended in.
pub data Spread { junctions_reached: Size, storage: Storage }

pub type SearchError = no_such_junction(Junction) | fleet_is_for_another_map

SearchError is Shown {
  fn text(self) -> Text {
    match self {
      :no_such_junction(junction) =>
        "the incident is at junction {junction}, which isn't on the map"
      :fleet_is_for_another_map => "the fleet was made for a map with another number of junctions"
    }
  }
}

// The memory that searches reuse. It isn't tied to a map or a fleet.
pub type Workspace { scratch: ScratchTable, frontier: Frontier }

// A suitable vehicle whose shortest time is known.
data Candidate { vehicle: Int, time: Int, junction: Junction }

// A search moves to the array when it may be about to reach more than `hash_limit` junctions. The
// limit affects speed and memory, and never the answer.
pub fn Workspace.new(hash_limit: HashLimit = default_hash_limit) -> Workspace {
  Workspace { scratch: ScratchTable.new(hash_limit), frontier: Frontier.new() }
}

// Returns the `count` nearest vehicles that can answer the incident, in order of time and then of
// number. It returns fewer if no more can get there.
pub fn Workspace.nearest(
  edit self,
  map: RoadMap,
  fleet: Fleet,
  incident: Incident,
  count: Size = 1,
) -> List<Offer> fails SearchError {
  claim fails
    == (incident.junction >= map.junction_count or fleet.junction_count != map.junction_count)
  claim if succeeds { result.size <= count }
  claim if succeeds {
    every offer in result { fleet.may_offer(offer.vehicle, incident.needs) }
  }

  claim if succeeds { result.is_sorted_by(offer => (offer.time, offer.vehicle)) }

  if incident.junction >= map.junction_count { fail :no_such_junction(incident.junction) }
  if fleet.junction_count != map.junction_count { fail :fleet_is_for_another_map }

  @scratch.reset()
  @frontier.clear()

  // Looking for more vehicles than there are would search the whole map.
  wanted = fleet.count_suitable(incident.needs, count)
  if wanted == 0 { return [] }

  var candidates = @search(map, fleet, incident, wanted)
  candidates.sort_by(candidate => (candidate.time, candidate.vehicle))
  candidates.first_items(wanted).map(candidate => Offer {
    vehicle: candidate.vehicle,
    time: candidate.time,
    route: @route(map, candidate.junction, incident.junction),
  })
}

// Describes the latest search, which helps in choosing a hash limit.
pub fn Workspace.last_spread(self) -> Spread {
  Spread { junctions_reached: @scratch.size, storage: @scratch.storage }
}

// Runs Dijkstra's algorithm against the direction of travel. It returns the `wanted` nearest
// vehicles, and all that tie with the last of them, since any of those may have a lower number.
fn Workspace.search(
  edit self,
  map: RoadMap,
  fleet: Fleet,
  incident: Incident,
  wanted: Size,
) -> List<Candidate> {
  claim every candidate in result { fleet.may_offer(candidate.vehicle, incident.needs) }

  @make_room(map, 1)
  slot = @scratch.find_or_add(incident.junction)
  @scratch.label(slot).time = 0
  @frontier.push(edit @scratch, Entry { time: 0, junction: incident.junction, slot })

  var candidates = List<Candidate>(), latest_useful = unreached
  while @frontier.pop(edit @scratch) is some(entry) and entry.time <= latest_useful {
    if fleet.has_available_at(entry.junction) {
      for vehicle in fleet.suitable_at(entry.junction, incident.needs) {
        candidates.push(Candidate { vehicle, time: entry.time, junction: entry.junction })
      }

      if candidates.size >= wanted { latest_useful = entry.time }
    }

    @expand(map, entry)
  }

  candidates
}

// Tries a route through a settled junction from each junction that leads into it.
fn Workspace.expand(edit self, map: RoadMap, settled: Entry) {
  first = map.first_arcs[settled.junction]
  arcs = map.arcs[first..map.first_arcs[settled.junction + 1]]
  @make_room(map, arcs.size)

  for offset, arc in arcs {
    junction = arc.open_start() else continue
    time = settled.time + arc.time
    index = @scratch.find_or_add(junction)
    edit label = @scratch.label(index)

    // No time is negative, so this skips every junction that has already left the queue.
    if time >= label.time { continue }

    is_queued = label.time != unreached
    label.time = time
    label.arc = first + u32(offset)
    entry = Entry { time, junction, slot: index }
    if is_queued {
      @frontier.lower(edit @scratch, entry)
    } else {
      // By the time that this junction leaves the queue, its arcs will be in the cache.
      map.arcs.prefetch(map.first_arcs[junction])
      @frontier.push(edit @scratch, entry)
    }
  }
}

fn Workspace.make_room(edit self, map: RoadMap, more: Size) {
  if @scratch.has_room(more) { return }
  @scratch.move_to_direct(map.junction_count)
  @frontier.follow_move()
}

// Follows the arcs that the search recorded, from a settled junction to the incident.
fn Workspace.route(self, map: RoadMap, start: Junction, incident: Junction) -> Route {
  var route = Route { junctions: [start], roads: [] }, junction = start
  while junction != incident {
    index = @scratch.find(junction) else panic("a route passes only through settled junctions")
    leg = map.legs[@scratch.label(index).arc]
    route.roads.push(leg.road)
    route.junctions.push(leg.to)
    junction = leg.to
  }

  route
}
