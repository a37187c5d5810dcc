// Small cases worked out by hand, which use only what a caller can see.
import routescratch {
  Fleet, Incident, Offer, RoadMap, Route, SearchError, Spread, Storage, Vehicle, Workspace,
}
import ../support/maps { line, one_way, road }

const stretcher = 1
const incubator = 2

// Each pair is a vehicle's number and its junction.
fn fleet_of(map: RoadMap, places: [(Int, u32)]) -> Fleet {
  var fleet = Fleet.new(map)
  for (number, junction) in places { fleet.put(Vehicle { number, junction }) }
  fleet
}

// Searches from junction 0 with the array throughout, with a move partway, and with hashing
// throughout, and expects all three to agree.
fn nearest(map: RoadMap, fleet: Fleet, count: Size, needs: u64 = 0) -> List<Offer> {
  answers = [0, 3, 64].map(hash_limit => {
    var workspace = Workspace.new(hash_limit)
    workspace.nearest(map, fleet, Incident { junction: 0, needs }, count)
  })

  expect answers[0] == answers[1] and answers[1] == answers[2]
  answers[0]
}

fn times(offers: [Offer]) -> List<(Int, Int)> { offers.map(offer => (offer.vehicle, offer.time)) }

fn arrivals(offers: [Offer]) -> List<(Int, Int)> {
  offers.map(offer => (offer.vehicle, offer.arrival()))
}

test "a longer way round wins if it's quicker, until it's closed" {
  var map = RoadMap.new(4, [road(0, 3, 10), road(0, 1, 2), road(1, 2, 2), road(2, 3, 2)])
  fleet = fleet_of(map, [(7, 3)])
  way_round = Offer {
    vehicle: 7,
    time: 6,
    route: Route { junctions: [3, 2, 1, 0], roads: [3, 2, 1] },
  }

  expect nearest(map, fleet, 1) == [way_round]

  map.close(2)
  expect nearest(map, fleet, 1)
    == [Offer { vehicle: 7, time: 10, route: Route { junctions: [3, 0], roads: [0] } }]
  map.close(0)
  expect nearest(map, fleet, 1).is_empty()
  map.reopen(2)
  expect nearest(map, fleet, 1) == [way_round]
}

test "a one-way street counts only if it leads toward the incident" {
  map = RoadMap.new(3, [one_way(0, 1, 1), one_way(2, 0, 9)])
  expect times(nearest(map, fleet_of(map, [(1, 1), (2, 2)]), 2)) == [(2, 9)]
}

test "a route names the quickest open road of several between two junctions" {
  var map = RoadMap.new(2, [road(0, 1, 5), road(1, 0, 3), road(0, 1, 4), road(1, 1, 0)])
  map.close(1)
  expect nearest(map, fleet_of(map, [(1, 1)]), 1)[0].route.roads == [2]
}

test "a vehicle at the incident takes no time and no roads" {
  map = line(1, 0)
  expect nearest(map, fleet_of(map, [(1, 0)]), 1)
    == [Offer { vehicle: 1, time: 0, route: Route { junctions: [0], roads: [] } }]
}

test "nearer vehicles are passed over if they're busy or lack equipment" {
  map = line(4, 10)
  var fleet = Fleet.new(map)
  both: u64 = stretcher | incubator
  fleet.put(Vehicle { number: 1, junction: 1, equipment: both, is_busy: true })
  fleet.put(Vehicle { number: 2, junction: 2, equipment: stretcher })
  fleet.put(Vehicle { number: 3, junction: 3, equipment: both })
  expect times(nearest(map, fleet, 3, both)) == [(3, 30)]
  expect times(nearest(map, fleet, 3, stretcher)) == [(2, 20), (3, 30)]

  fleet.set_busy(1, false)
  expect times(nearest(map, fleet, 1, both)) == [(1, 10)]
}

test "a tie goes to the lower number, wherever the search meets it" {
  // Junction 3 is only found after junction 2, by a road that takes no time.
  map = RoadMap.new(4, [road(0, 1, 5), road(0, 2, 5), road(2, 3, 0)])
  fleet = fleet_of(map, [(9, 1), (8, 2), (4, each(u32(1), 2, 3))])
  expect times(nearest(map, fleet, 1)) == [(4, 5)]
  expect times(nearest(map, fleet, 2)) == [(4, 5), (8, 5)]
}

test "a route can take longer than a u32 holds" {
  map = line(4, 0xffff_ffff)
  expect times(nearest(map, fleet_of(map, [(1, 3)]), 1)) == [(1, 12_884_901_885)]
}

test "a search stops once it has every suitable vehicle, however many were asked for" {
  map = line(1000, 1)
  fleet = fleet_of(map, [(1, 2)])
  var workspace = Workspace.new()
  expect times(workspace.nearest(map, fleet, Incident { junction: 0 }, 1 << 56)) == [(1, 2)]
  expect workspace.last_spread() == Spread { junctions_reached: 4, storage: :hashed }

  expect workspace.nearest(map, fleet, Incident { junction: 0, needs: incubator }).is_empty()
  expect workspace.last_spread().junctions_reached == 0
  expect workspace.nearest(map, fleet, Incident { junction: 0 }, 0).is_empty()
}

test "a wide search moves to the array, and the next starts in the hash table again" {
  map = line(100, 1)
  fleet = fleet_of(map, [(1, 99)])
  var workspace = Workspace.new(16)
  expect times(workspace.nearest(map, fleet, Incident { junction: 0 })) == [(1, 99)]
  expect workspace.last_spread() == Spread { junctions_reached: 100, storage: :direct }
  expect times(workspace.nearest(map, fleet, Incident { junction: 97 })) == [(1, 2)]
  expect workspace.last_spread().storage is :hashed
}

test "an incident that's off the map, or a fleet from another map, is refused" {
  map = line(3, 1)
  var workspace = Workspace.new()
  expect workspace.nearest(map, Fleet.new(map), Incident { junction: 3 }) fails :no_such_junction(3)
  expect workspace.nearest(map, Fleet.new(line(4, 1)), Incident {
    junction: 0,
  }) fails :fleet_is_for_another_map

  expect "{SearchError.no_such_junction(3)}"
    == "the incident is at junction 3, which isn't on the map"
  expect "{SearchError.fleet_is_for_another_map}"
    == "the fleet was made for a map with another number of junctions"
}

test "ties go to the lower number across the whole range of numbers" {
  (smallest, largest) = (Int.min_value(), Int.max_value())
  map = line(4, 10)
  var fleet = Fleet.new(map), workspace = Workspace.new()
  fleet.put(Vehicle { number: largest, junction: 0, delay: 20 })
  fleet.put(Vehicle { number: 0, junction: 1, delay: 10 })
  fleet.put(Vehicle { number: smallest, junction: 2 })
  for count in [3, 1, 2] {
    offers = workspace.nearest(map, fleet, Incident { junction: 0 }, count)
    expect times(offers) == [(smallest, 20), (0, 10), (largest, 0)].first_items(count)
    expect offers.all(offer => offer.arrival() == 20)
  }
}

test "a search that's refused leaves the last spread as it was" {
  map = line(4, 10)
  var workspace = Workspace.new()
  expect workspace.last_spread() == Spread { junctions_reached: 0, storage: :hashed }

  whole_line = Spread { junctions_reached: 4, storage: :hashed }
  _ = workspace.nearest(map, fleet_of(map, [(1, 3)]), Incident { junction: 0 })
  expect workspace.last_spread() == whole_line

  other = Fleet.new(line(5, 10))
  expect workspace.nearest(map, other, Incident { junction: 4 }) fails :no_such_junction(4)
  expect workspace.last_spread() == whole_line
  expect workspace.nearest(map, other, Incident { junction: 0 }) fails :fleet_is_for_another_map
  expect workspace.last_spread() == whole_line
}

test "a vehicle that's removed isn't offered, and comes back without its delay" {
  map = line(4, 10)
  incident = Incident { junction: 0 }
  var fleet = Fleet.new(map), workspace = Workspace.new()
  fleet.put(Vehicle { number: 1, junction: 1, delay: 5 })
  fleet.put(Vehicle { number: 2, junction: 1, delay: 7 })
  fleet.put(Vehicle { number: 3, junction: 2 })

  fleet.remove(1)
  expect arrivals(workspace.nearest(map, fleet, incident, 3)) == [(2, 17), (3, 20)]

  fleet.remove(2)
  fleet.put(Vehicle { number: 1, junction: 3 })
  expect arrivals(workspace.nearest(map, fleet, incident, 3)) == [(3, 20), (1, 30)]
}

test "a copy of a map changes apart from the original, with the same fleet and workspace" {
  map = line(4, 10)
  fleet = fleet_of(map, [(1, 3)])
  incident = Incident { junction: 0 }
  var changed = copy map, workspace = Workspace.new()

  changed.set_time(1, 4_294_967_295)
  expect times(workspace.nearest(changed, fleet, incident)) == [(1, 4_294_967_315)]
  expect times(workspace.nearest(map, fleet, incident)) == [(1, 30)]

  changed.close(1)
  expect workspace.nearest(changed, fleet, incident).is_empty()
  offers = workspace.nearest(map, fleet, incident)
  expect times(offers) == [(1, 30)] and offers[0].route.junctions == [3, 2, 1, 0]
}

test "a street of two one-way roads is closed and slowed in each direction apart" {
  var map = RoadMap.new(2, [one_way(0, 1, 10), one_way(1, 0, 10)]), workspace = Workspace.new()
  fleet = fleet_of(map, [(1, 0), (2, 1)])
  map.close(0)
  map.set_time(1, 25)

  slowed = workspace.nearest(map, fleet, Incident { junction: 0 }, 2)
  expect times(slowed) == [(1, 0), (2, 25)] and slowed[1].route.roads == [1]
  expect times(workspace.nearest(map, fleet, Incident { junction: 1 }, 2)) == [(2, 0)]

  map.reopen(0)
  reopened = workspace.nearest(map, fleet, Incident { junction: 1 }, 2)
  expect times(reopened) == [(2, 0), (1, 10)] and reopened[1].route.roads == [0]
}

test "with the largest hash limit, only a search past the ceiling moves to the array" {
  set_time_limit(120s)
  map = line(1_100_000, 10)
  var workspace = Workspace.new(536_870_912)
  cases: [(u32, Int, Storage); 3] = [
    (1_000_000, 10_000_000, :hashed),
    (1_099_999, 10_999_990, :direct),
    (5, 50, :hashed),
  ]
  for (junction, time, storage) in cases {
    fleet = fleet_of(map, [(1, junction)])
    expect times(workspace.nearest(map, fleet, Incident { junction: 0 })) == [(1, time)]
    expect workspace.last_spread().storage == storage
  }
}
