// A slow, plain version of the package, written from SPEC.md. It shares only the data records.
import routescratch { Incident, Offer, Road, Vehicle }

pub data World {
  junction_count: Size,
  roads: List<Road>,
  closed: Set<Int>,
  vehicles: List<Vehicle>,
}

fn World.can_drive(self, number: Int, from: u32, to: u32) -> Bool {
  road = @roads[number]
  is_forward = road.from == from and road.to == to
  is_backward = road.from == to and road.to == from
  not @closed.has(number) and (is_forward or (is_backward and not road.is_one_way))
}

// The shortest time from each junction to the goal, by trying every road until nothing improves.
fn World.times_to(self, goal: u32) -> List<Int?> {
  var times = List<Int?>.filled(@junction_count, none), has_improved = true
  times[goal] = 0
  while has_improved {
    has_improved = false
    for number, road in @roads {
      for (from, to) in [(road.from, road.to), (road.to, road.from)] {
        rest = times[to] else continue
        if not @can_drive(number, from, to) { continue }
        if times[from] is some(known) and known <= rest + road.time { continue }
        times[from] = rest + road.time
        has_improved = true
      }
    }
  }

  times
}

// Every vehicle that could be offered, as (arrival, number, travel time), with the best first.
fn World.ranking(self, incident: Incident) -> List<(Int, Int, Int)> {
  times = @times_to(incident.junction)
  @vehicles
    .filter(vehicle => not vehicle.is_busy and (incident.needs & ~vehicle.equipment) == 0)
    .filter_map(vehicle => {
      time = try times[vehicle.junction]
      (vehicle.delay + time, vehicle.number, time)
    })
    .filter(((arrival, _, _)) => arrival <= (incident.deadline?.time else arrival))
    .sorted()
}

// How many junctions a search needs, by the rules in NOTES.md. A large one counts several times.
pub fn World.count_needed(self, incident: Incident, count: Size) -> Int {
  times = @times_to(incident.junction)
  farthest = @vehicles
      .filter(vehicle => not vehicle.is_busy and (incident.needs & ~vehicle.equipment) == 0)
      .map(vehicle => times[vehicle.junction] else Int.max_value())
      .max()
    else return 0

  var limit = min(farthest, incident.deadline?.time else farthest)
  if @ranking(incident).get(count - 1) is some((arrival, _, _)) { limit = min(limit, arrival) }

  var road_ends = List.filled(@junction_count, 0), needed = 0
  for road in @roads {
    road_ends[road.from] += 1
    road_ends[road.to] += 1
  }

  for junction, ends in road_ends {
    if times[junction] is some(time) and time <= limit {
      needed += 1 + max(ends - 4, 0).ceil_div(2)
    }
  }

  needed
}

// Several routes may be equally quick, so this drives the one that was offered.
fn World.expect_drivable(self, offer: Offer, goal: u32) {
  junctions = offer.route.junctions
  expect @vehicles.any(
    vehicle => vehicle.number == offer.vehicle and vehicle.junction == junctions[0]
  )
  expect junctions.last() == goal and junctions.size == offer.route.roads.size + 1
  expect Set.of(junctions).size == junctions.size
  for at, road in offer.route.roads { expect @can_drive(road, junctions[at], junctions[at + 1]) }
  expect offer.route.roads.sum(road => Int(@roads[road].time)) == offer.time
}

pub fn World.expect_nearest(self, offers: [Offer], incident: Incident, count: Size) {
  expect offers.map(offer => (offer.arrival(), offer.vehicle, offer.time))
    == @ranking(incident).first_items(count)
  for offer in offers { @expect_drivable(offer, incident.junction) }
}
