// Times a dispatch simulator's run, on a region of four million junctions with 20,000 vehicles.
//
// Each of 100,000 incidents asks for one to five vehicles. The first is sent, and the one that has
// been busy for longest is freed. Between incidents three vehicles move, and now and then a road
// closes or reopens. About one road in 100 is closed at any time.
//
// The answers go to standard output as checksums, so that two builds can be compared, and the times
// go to standard error.
import random { Rng }
import routescratch { Fleet, Offer, RoadMap, Workspace }
import ./region { Region }

const vehicle_count = 20_000
const incident_count = 100_000

// Routes are kept apart, since two right answers may differ in their choice of equally quick ones.
type Checksums { offers: u64 = 0, routes: u64 = 0 }

fn Checksums.add(edit self, offer: Offer) {
  @offers = (@offers *% 31 +% u64(offer.vehicle)) *% 31 +% u64(offer.time)
  @routes = @routes *% 31 +% u64(offer.route.roads.sum() + offer.route.junctions.sum(at => Int(at)))
}

type Simulation {
  region: Region,
  map: RoadMap,
  fleet: Fleet,
  // Both of these have the oldest first.
  busy: Deque<Int> = Deque(),
  closed: Deque<Int> = Deque(),
}

fn Simulation.new(edit rng: Rng) -> Simulation {
  region = Region.new(edit rng, 2000)
  roads = region.roads(edit rng)
  start = Clock.monotonic()
  map = RoadMap.new(region.junction_count(), roads)
  Log.line("building the map: {(Clock.monotonic() - start).ms()} ms")

  var simulation = Simulation { region, fleet: Fleet.new(map), map }
  for _ in 0..roads.size / 100 { simulation.close_a_road(edit rng) }
  for vehicle in simulation.region.vehicles(edit rng, vehicle_count) {
    simulation.fleet.put(vehicle)
    if vehicle.is_busy { simulation.busy.push_back(vehicle.number) }
  }

  simulation
}

fn Simulation.close_a_road(edit self, edit rng: Rng) {
  road = rng.below(@map.road_count())
  @map.close(road)
  @closed.push_back(road)
}

// Sends a vehicle, and frees the one that has been busy for longest, somewhere else.
fn Simulation.dispatch(edit self, edit rng: Rng, chosen: Int) {
  @fleet.set_busy(chosen, true)
  @busy.push_back(chosen)
  freed = @busy.pop_front() else panic("one was just added")
  @fleet.move_to(freed, @region.random_junction(edit rng))
  @fleet.set_busy(freed, false)
}

fn Simulation.pass_time(edit self, edit rng: Rng) {
  for _ in 0..3 {
    // Some join another vehicle, so that junctions go on being shared.
    other = @fleet.get(rng.below(vehicle_count)) else panic("no vehicle is removed")
    junction = if rng.chance(0.3) { other.junction } else { @region.random_junction(edit rng) }
    @fleet.move_to(rng.below(vehicle_count), junction)
  }

  if rng.chance(0.02) { @close_a_road(edit rng) }
  if rng.chance(0.02) and @closed.pop_front() is some(road) { @map.reopen(road) }
}

fn main() {
  var rng = random.new(1), workspace = Workspace.new(), checksums = Checksums {}
  var simulation = Simulation.new(edit rng), spreads = List<Int>()
  incidents = simulation.region.incidents(edit rng, incident_count)

  start = Clock.monotonic()
  for incident in incidents {
    offers = workspace.nearest(simulation.map, simulation.fleet, incident, 1 + rng.below(5))
    spreads.push(workspace.last_spread().junctions_reached)
    for offer in offers { checksums.add(offer) }
    if offers.first() is some(chosen) { simulation.dispatch(edit rng, chosen.vehicle) }
    simulation.pass_time(edit rng)
  }

  Log.line("{incident_count} incidents: {(Clock.monotonic() - start).ms()} ms")
  spreads.sort()
  percentiles = [100, 500, 900, 990, 999].map(share => spreads[share * spreads.size / 1000])
  Log.line("junctions reached: {spreads.sum()} in all, {percentiles} at 10, 50, 90, 99 and 99.9%")
  Console.print("offers {checksums.offers.hex(16)}, routes {checksums.routes.hex(16)}")
}
