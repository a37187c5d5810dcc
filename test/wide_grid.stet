// Checks that neither a cut-off vehicle nor a long delay makes a search cover a large map.
import routescratch { Deadline, Fleet, Incident, Road, RoadMap, Vehicle, Workspace }

const side = 2000
const middle = side * side / 2 + side / 2

// This junction has no roads.
const island = side * side

// No route takes this road, but its time doesn't fit a label, so a search from there is Dijkstra's.
const slowest_loop = Road { from: middle, to: middle, time: 0xffff_ffff }

data Mismatch { problem: Text }

fn grid() -> List<Road> {
  var roads = List<Road>()
  for from in u32(0)..side * side {
    if from % side + 1 < side { roads.push(Road { from, to: from + 1, time: 10 }) }
    if from / side + 1 < side { roads.push(Road { from, to: from + side, time: 10 }) }
  }

  roads
}

// Asks for three, with just this vehicle in the fleet. `expected` has travel times and arrivals.
fn check_search(
  map: RoadMap,
  vehicle: Vehicle,
  deadline: Deadline?,
  expected: [(Int, Int)],
  spread_limit: Size,
) {
  var fleet = Fleet.new(map), workspace = Workspace.new()
  fleet.put(vehicle)
  offers = workspace.nearest(map, fleet, Incident { junction: middle, deadline }, 3)
  times = offers.map(offer => (offer.time, offer.arrival()))
  reached = workspace.last_spread().junctions_reached
  if times != expected or reached >= spread_limit {
    fail Mismatch {
      problem: "a search for {vehicle} gave {times}, and reached {reached} junctions",
    }
  }
}

fn main() {
  for roads in [grid(), grid() + [slowest_loop]] {
    map = RoadMap.new(island + 1, roads)
    check_search(map, Vehicle { number: 1, junction: island }, Deadline.new(200), [], 20_000)

    on_call = Vehicle { number: 1, junction: middle + 1, delay: 1_000_000 }
    check_search(map, on_call, none, [(10, 1_000_010)], 5000)
  }
}
