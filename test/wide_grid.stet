// Checks that neither a cut-off vehicle nor a long delay makes a search cover a large map.
import routescratch { Deadline, Fleet, Incident, RoadMap, Vehicle, Workspace }
import ../bench/shapes { grid }
import ../support/algorithms { Algorithm, check_algorithm, roads_to_force }
import ../support/problems { Mismatch, TooSlow }

const side = 2000
const middle = side * side / 2 + side / 2

// This junction has no roads.
const island = side * side

// Asks for three, with just this vehicle in the fleet. `expected` has travel times and arrivals.
fn check_search(
  algorithm: Algorithm,
  map: RoadMap,
  vehicle: Vehicle,
  deadline: Deadline?,
  expected: [(Int, Int)],
  spread_limit: Size,
) {
  var fleet = Fleet.new(map), workspace = Workspace.new()
  fleet.put(vehicle)
  incident = Incident { junction: middle, deadline }
  check_algorithm(algorithm, map, fleet, incident, 3)
  offers = workspace.nearest(map, fleet, incident, 3)
  times = offers.map(offer => (offer.time, offer.arrival()))
  if times != expected {
    fail Mismatch { problem: "a search for {vehicle} gave {times}" }
  }

  reached = workspace.last_spread().junctions_reached
  if reached >= spread_limit {
    fail TooSlow { problem: "a search for {vehicle} reached {reached} junctions" }
  }
}

fn main() {
  for algorithm in Algorithm.all {
    map = RoadMap.new(island + 1, grid(side, () => 10) + roads_to_force(algorithm, middle))
    cut_off = Vehicle { number: 1, junction: island }
    check_search(algorithm, map, cut_off, Deadline.new(200), [], 20_000)

    on_call = Vehicle { number: 1, junction: middle + 1, delay: 1_000_000 }
    check_search(algorithm, map, on_call, none, [(10, 1_000_010)], 5000)
  }
}
