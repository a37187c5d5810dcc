// Compares searches with tests/model.tests. These tests are here because they reach inside a
// Workspace, to make its generation number wrap after only a few searches.
import random { Rng }
import sim
import ./support/algorithms { Algorithm, algorithm_for, roads_to_force }
import ./support/maps { slowest_loop }
import ./tables { TableLimit }
import ./tests/model { World }

// The same world, as the model and as the package see it.
data Trial { world: World, map: RoadMap, fleet: Fleet }

fn Trial.new(junction_count: Size, streets: [Road]) -> Trial {
  map = RoadMap.new(junction_count, streets)
  world = World { junction_count, roads: streets, closed: Set(), vehicles: [] }
  Trial { world, fleet: Fleet.new(map), map }
}

fn Trial.put(edit self, vehicle: Vehicle) {
  @fleet.put(vehicle)
  @world.vehicles.retain(other => other.number != vehicle.number)
  @world.vehicles.push(vehicle)
}

fn Trial.toggle_closure(edit self, road: Int) {
  if @world.closed.swap_remove(road) { return @map.reopen(road) }
  @world.closed.add(road)
  @map.close(road)
}

fn Trial.set_time(edit self, road: Int, time: u32) {
  @world.roads[road].time = time
  @map.set_time(road, time)
  for number, street in @world.roads {
    expect @map.time_of(number) == street.time
    expect @map.is_closed(number) == @world.closed.has(number)
  }
}

// A workspace that has been used must give just what a new one does, down to the choice of route.
fn Trial.check_search(self, edit workspace: Workspace, incident: Incident, count: Size) {
  offers = workspace.nearest(@map, @fleet, incident, count)
  @world.expect_nearest(offers, incident, count)

  var unused = Workspace.new(64)
  expect unused.nearest(@map, @fleet, incident, count) == offers

  // Other tests rely on `algorithm_for` to say what a workspace did.
  algorithm = algorithm_for(@map, @fleet, incident, count)
  expect (algorithm == :dijkstra) == (unused.dijkstra.spread().junctions_reached > 0)
  if @has_open_slowest_loop(incident.junction) { expect algorithm != :waves }
}

fn Trial.has_open_slowest_loop(self, junction: Junction) -> Bool {
  @world.roads.find(slowest_loop(junction)) is some(road) and not @world.closed.has(road)
}

// Tries deadlines on each side of every arrival.
fn Trial.check_deadlines(self, edit workspace: Workspace, incident: Incident, count: Size) {
  offers = workspace.nearest(@map, @fleet, incident, count)
  for time in offers.flat_map(offer => [max(offer.arrival() - 1, 0), offer.arrival()]) {
    urgent = Incident { ..incident, deadline: Deadline.new(time) }
    in_time = workspace.nearest(@map, @fleet, urgent, count)
    @world.expect_nearest(in_time, urgent, count)
    expect in_time == offers.filter(offer => offer.arrival() <= time)
  }
}

fn wrapping_workspace(hash_limit: TableLimit, last_generation: u32) -> Workspace {
  Workspace {
    waves: WaveSearch.new(hash_limit, last_generation),
    dijkstra: Dijkstra.new(hash_limit, last_generation),
  }
}

// Short times make many ties, and the longest make totals that overflow a u32.
fn random_time_limit(edit rng: Rng) -> Int { [2, 4, 100, 1 << 32][rng.below(4)] }

fn random_trial(edit rng: Rng) -> Trial {
  junction_count = 1 + rng.below(40)
  time_limit = random_time_limit(edit rng)
  var streets = List.filled_by(rng.below(3 * junction_count), _ => Road {
    from: u32(rng.below(junction_count)),
    to: u32(rng.below(junction_count)),
    time: u32(rng.below(time_limit)),
    is_one_way: rng.chance(0.4),
  })

  // With a loop at every junction, a search is Dijkstra's unless its loop is later closed or sped
  // up. With one, some searches come to it.
  loop_count = [0, 0, 1, junction_count][rng.below(4)]
  streets.append(List.filled_by(loop_count, slowest_loop))
  var trial = Trial.new(junction_count, streets)
  for _ in 0..8 { trial.put(random_vehicle(edit rng, junction_count)) }
  trial
}

// Half of them have no delay.
fn random_vehicle(edit rng: Rng, junction_count: Size) -> Vehicle {
  delay_limit = if rng.chance(0.5) { 1 } else { random_time_limit(edit rng) }
  Vehicle {
    number: rng.below(12) - 2,
    junction: u32(rng.below(junction_count)),
    equipment: u64(rng.below(4)),
    is_busy: rng.chance(0.2),
    delay: u32(rng.below(delay_limit)),
  }
}

test "one workspace agrees with the model as maps, closures and vehicles change" (seed: Int) {
  var rng = random.new(seed)
  var workspace = wrapping_workspace(rng.below(32), u32(1 + rng.below(5)))
  for _ in 0..3 {
    var trial = random_trial(edit rng)
    junction_count = trial.map.junction_count
    for _ in 0..10 {
      trial.put(random_vehicle(edit rng, junction_count))
      if trial.map.road_count() > 0 { trial.toggle_closure(rng.below(trial.map.road_count())) }
      incident = Incident { junction: u32(rng.below(junction_count)), needs: u64(rng.below(4)) }
      trial.check_search(edit workspace, incident, rng.below(7))
      trial.check_deadlines(edit workspace, incident, rng.below(7))
    }
  }
}

test "one workspace agrees with the model as times rise and fall" (seed: Int) {
  var rng = random.new(seed), trial = random_trial(edit rng)
  var workspace = wrapping_workspace(rng.below(32), u32(1 + rng.below(5)))
  road_count = trial.map.road_count()
  for _ in 0..min(3 * road_count, 30) {
    trial.toggle_closure(rng.below(road_count))
    trial.set_time(rng.below(road_count), u32(rng.below(1 << rng.below(33))))
    incident = Incident { junction: u32(rng.below(trial.map.junction_count)) }
    trial.check_search(edit workspace, incident, rng.below(7))
    trial.check_deadlines(edit workspace, incident, rng.below(7))
  }
}

test "a route passes a junction once, even if it has many roads that take no time" (seed: Int) {
  var rng = random.new(seed), workspace = wrapping_workspace(rng.below(32), 2)
  streets =
    List.filled_by(30, _ => Road { from: u32(rng.below(4)), to: u32(rng.below(4)), time: 0 })
  var trial = Trial.new(4, streets)
  for junction in u32(0)..4 { trial.put(Vehicle { number: junction, junction }) }
  for junction in u32(0)..4 { trial.check_search(edit workspace, Incident { junction }, 4) }
}

test "it agrees with the model on every map of three junctions with times of 0 or 1" {
  var workspace = wrapping_workspace(each(0, 2, 3), 2)
  algorithm = each(Algorithm.all)
  pairs: [(u32, u32); 6] = [(0, 1), (0, 2), (1, 0), (1, 2), (2, 0), (2, 1)]

  // Each of the code's digits in base 3 is a one-way road's time, or 2 if there's no such road.
  for code in 0..3.pow(pairs.size) {
    var streets = List<Road>()
    for place, (from, to) in pairs {
      digit = code / 3.pow(place) % 3
      if digit < 2 {
        streets.push(Road { from, to, time: u32(digit), is_one_way: true })
      }
    }

    var trial = Trial.new(3, streets + roads_to_force(algorithm, 0))
    trial.put(Vehicle { number: 2, junction: 1 })
    trial.put(Vehicle { number: 1, junction: 2 })
    for count in 1..=2 {
      incident = Incident { junction: 0 }
      expect algorithm_for(trial.map, trial.fleet, incident, count) == algorithm
      trial.check_search(edit workspace, incident, count)
    }
  }
}

test "the largest hash limit gives a working workspace, in under 4 GB" {
  var trial = Trial.new(2, [Road { from: 0, to: 1, time: 10 }]), offers = List<Offer>()
  trial.put(Vehicle { number: 1, junction: 1 })
  reserved = sim.bytes_allocated(() => {
    var workspace = Workspace.new(536_870_912)
    offers = workspace.nearest(trial.map, trial.fleet, Incident { junction: 0 })
  })

  expect reserved < 4_000_000_000
  expect offers == [Offer { vehicle: 1, time: 10, route: Route { junctions: [1, 0], roads: [0] } }]
}

test "every hash limit gives a workspace of under 72 MB" (hash_limit: HashLimit) {
  expect sim.bytes_allocated(() => { _ = Workspace.new(hash_limit) }) < 72_000_000
}
