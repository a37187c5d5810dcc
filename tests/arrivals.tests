// Cases with delays and deadlines, worked out by hand.
import routescratch {
  Deadline, DeadlineError, Fleet, Incident, Offer, Road, RoadMap, Vehicle, Workspace,
}
import ./town { summary, town_fleet, town_map }
import ../support/algorithms { Algorithm, algorithm_for, roads_to_force }

const incident_junction = 2

// Every search of a scene has to use its algorithm.
data Scene { map: RoadMap, fleet: Fleet, algorithm: Algorithm }

// A test that calls this runs once with each search.
fn town() -> Scene {
  algorithm = each(Algorithm.all)
  map = town_map(roads_to_force(algorithm, incident_junction))
  Scene { fleet: town_fleet(map), map, algorithm }
}

fn Scene.offers(self, count: Size, deadline: Deadline? = none) -> List<Offer> {
  incident = Incident { junction: incident_junction, deadline }
  expect algorithm_for(@map, @fleet, incident, count) == @algorithm
  var workspace = Workspace.new(64)
  workspace.nearest(@map, @fleet, incident, count)
}

test "the farthest vehicle is offered first if it arrives first" {
  scene = town()
  expect summary(scene.offers(3)) == [(7, 90, 90), (9, 40, 100), (8, 30, 120)]
  expect scene.offers(3)[0].route.junctions == [0, 1, 2]
  expect summary(scene.offers(1)) == [(7, 90, 90)]
}

test "a tie in arrival goes to the lower number, whatever the travel times" {
  var scene = town()
  scene.fleet.set_delay(8, 60)
  expect summary(scene.offers(2)) == [(7, 90, 90), (8, 30, 90)]
  expect summary(scene.offers(1)) == [(7, 90, 90)]
  scene.fleet.set_delay(8, 59)
  expect summary(scene.offers(1)) == [(8, 30, 89)]
  expect scene.fleet.set_delay(99, 0) fails :no_such_vehicle(99)
}

test "a vehicle that arrives exactly at the deadline is offered, and a later one isn't" {
  scene = town()
  expect summary(scene.offers(10, Deadline.new(100))) == [(7, 90, 90), (9, 40, 100)]
  expect summary(scene.offers(10, Deadline.new(99))) == [(7, 90, 90)]
  expect scene.offers(10, Deadline.new(89)).is_empty()
  expect scene.offers(10, Deadline.new(Int.max_value())) == scene.offers(10)
}

test "a negative deadline is refused" {
  expect Deadline.new(-1) fails :negative(-1)
  expect "{DeadlineError.negative(-1)}" == "the deadline -1 is negative"
}

test "a closure can make a vehicle miss the deadline" {
  var scene = town()
  scene.map.close(1)
  offers = scene.offers(3, Deadline.new(250))
  expect summary(offers) == [(7, 100, 100), (9, 40, 100), (8, 160, 250)]
  expect offers[2].route.junctions == [1, 0, 2]
  expect scene.offers(3, Deadline.new(249)) == offers[..2]
}

test "a delay counts at the incident's own junction, and after a vehicle has moved and been busy" {
  var scene = town()
  scene.fleet.put(Vehicle { number: 1, junction: 2, delay: 50 })
  scene.fleet.put(Vehicle { number: 2, junction: 2, is_busy: true })
  scene.fleet.put(Vehicle { number: 3, junction: 2 })
  expect summary(scene.offers(10, Deadline.new(0))) == [(3, 0, 0)]

  scene.fleet.move_to(1, 3)
  scene.fleet.set_busy(1, true)
  scene.fleet.set_busy(1, false)
  expect scene.fleet.get(1)?.delay == 50
  expect summary(scene.offers(3)) == [(3, 0, 0), (1, 40, 90), (7, 90, 90)]
}

test "the longest delay can be added to a route of the longest roads" {
  longest = u32.max_value()
  map = RoadMap.new(3, [
    Road { from: 0, to: 1, time: longest },
    Road { from: 1, to: 2, time: longest },
  ])
  var scene = Scene { fleet: Fleet.new(map), map, algorithm: :dijkstra }
  scene.fleet.put(Vehicle { number: 1, junction: 0, delay: longest })
  expect summary(scene.offers(1)) == [(1, 8_589_934_590, 12_884_901_885)]
  expect scene.offers(1, Deadline.new(12_884_901_885)) == scene.offers(1)
  expect scene.offers(1, Deadline.new(12_884_901_884)).is_empty()
}
