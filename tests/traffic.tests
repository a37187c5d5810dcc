// Cases in which a road's time changes, worked out by hand.
import routescratch { Deadline, Fleet, Incident, Offer, Road, RoadMap, Vehicle, Workspace }
import ./town { summary, town_fleet, town_map }

data Scene { map: RoadMap, fleet: Fleet, workspace: Workspace }

// Its workspace has already searched the map with the first times.
fn town(more_roads: [Road] = []) -> Scene {
  map = town_map(more_roads)
  var scene = Scene { fleet: town_fleet(map), map, workspace: Workspace.new(each(0, 64)) }
  expect summary(scene.offers()) == [(7, 90, 90), (9, 40, 100), (8, 30, 120)]
  scene
}

fn Scene.offers(edit self, junction: u32 = 2, deadline: Deadline? = none) -> List<Offer> {
  @workspace.nearest(@map, @fleet, Incident { junction, deadline }, 3)
}

fn Scene.times(self) -> List<u32> {
  List.filled_by(@map.road_count(), road => @map.time_of(road))
}

test "a route goes around a jam, and back through it once it clears" {
  var scene = town()
  scene.map.set_time(0, 80)
  jammed = scene.offers()
  expect summary(jammed) == [(7, 100, 100), (9, 40, 100), (8, 30, 120)]
  expect jammed[0].route.junctions == [0, 2]

  scene.map.set_time(0, 60)
  cleared = scene.offers()
  expect summary(cleared)[0] == (7, 90, 90) and cleared[0].route.junctions == [0, 1, 2]
}

test "a two-way road has its new time in both directions" {
  var scene = town()
  scene.map.set_time(3, 5)
  expect summary(scene.offers()) == [(9, 5, 65), (7, 90, 90), (8, 30, 120)]
  expect summary(scene.offers(3)) == [(9, 0, 60), (7, 95, 95), (8, 35, 125)]
}

test "a one-way road stays one-way, even when it takes no time" {
  var scene = town()
  scene.map.set_time(1, 0)
  expect summary(scene.offers()) == [(7, 60, 60), (8, 0, 90), (9, 40, 100)]
  offers = scene.offers(1)
  expect summary(offers)[2] == (9, 200, 260) and offers[2].route.junctions == [3, 2, 0, 1]
}

test "a closed road stays closed, and has its new time when it reopens" {
  var scene = town()
  scene.map.close(2)
  scene.map.set_time(2, 10)
  expect scene.map.is_closed(2) and scene.map.time_of(2) == 10
  expect summary(scene.offers())[0] == (7, 90, 90)

  scene.map.reopen(2)
  offers = scene.offers()
  expect summary(offers)[0] == (7, 10, 10) and offers[0].route.junctions == [0, 2]
}

test "the time of a road that doesn't exist can't be set or read" {
  var scene = town()
  road = each(4, -1)
  expect scene.map.set_time(road, 1) fails :no_such_road(_)
  expect scene.map.time_of(road) fails :no_such_road(_)
  expect scene.times() == [60, 30, 100, 40]
}

test "a slower road can make a vehicle miss the deadline" {
  var scene = town()
  expect summary(scene.offers(deadline: Deadline.new(100))) == [(7, 90, 90), (9, 40, 100)]
  scene.map.set_time(3, 41)
  expect summary(scene.offers(deadline: Deadline.new(100))) == [(7, 90, 90)]
}

test "a road beside another, and one that leads to its own junction, have their own times" {
  var scene = town([Road { from: 0, to: 2, time: 100 }, Road { from: 2, to: 2, time: 20 }])
  scene.map.set_time(4, 70)
  scene.map.set_time(5, 0)
  offers = scene.offers()
  expect summary(offers)[0] == (7, 70, 70) and offers[0].route.roads == [4]
  expect scene.times() == [60, 30, 100, 40, 70, 0]
}

test "a road can take far longer than any that the map was built with" {
  var scene = town()
  time = each(128, 1 << 27, (1 << 28) - 1, 1 << 28, 0xffff_ffff)
  scene.map.set_time(3, u32(time))
  expect scene.times() == [60, 30, 100, u32(time)]
  expect summary(scene.offers()) == [(7, 90, 90), (8, 30, 120), (9, time, 60 + time)]
}

test "the slowest roads are driven in their full times" {
  slowest = u32.max_value()
  first_time = each(slowest, 1)
  var map = RoadMap.new(4, [
    Road { from: 0, to: 1, time: 60 },
    Road { from: 1, to: 2, time: first_time },
    Road { from: 2, to: 3, time: first_time },
  ])

  if first_time != slowest {
    for road in 1..=2 { map.set_time(road, slowest) }
  }

  var scene = Scene { fleet: Fleet.new(map), map, workspace: Workspace.new() }
  for (number, junction) in [(7, 0), (8, 2), (9, 3)] {
    scene.fleet.put(Vehicle { number, junction: u32(junction) })
  }

  all = [(7, 60, 60), (8, 4_294_967_295, 4_294_967_295), (9, 8_589_934_590, 8_589_934_590)]
  expect summary(scene.offers(1)) == all
  expect summary(scene.offers(1, Deadline.new(4_294_967_295))) == all[..2]
  expect summary(scene.offers(1, Deadline.new(4_294_967_294))) == all[..1]
  scene.map.close(1)
  expect summary(scene.offers(1)) == all[..1]
}
