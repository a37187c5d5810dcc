// Makes up a region of towns and open country, with its vehicles and incidents.
//
// Junctions lie on a square grid, and times are in milliseconds. A block takes 2 to 10 seconds on a
// main road, 8 to 45 on a town's street and 20 to 120 in the country. A few rural links of 3 to 10
// minutes join junctions up to 60 rows and columns apart. One road in 10 is one-way. Most vehicles
// and incidents are in the towns.
import random { Rng }
import routescratch { Equipment, Incident, Junction, Road, Vehicle }

// One vehicle in 8 has the first of these, and one in 500 has the second.
const incubator: Equipment = 1
const hoist: Equipment = 2

// Every 16th row and column of the grid is a main road.
const main_road_spacing = 16

data Town { x: Int, y: Int, radius: Int }

pub type Region { side: Size, towns: List<Town> }

// The towns cover about a third of it.
pub fn Region.new(edit rng: Rng, side: Size) -> Region {
  towns = List.filled_by(50, _ => {
    radius = side / 50 + rng.below(side / 20)
    x = radius + rng.below(side - 2 * radius)
    Town { x, y: radius + rng.below(side - 2 * radius), radius }
  })

  Region { side, towns }
}

pub fn Region.junction_count(self) -> Size { @side * @side }

fn Region.junction_at(self, x: Int, y: Int) -> Junction { u32(y * @side + x) }

// One local street in 5 is missing, so most junctions have two to four roads.
pub fn Region.roads(self, edit rng: Rng) -> List<Road> {
  var roads = List<Road>(), is_in_town = List.filled(@side, false)
  roads.reserve(2 * @junction_count())
  for y in 0..@side {
    is_in_town.fill(false)
    for town in @towns {
      if (y - town.y).abs() < town.radius {
        is_in_town[town.x - town.radius..town.x + town.radius].fill(true)
      }
    }

    for x in 0..@side {
      here = @junction_at(x, y)
      for (to_x, to_y, line) in [(x + 1, y, y), (x, y + 1, x)] {
        is_main = line % main_road_spacing == 0
        if max(to_x, to_y) == @side or (not is_main and rng.chance(0.2)) { continue }
        time = block_time(edit rng, is_main, is_in_town[x])
        roads.push(random_road(edit rng, here, @junction_at(to_x, to_y), time))
      }

      if not is_in_town[x] and rng.chance(0.0005) { roads.push(@rural_link(edit rng, x, y)) }
    }
  }

  roads
}

fn block_time(edit rng: Rng, is_main: Bool, is_in_town: Bool) -> Int {
  if is_main { return rng.between(2000, 10_000) }
  if is_in_town { rng.between(8000, 45_000) } else { rng.between(20_000, 120_000) }
}

fn Region.rural_link(self, edit rng: Rng, x: Int, y: Int) -> Road {
  to_x = (x + rng.between(-60, 60)).clamp(0, @side - 1)
  to_y = (y + rng.between(-60, 60)).clamp(0, @side - 1)
  time = rng.between(180_000, 600_000)
  random_road(edit rng, @junction_at(x, y), @junction_at(to_x, to_y), time)
}

fn random_road(edit rng: Rng, a: Junction, b: Junction, time: Int) -> Road {
  is_one_way = rng.chance(0.1)
  (from, to) = if is_one_way and rng.chance(0.5) { (b, a) } else { (a, b) }
  Road { from, to, time: u32(time), is_one_way }
}

// Picks a junction in a town with this probability, and otherwise one anywhere.
pub fn Region.random_junction(self, edit rng: Rng, town_share: F64 = 0.6) -> Junction {
  if not rng.chance(town_share) { return u32(rng.below(@junction_count())) }
  Town { x, y, radius } = @towns[rng.below(@towns.size)]
  @junction_at(x - radius + rng.below(2 * radius), y - radius + rng.below(2 * radius))
}

// Two in 5 share stations, about four to each, and a third are busy.
pub fn Region.vehicles(self, edit rng: Rng, count: Size) -> List<Vehicle> {
  stations = List.filled_by(count.ceil_div(10), _ => @random_junction(edit rng))
  List.filled_by(count, number => {
    station = stations[rng.below(stations.size)]
    junction = if rng.chance(0.4) { station } else { @random_junction(edit rng) }
    var equipment: Equipment = 0
    if rng.below(8) == 0 { equipment |= incubator }
    if rng.below(500) == 0 { equipment |= hoist }
    Vehicle { number, junction, equipment, is_busy: rng.below(3) == 0 }
  })
}

// Each is at a different junction.
pub fn Region.incidents(self, edit rng: Rng, count: Size) -> List<Incident> {
  var junctions = Set<Junction>()
  while junctions.size < count { junctions.add(@random_junction(edit rng, 0.7)) }
  junctions.map(junction => {
    draw = rng.below(1000)
    Incident {
      junction,
      needs: if draw == 0 { hoist } else if draw <= 100 { incubator } else { 0 },
    }
  })
}
