// Makes up maps of extreme shapes and times, to show that the search isn't fitted to ordinary road
// maps such as region.stet's. Every road is two-way and open.
import random { Rng }
import routescratch { Road, RoadMap }
import ./city { City }
import ../support/maps { road }

pub type Shape =
  | line
  | star
  // A line of quick roads, with a slow dead end at each junction, so the queue only grows.
  | comb
  // Each junction has about 16 roads, to anywhere.
  | tangle
  // The rest are grids.
  | shuffled_numbers
  | equal_times
  | zero_times
  | huge_times
  | times_of_every_size

// The map has about `side * side` junctions.
pub fn Shape.city(self, edit rng: Rng, side: Size) -> City {
  size = side * side
  roads = match self {
    :line => List.filled_by(size - 1, at => road(at, at + 1, 1 + rng.below(1000)))
    :star => List.filled_by(size - 1, at => road(0, at + 1, rng.below(1_000_000)))
    :comb => List.filled_by(size - 2, at => {
      if at % 2 == 0 { road(at, at + 2, 10) } else { road(at - 1, at, 100_000_000 + at) }
    })
    :tangle =>
      List.filled_by(8 * size, _ => road(rng.below(size), rng.below(size), rng.below(1000)))
    :shuffled_numbers =>
      renumbered(grid(side, () => 5 + rng.below(56)), random_numbering(edit rng, size))
    :equal_times => grid(side, () => 30)
    :zero_times => grid(side, () => 0)
    :huge_times => grid(side, () => rng.below(1 << 32))
    :times_of_every_size => grid(side, () => rng.below(1 << rng.below(24)))
  }

  City { map: RoadMap.new(size, roads), roads }
}

pub fn grid(side: Size, next_time: fn() -> Int) -> List<Road> {
  var roads = List<Road>()
  for at in 0..side * side {
    if at % side + 1 < side { roads.push(road(at, at + 1, next_time())) }
    if at / side + 1 < side { roads.push(road(at, at + side, next_time())) }
  }

  roads
}

// Returns a new number for each junction, in no order.
pub fn random_numbering(edit rng: Rng, junction_count: Size) -> List<u32> {
  var numbers = List.filled_by(junction_count, at => u32(at))
  rng.shuffle(edit numbers)
  numbers
}

pub fn renumbered(roads: [Road], numbers: [u32]) -> List<Road> {
  roads.map(street => Road { ..street, from: numbers[street.from], to: numbers[street.to] })
}
