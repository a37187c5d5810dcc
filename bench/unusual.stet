// Times searches for the three nearest vehicles on a tiny map, and on maps of unusual shapes.
import random { Rng }
import routescratch { Incident, Workspace }
import ./city { City }
import ./shapes { Shape }

// The total of the answers is printed too, so that two builds can be compared.
fn report(edit rng: Rng, name: Str, city: City, fleet_size: Size, searches: Size) {
  fleet = city.fleet_of(city.random_vehicles(edit rng, fleet_size))
  start = Clock.monotonic()
  var workspace = Workspace.new(), total = 0
  for _ in 0..searches {
    incident = Incident { junction: city.random_junction(edit rng) }
    offers = workspace.nearest(city.map, fleet, incident, 3)
    total += offers.sum(offer => offer.time + offer.vehicle)
  }

  micros = F64((Clock.monotonic() - start).micros()) / F64(searches)
  Console.print("{name.pad_end(20)}{micros.to_fixed(2).pad_start(10)} us   (total {total})")
}

fn main() {
  var rng = random.new(1)
  report(edit rng, "nine junctions", City.new(edit rng, 3), 4, 1_000_000)
  for shape in Shape.all {
    searches = if shape is :star | :tangle | :zero_times { 30 } else { 1000 }
    report(edit rng, shape.name, shape.city(edit rng, 1000), 1000, searches)
  }
}
