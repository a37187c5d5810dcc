// Times searches for the three nearest vehicles on a map of four million junctions. Each is from a
// new place, so the map is mostly out of the cache, as it would be in a simulator.
import random
import routescratch { Incident, Workspace, default_hash_limit }
import ./city { City }
import ./plain { PlainSearch }

const count = 3
const rounds = 5

// Prints the mean time of a search in the best round. The total of the answers is printed too, so
// that the work can't be optimized away.
fn report<E>(name: Str, incidents: [Incident], search: fn(Incident) -> Int fails E) fails E {
  var best = 24h, total = 0
  for _ in 0..rounds {
    start = Clock.monotonic()
    total = incidents.sum(search)
    best = min(best, Clock.monotonic() - start)
  }

  micros = F64(best.micros()) / F64(incidents.size)
  Console.print("  {name.pad_end(22)}{micros.to_fixed(1).pad_start(9)} us   (total {total})")
}

fn main() {
  var rng = random.new(1)
  city = City.new(edit rng, 2000)
  var plain = PlainSearch.new(city)

  for (fleet_size, searches) in [(100_000, 5000), (20_000, 2000), (2000, 300), (100, 30)] {
    vehicles = city.random_vehicles(edit rng, fleet_size)
    fleet = city.fleet_of(vehicles)
    incidents = List.filled_by(searches, _ => Incident { junction: city.random_junction(edit rng) })
    Console.print("{fleet_size.with_commas()} vehicles")

    for hash_limit in [0, 1024, 4096, default_hash_limit] {
      var workspace = Workspace.new(hash_limit)
      report("hash limit {hash_limit}", incidents, incident => {
        workspace.nearest(city.map, fleet, incident, count).sum(offer => offer.time)
      })
    }

    plain.set_vehicles(vehicles)
    report("clearing an array", incidents, incident => {
      plain.nearest(incident, count).sum(((time, _)) => time)
    })
  }
}
