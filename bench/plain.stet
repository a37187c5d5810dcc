// The usual way to search, which clears an array the size of the map each time. It's quick enough
// to check answers on a large map, and it's the baseline for timing. It doesn't find routes.
import routescratch { Incident, Vehicle }
import ./city { City }

pub type PlainSearch {
  // For each junction, the (junction, time) of each open way into it.
  ways_in: List<List<(u32, u32)>>,
  vehicles_at: Map<u32, List<Vehicle>> = Map(),
  times: List<Int>,
}

pub fn PlainSearch.new(city: City) -> PlainSearch {
  var ways_in = List.filled(city.map.junction_count, List<(u32, u32)>())
  for number, road in city.roads {
    if city.map.is_closed(number) { continue }
    ways_in[road.to].push((road.from, road.time))
    if not road.is_one_way { ways_in[road.from].push((road.to, road.time)) }
  }

  PlainSearch { ways_in, times: List.filled(city.map.junction_count, 0) }
}

pub fn PlainSearch.set_vehicles(edit self, vehicles: [Vehicle]) {
  @vehicles_at = vehicles.group_by(vehicle => vehicle.junction)
}

// Returns (arrival, number) for each of the first vehicles to arrive.
pub fn PlainSearch.nearest(edit self, incident: Incident, count: Size) -> List<(Int, Int)> {
  require count > 0

  deadline = incident.deadline?.time else Int.max_value()
  @times.fill(Int.max_value())
  @times[incident.junction] = 0
  var queue = Heap<(Int, u32)>(), found = List<(Int, Int)>()
  queue.push((0, incident.junction), is_sooner)
  while queue.pop(is_sooner) is some((time, junction)) {
    if time > @times[junction] { continue }
    if time > deadline { break }
    if found.size >= count and time > found[count - 1].0 { break }
    if @vehicles_at.get(junction) is some(vehicles) {
      for vehicle in vehicles {
        is_equipped = (incident.needs & ~vehicle.equipment) == 0
        arrival = vehicle.delay + time
        if is_equipped and not vehicle.is_busy and arrival <= deadline {
          found.push((arrival, vehicle.number))
        }
      }

      found.sort()
    }

    for (from, road_time) in @ways_in[junction] {
      if time + road_time >= @times[from] { continue }
      @times[from] = time + road_time
      queue.push((time + road_time, from), is_sooner)
    }
  }

  found.truncate(count)
  found
}

fn is_sooner(a: (Int, u32), b: (Int, u32)) -> Bool { a.0 < b.0 }
