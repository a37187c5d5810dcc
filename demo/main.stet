// Dispatches ambulances in a small town. The numbers on the roads are seconds.
//
//     0 --60-- 1 --90-- 2
//     |        |        |
//    120      45        30   (one-way, from 5 to 2)
//     |        |        |
//     3 --50-- 4 --40-- 5
import routescratch { Fleet, Incident, Offer, Road, RoadMap, Vehicle, Workspace }

const incubator = 1

// A road's number is its position in this list.
const roads: List<Road> = [
  Road { from: 0, to: 1, time: 60 },
  Road { from: 1, to: 2, time: 90 },
  Road { from: 0, to: 3, time: 120 },
  Road { from: 1, to: 4, time: 45 },
  Road { from: 5, to: 2, time: 30, is_one_way: true },
  Road { from: 3, to: 4, time: 50 },
  Road { from: 4, to: 5, time: 40 },
]

fn print_offers(title: Str, offers: [Offer]) {
  Console.print(title)
  if offers.is_empty() { Console.print("  no ambulance can come") }
  for offer in offers {
    Console.print("  ambulance {offer.vehicle} in {offer.time} s, by {offer.route.junctions}")
  }
}

fn main() {
  var map = RoadMap.new(6, roads)
  var fleet = Fleet.new(map)
  fleet.put(Vehicle { number: 11, junction: 3 })
  fleet.put(Vehicle { number: 12, junction: 1 })
  fleet.put(Vehicle { number: 13, junction: 0, equipment: incubator })

  // Make one workspace, and use it for every search.
  var workspace = Workspace.new()
  fall = Incident { junction: 2 }
  print_offers("A fall at junction 2:", workspace.nearest(map, fleet, fall, 2))

  map.close(1)
  print_offers("With the road from 1 to 2 closed:", workspace.nearest(map, fleet, fall, 2))

  birth = Incident { junction: 5, needs: incubator }
  print_offers("A birth at junction 5:", workspace.nearest(map, fleet, birth))

  fleet.set_busy(13, true)
  print_offers("Another, while 13 is busy:", workspace.nearest(map, fleet, birth))
}
