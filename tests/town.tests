// A town of four junctions and three vehicles, for cases that are worked out by hand.
import routescratch { Fleet, Offer, Road, RoadMap, Vehicle }
import ../support/maps { one_way, road }

pub fn town_map(more_roads: [Road]) -> RoadMap {
  RoadMap.new(4, [road(0, 1, 60), one_way(1, 2, 30), road(0, 2, 100), road(2, 3, 40)] + more_roads)
}

pub fn town_fleet(map: RoadMap) -> Fleet {
  var fleet = Fleet.new(map)
  fleet.put(Vehicle { number: 7, junction: 0 })
  fleet.put(Vehicle { number: 8, junction: 1, delay: 90 })
  fleet.put(Vehicle { number: 9, junction: 3, delay: 60 })
  fleet
}

// Gives each offer's vehicle, travel time and arrival.
pub fn summary(offers: [Offer]) -> List<(Int, Int, Int)> {
  offers.map(offer => (offer.vehicle, offer.time, offer.arrival()))
}
