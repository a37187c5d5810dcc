// Searches maps on each side of 2^25 nodes, past which a node's number doesn't fit in a label.
import routescratch { Fleet, Incident, Offer, Road, RoadMap, Route, Vehicle, Workspace }
import ../support/algorithms { Algorithm, check_algorithm }
import ../support/problems { Mismatch }

const node_limit = 1 << 25

// The last junction has a road to each of the first few, with a vehicle at every end. A node whose
// number lost its top bit would be taken for one of those.
fn check_map(
  edit workspace: Workspace,
  algorithm: Algorithm,
  junction_count: Int,
  road_count: Int,
) {
  last = u32(junction_count - 1)
  roads = List.filled_by(road_count, at => Road { from: u32(at), to: last, time: u32(10 + at) })
  map = RoadMap.new(junction_count, roads)
  var fleet = Fleet.new(map)
  fleet.put(Vehicle { number: -1, junction: last })
  for number in 0..road_count { fleet.put(Vehicle { number, junction: u32(number) }) }

  var to_last: List<Offer> = [offer(-1, 0, [last], []), offer(0, 10, [0, last], [0])]
  var to_first: List<Offer> = [offer(0, 0, [0], []), offer(-1, 10, [last, 0], [0])]
  for at in 1..road_count {
    to_last.push(offer(at, 10 + at, [u32(at), last], [at]))
    to_first.push(offer(at, 20 + at, [u32(at), last, 0], [at, 0]))
  }

  for (junction, expected) in [(last, to_last), (u32(0), to_first)] {
    check_algorithm(algorithm, map, fleet, Incident { junction }, 99)
    if workspace.nearest(map, fleet, Incident { junction }, 99) != expected {
      fail Mismatch {
        problem: "wrong offers at junction {junction} of {junction_count}, with {road_count} roads",
      }
    }
  }
}

fn offer(vehicle: Int, time: Int, junctions: [u32], roads: [Int]) -> Offer {
  Offer { vehicle, time, route: Route { junctions, roads } }
}

fn main() {
  for hash_limit in [0, 64] {
    var workspace = Workspace.new(hash_limit)
    for node_count in node_limit - 1..=node_limit + 1 {
      algorithm: Algorithm = if node_count <= node_limit { :waves } else { :dijkstra }
      check_map(edit workspace, algorithm, node_count, 4)

      // A junction of eight roads takes two more nodes, so here the junctions alone would fit.
      check_map(edit workspace, algorithm, node_count - 2, 8)
    }
  }
}
