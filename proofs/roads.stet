// What it means for a network to match a list of roads.

part of roads

internal spec fn RoadMap.owner(self, node: Int) -> Int { @owners.get(node) else -1 }

// Each junction is its own node, and each annex is attached to an earlier one.
spec fn are_joined(network: Network, owners: [Int], junction_count: Int) -> Bool {
  0 <= junction_count <= owners.size
    and owners.size == network.nodes.size
    and (every junction in 0..junction_count { owners[junction] == junction })
    and every node: Node {
      if junction_count <= node < owners.size { is_attached(network, node) }
    }
}

// Whether the road arrives at the port `to`, and both of its ends say so.
spec fn holds_road(
  network: Network,
  owners: [Int],
  to: Int,
  number: Int,
  road: Road,
  is_open: Bool,
) -> Bool {
  from = network.end(to).far
  forward = End { far: from, time: road.time, road: number, is_open, is_drivable: true }
  backward = End { ..forward, far: to, is_drivable: not road.is_one_way }.opened(is_open)
  network.end(to) == forward
    and network.end(from) == backward
    and owners.get(to / lane_count) == Int(road.to)
    and owners.get(from / lane_count) == Int(road.from)
}

spec fn has_nothing_else(
  network: Network,
  owners: [Int],
  arrivals: PackedNumbers,
  road_count: Int,
) -> Bool {
  every port: Port {
    end = network.end(port)
    arrival = arrivals.value(end.road)
    if end.is_drivable {
      end.road < road_count and (port == arrival or port == network.end(arrival).far)
    } else {
      not end.is_open or is_sound_link(network, owners, port)
    }
  }
}
