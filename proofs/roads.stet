// What it means for a network to match a list of roads.

part of roads

internal spec fn RoadMap.owner(self, node: Int) -> Int { @owners.get(node) else -1 }

// Each junction is its own node, and each annex is attached to an earlier one.
spec fn are_joined(network: Network, owners: [Int], junction_count: Int) -> Bool {
  0 <= junction_count <= owners.size
    and owners.size == network.nodes.size
    and (every junction in 0..junction_count { owners[junction] == junction })
    and every node: Node {
      if junction_count <= node < owners.size { is_attached(network, node) }
    }
}

// Whether the road arrives at the port `to`, and both of its ends say so.
spec fn holds_road(
  network: Network,
  owners: [Int],
  to: Int,
  number: Int,
  road: Road,
  is_open: Bool,
) -> Bool {
  from = network.end(to).far
  forward = End { far: from, time: road.time, road: number, is_open, is_drivable: true }
  backward = End { ..forward, far: to, is_drivable: not road.is_one_way }.opened(is_open)
  network.end(to) == forward
    and network.end(from) == backward
    and owners.get(to / lane_count) == Int(road.to)
    and owners.get(from / lane_count) == Int(road.from)
}

spec fn has_nothing_else(
  network: Network,
  owners: [Int],
  arrivals: PackedNumbers,
  road_count: Int,
) -> Bool {
  every port: Port {
    end = network.end(port)
    arrival = arrivals.value(end.road)
    if end.is_drivable {
      end.road < road_count and (port == arrival or port == network.end(arrival).far)
    } else {
      not end.is_open or is_sound_link(network, owners, port)
    }
  }
}

spec fn count_widths(counts: WidthCounts, roads: [Road]) -> Bool {
  every width, count in counts { count == roads.count(road => road.time.bit_width() == width) }
}

// The port by which a road comes in to `to`.
internal spec fn RoadMap.entrance(self, road: Int, from: Junction, to: Junction) -> Int {
  opaque

  require @can_drive(road, from, to)
  claim 0 <= result < lane_count << 32 and @network.end(result).is_open
  claim @network.end(result).time == @road_time(road)
  claim @owner(result / lane_count) == to and @owner(@network.end(result).far / lane_count) == from

  arrival = Int(@arrival_ports.value(road))
  if @roads[road].to == to { arrival } else { @network.end(arrival).far }
}

internal proof fn annex_is_attached(map: RoadMap, node: Node) {
  claim if node < map.junction_count {
    map.owner(node) == node
  } else {
    map.owner(node) < 0 or is_attached(map.network, node)
  }
}

// An open port is the end of a link, or of a road that may be driven there from its other end.
internal proof fn open_port_is_drivable(map: RoadMap, port: Port) {
  spec end = map.network.end(port)
  spec start = map.network.end(end.far)
  spec from = map.owner(node_of(end.far))
  spec to = map.owner(node_of(port))

  require end.is_open

  claim start.far == port and start.is_link() == end.is_link()
  claim if end.is_link() {
    end.time == 0 and from == to
  } else {
    end.time == map.road_time(start.road) and map.can_drive(start.road, from, to)
  }
}

internal proof fn ports_are_paired(map: RoadMap) { claim map.network.is_paired() }
