// The road map, with its one-way streets and closures.

import ./network { Network, Node, Port, node_of, port_of }
import ./packed { PackedNumbers }
import ./ports { PortPlan }

// With this many junctions, a route of the slowest possible roads still has a time that fits an
// Int.
pub const max_junctions = 1 << 31

// There are fewer annexes than roads, so a u32 can number them after the junctions.
pub const max_roads = (1 << 31) - 1

// Junctions are numbered from 0.
pub type Junction = u32

// The time is in any unit that you like, and may be 0. A one-way road leads from `from` to `to`.
pub data Road { from: Junction, to: Junction, time: u32, is_one_way: Bool = false }

pub type MapError =
  | bad_junction_count(Int)
  | too_many_roads(Int)
  | no_such_junction(Junction)
  | no_such_road(Int)

MapError is Shown {
  fn text(self) -> Text {
    match self {
      :bad_junction_count(count) => "a map has 0 to {max_junctions} junctions, and not {count}"
      :too_many_roads(count) => "a map has at most {max_roads} roads, and not {count}"
      :no_such_junction(junction) => "the map has no junction {junction}"
      :no_such_road(road) => "the map has no road {road}"
    }
  }
}

pub type RoadMap {
  pub readonly junction_count: Size,
  internal readonly network: Network,
  total_roads: Size,
  // The port at each road's `to` end, where even a one-way road comes in.
  arrival_ports: PackedNumbers,
}

// Builds a map with every road open. A road's number is its position in `roads`.
pub fn RoadMap.new(junction_count: Int, roads: [Road]) -> RoadMap fails MapError {
  if not 0 <= junction_count <= max_junctions { fail :bad_junction_count(junction_count) }
  if roads.size > max_roads { fail :too_many_roads(roads.size) }
  var longest_time: u32 = 0
  for road in roads {
    highest = max(road.from, road.to)
    if highest >= junction_count { fail :no_such_junction(highest) }
    longest_time = max(longest_time, road.time)
  }

  var plan = PortPlan.new(u32(junction_count), roads)
  var network = Network.new(plan.node_count, u32(roads.size), longest_time)
  var arrival_ports = PackedNumbers.new(roads.size, network.port_width())
  plan.link_annexes(edit network)
  for number, road in roads {
    (from, to) = (plan.take_port(road.from), plan.take_port(road.to))
    network.add_road(from, to, u32(number), road.time, road.is_one_way)
    arrival_ports.fill_in(number, u64(to))
  }

  RoadMap { junction_count, network, total_roads: roads.size, arrival_ports }
}

pub fn RoadMap.road_count(self) -> Size { @total_roads }

// Closes a road in both directions. Closures aren't counted, so one `reopen` undoes any number.
pub fn RoadMap.close(edit self, road: Int) fails MapError {
  @network.set_open(@arrival_port(road), false)
}

pub fn RoadMap.reopen(edit self, road: Int) fails MapError {
  @network.set_open(@arrival_port(road), true)
}

pub fn RoadMap.is_closed(self, road: Int) -> Bool fails MapError {
  not @network.is_open(@arrival_port(road))
}

fn RoadMap.arrival_port(self, road: Int) -> Port fails MapError {
  if not 0 <= road < @total_roads { fail :no_such_road(road) }
  Int(@arrival_ports.get(road))
}

internal fn RoadMap.is_annex(self, node: Node) -> Bool { node >= @junction_count }

// Returns the node itself, or for an annex, its hub.
internal fn RoadMap.junction_of(self, node: Node) -> Junction {
  var at = node
  while @is_annex(at) { at = node_of(@network.far_end(port_of(at, 0))) }
  at
}
