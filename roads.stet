// The road map, with its one-way streets, closures and changing times.

part proofs/roads

import ./network { End, Network, Node, Port, lane_count, node_of, port_of }
import ./packed { PackedNumbers }
import ./packed_time { max_time_width, quick_width }
import ./ports { PortPlan, is_attached, is_sound_link }

// With this many junctions, a route of the slowest possible roads still has a time that fits an
// Int.
pub const max_junctions = 1 << 31

// There are fewer annexes than roads, so a u32 can number them after the junctions.
pub const max_roads = (1 << 31) - 1

// Junctions are numbered from 0.
pub type Junction = u32

// The time is in any unit that you like, and may be 0. A one-way road leads from `from` to `to`.
pub data Road { from: Junction, to: Junction, time: u32, is_one_way: Bool = false }

pub type MapError =
  | bad_junction_count(Int)
  | too_many_roads(Int)
  | no_such_junction(Junction)
  | no_such_road(Int)

MapError is Shown {
  fn text(self) -> Text {
    match self {
      :bad_junction_count(count) => "a map has 0 to {max_junctions} junctions, and not {count}"
      :too_many_roads(count) => "a map has at most {max_roads} roads, and not {count}"
      :no_such_junction(junction) => "the map has no junction {junction}"
      :no_such_road(road) => "the map has no road {road}"
    }
  }
}

// How many roads have a time of each width, from 0 bits up.
const width_count = max_time_width + 1
type WidthCounts = [u32; width_count]

pub type RoadMap {
  pub readonly junction_count: Size,
  internal readonly network: Network,
  total_roads: Size,
  // The port at each road's `to` end, where even a one-way road comes in.
  arrival_ports: PackedNumbers,
  // The waves go less far the wider the widest quick time is, so this lets them recover when a long
  // jam clears.
  width_counts: WidthCounts,
  // The map as its caller described it, which is what claims are about.
  pub readonly roads: ProofOnly<List<Road>>,
  pub readonly closed: ProofOnly<SpecSet<Int>> = proof_only(SpecSet()),
  // The junction that each node is a part of.
  owners: ProofOnly<List<Int>>,
}
  claim @roads.size == @total_roads and @junction_count <= max_junctions
  // The network has each of the roads, and otherwise only the links that join up each junction.
  claim are_joined(@network, @owners, @junction_count)
  claim every number, road in @roads {
    holds_road(
      @network,
      @owners,
      @arrival_ports.value(number),
      number,
      road,
      not @closed.has(number),
    )
  }
  claim has_nothing_else(@network, @owners, @arrival_ports, @total_roads)
  claim count_widths(@width_counts, @roads)
  claim every method { @junction_count == old @junction_count }
  claim every method except [set_time] { @roads == old @roads }

// Whether a vehicle may take this road from one junction to the other.
pub spec fn RoadMap.can_drive(self, number: Int, from: Int, to: Int) -> Bool {
  road = @roads.get(number) else return false
  is_forward = road.from == from and road.to == to
  is_backward = road.from == to and road.to == from
  not @closed.has(number) and (is_forward or (is_backward and not road.is_one_way))
}

pub spec fn RoadMap.road_time(self, number: Int) -> Int { @roads.get(number)?.time else 0 }

// Builds a map with every road open. A road's number is its position in `roads`.
pub fn RoadMap.new(junction_count: Int, roads: [Road]) -> RoadMap fails MapError {
  claim succeeds
    == (0 <= junction_count <= max_junctions
      and roads.size <= max_roads
      and roads.all(road => road.from < junction_count and road.to < junction_count))
  claim if succeeds {
    result.junction_count == junction_count and result.roads == roads
  }

  claim if succeeds {
    every road: Int { not result.closed.has(road) }
  }

  if not 0 <= junction_count <= max_junctions { fail :bad_junction_count(junction_count) }
  if roads.size > max_roads { fail :too_many_roads(roads.size) }
  var longest_time: u32 = 0, width_counts = [u32(0); width_count]
  for at, road in roads {
    invariant every k in 0..at {
      roads[k].time <= longest_time
        and roads[k].from < junction_count
        and roads[k].to < junction_count
    }

    highest = max(road.from, road.to)
    if highest >= junction_count { fail :no_such_junction(highest) }
    longest_time = max(longest_time, road.time)
    width_counts[road.time.bit_width()] += 1
  }

  var plan = PortPlan.new(u32(junction_count), roads)
  var network = Network.new(plan.node_count, u32(roads.size), longest_time)
  var arrival_ports = PackedNumbers.new(roads.size, network.port_width())
  plan.link_annexes(edit network)
  spec owners = plan.owners
  for number, road in roads {
    invariant every port: Port {
      if plan.is_spare(port) { network.is_unused(port) }
    }

    invariant every later: Size {
      if later >= number { arrival_ports.value(later) == 0 }
    }

    invariant every k in 0..number {
      holds_road(network, owners, arrival_ports.value(k), k, roads[k], true)
    }

    invariant every k in 0..number { not plan.is_spare(network.end(arrival_ports.value(k)).far) }
    invariant has_nothing_else(network, owners, arrival_ports, number)

    (from, to) = (plan.take_port(road.from), plan.take_port(road.to))
    network.add_road(from, to, u32(number), road.time, road.is_one_way)
    arrival_ports.fill_in(number, u64(to))
  }

  RoadMap {
    junction_count,
    network,
    total_roads: roads.size,
    arrival_ports,
    width_counts,
    roads: proof_only(roads),
    owners: plan.owners,
  }
}

pub fn RoadMap.road_count(self) -> Size {
  claim result == @roads.size

  @total_roads
}

// Closes a road in both directions. Closures aren't counted, so one `reopen` undoes any number.
pub fn RoadMap.close(edit self, road: Int) fails MapError {
  claim succeeds == (0 <= road < @roads.size)
  claim every other: Int {
    @closed.has(other) == ((old @closed).has(other) or (succeeds and other == road))
  }

  @network.set_open(@arrival_port(road), false)
  @closed = proof_only(@closed.with_key(road))
}

pub fn RoadMap.reopen(edit self, road: Int) fails MapError {
  claim succeeds == (0 <= road < @roads.size)
  claim every other: Int {
    @closed.has(other) == ((old @closed).has(other) and (fails or other != road))
  }

  @network.set_open(@arrival_port(road), true)
  @closed = proof_only(@closed.without(road))
}

pub fn RoadMap.is_closed(self, road: Int) -> Bool fails MapError {
  claim if 0 <= road < @roads.size { succeeds and result == @closed.has(road) } else { fails }

  not @network.is_open(@arrival_port(road))
}

// Changes a road's time, in each direction that it may be driven. A closed road stays closed.
pub fn RoadMap.set_time(edit self, road: Int, time: u32) fails MapError {
  spec before = old @roads

  claim succeeds == (0 <= road < before.size)
  claim if fails { identical(self, old self) }
  claim if succeeds {
    @roads == before.with_item_at(road, Road { ..before[road], time })
  }

  // No other road changes, and none is opened, closed or turned around.
  claim every other: Int { other == road or @roads.get(other) == before.get(other) }
  claim identical(@closed, old @closed)
  claim every number: Int {
    every from: Int {
      every to: Int {
        @can_drive(number, from, to) == (old self).can_drive(number, from, to)
      }
    }
  }

  port = @arrival_port(road)
  @width_counts[@network.time(port).bit_width()] -= 1
  @width_counts[time.bit_width()] += 1
  var width = max(@network.time_width, time.bit_width())
  @network.set_time_width(width)
  @network.set_time(port, time)
  @roads = proof_only(@roads.with_item_at(road, Road { ..@roads[road], time }))

  // The time that it had may have been the only one of the widest.
  while @width_counts[width] == 0 {
    invariant every street in @roads { street.time.bit_width() <= width }

    width -= 1
  }

  prove every street in @roads { street.time < 1 << width }
  @network.set_time_width(width)
}

// Returns the time that a road takes when it's open.
pub fn RoadMap.time_of(self, road: Int) -> u32 fails MapError {
  claim if 0 <= road < @roads.size { succeeds and result == @roads[road].time } else { fails }

  @network.time(@arrival_port(road))
}

fn RoadMap.arrival_port(self, road: Int) -> Port fails MapError {
  if not 0 <= road < @total_roads { fail :no_such_road(road) }
  Int(@arrival_ports.get(road))
}

// Returns the least power of two that's more than the time of every quick road.
internal fn RoadMap.quick_time_limit(self) -> Int {
  claim 0 < result <= 1 << quick_width
  claim every port: Port {
    end = @network.end(port)
    if end.is_open and end.time < 1 << quick_width { end.time < result }
  }

  var width = min(@network.time_width, quick_width)
  while width > 0 and @width_counts[width] == 0 { width -= 1 }

  1 << width
}

internal fn RoadMap.is_annex(self, node: Node) -> Bool { node >= @junction_count }

// Returns the node itself, or for an annex, its hub.
internal fn RoadMap.junction_of(self, node: Node) -> Junction {
  claim result == @owner(node)

  var at = node
  while @is_annex(at) {
    invariant @owner(at) == @owner(node)

    at = node_of(@network.far_end(port_of(at, 0)))
  }

  at
}
