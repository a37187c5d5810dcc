// The roads as a search sees them: nodes that each have four ports, joined in pairs.
//
// A node is 32 bytes and is found by its number alone, so a search can fetch it ahead of time and
// read it with one load. Every junction is a node, and ports.stet adds more for those that have
// over four roads. A road has a port at both ends even if it's one-way, so it takes only two bits,
// a lane, to say which way a route leaves a node.

import ./packed { PackedNumbers, low_bits }

pub type Node = u32

const lane_width = 2
pub const lane_count = 1 << lane_width

// One of a node's ports.
pub type Lane = Int where 0 <= it < lane_count

// Ports are numbered through the whole network, node by node.
pub type Port = Int where 0 <= it < lane_count << 32

pub fn port_of(node: Node, lane: Lane) -> Port { lane_count * Int(node) + lane }

pub fn node_of(port: Port) -> Node { u32(port / lane_count) }

// What a port holds: the way into its node from the port at the far end. An unused port holds 0.
//
//   bits 0 to 31    the far node, with the start of the road's number in any bits that are left
//   bit 32          set if the way can be taken now
//   bit 33          set if it's a road that may be driven this way, when it isn't closed
//   bits 34 and 35  the far lane
//   bits 36 to 63   the time and then the rest of the road's number, as far as they fit
pub type Arc = u64

pub const open_bit: Arc = 1 << 32
const drivable_bit: Arc = 1 << 33
pub const lane_shift = 34
pub const time_shift = lane_shift + lane_width
const tail_width = 64 - time_shift

type FieldWidth = Int where 0 <= it <= 32

pub type Network {
  pub readonly nodes: List<[Arc; lane_count]>,
  // For each port, the bits that didn't fit at the top of its arc.
  overflow: PackedNumbers,
  pub readonly node_width: FieldWidth,
  pub readonly time_width: FieldWidth,
}

// Makes nodes with nothing between them.
pub fn Network.new(node_count: u32, road_count: u32, longest_time: u32) -> Network {
  node_width = (max(node_count, 1) - 1).bit_width()
  time_width = longest_time.bit_width()
  rest_of_road = max(road_count.bit_width() - (32 - node_width), 0)
  overflow_width = max(time_width + rest_of_road - tail_width, 0)
  Network {
    nodes: List.filled(node_count, [u64(0); lane_count]),
    overflow: PackedNumbers.new(lane_count * Int(node_count), overflow_width),
    node_width,
    time_width,
  }
}

// How many bits it takes to number the ports.
pub fn Network.port_width(self) -> Int { @node_width + lane_width }

// Joins two unused ports by an open road.
pub inline fn Network.add_road(
  edit self,
  from: Port,
  to: Port,
  number: u32,
  time: u32,
  is_one_way: Bool,
) {
  road = u64(number) << @node_width
  tail = ((road >> 32) << @time_width) | u64(time)
  shared = (tail <<% time_shift) | low_bits(road, 32)
  passable = open_bit | drivable_bit
  @arc(to) = shared | arc_from(from) | passable
  @arc(from) = shared | arc_from(to) | (if is_one_way { 0 } else { passable })
  @overflow.fill_in(to, tail >> tail_width)
  @overflow.fill_in(from, tail >> tail_width)
}

// Joins two unused ports of one junction by a link, which takes no time and is never closed.
pub fn Network.add_link(edit self, a: Port, b: Port) {
  @arc(a) = arc_from(b) | open_bit
  @arc(b) = arc_from(a) | open_bit
}

fn arc_from(far: Port) -> Arc { u64(node_of(far)) | (u64(far % lane_count) << lane_shift) }

fn Network.arc(self, port: Port) -> edit Arc { @nodes[node_of(port)][port % lane_count] }

// Whether a vehicle can come in at this port.
pub fn Network.is_open(self, port: Port) -> Bool { (@arc(port) & open_bit) != 0 }

pub fn Network.is_link(self, port: Port) -> Bool {
  (@arc(port) & (open_bit | drivable_bit)) == open_bit
}

pub inline fn Network.far_end(self, port: Port) -> Port {
  arc = @arc(port)
  port_of(u32(low_bits(arc, @node_width)), Int((arc >> lane_shift) % lane_count))
}

pub inline fn Network.time(self, port: Port) -> u32 {
  // Nearly every map's times fit in its arcs, which saves a read from another part of memory.
  tail = if @time_width <= tail_width { @arc(port) >> time_shift } else { @tail(port) }
  u32(low_bits(tail, @time_width))
}

// Returns the number of the road at a port that has one.
pub inline fn Network.road(self, port: Port) -> Int {
  Int((((@tail(port) >> @time_width) << 32) | low_bits(@arc(port), 32)) >> @node_width)
}

inline fn Network.tail(self, port: Port) -> u64 {
  (@overflow.get(port) << tail_width) | (@arc(port) >> time_shift)
}

// Call this some time before `road`.
pub fn Network.prefetch_road(self, port: Port) { @overflow.prefetch(port) }

// Opens or closes the road at a port, in each direction that it may be driven.
pub fn Network.set_open(edit self, port: Port, is_open: Bool) {
  for end in [port, @far_end(port)] {
    edit arc = @arc(end)
    arc = if is_open and (arc & drivable_bit) != 0 { arc | open_bit } else { arc & ~open_bit }
  }
}
