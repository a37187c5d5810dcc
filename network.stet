// The roads as a search sees them: nodes that each have four ports, joined in pairs.
//
// A node is 32 bytes and is found by its number alone, so a search can fetch it ahead of time and
// read it with one load. Every junction is a node, and ports.stet adds more for those that have
// over four roads. A road has a port at both ends even if it's one-way, so it takes only two bits,
// a lane, to say which way a route leaves a node.

part proofs/network

import ./packed { PackedNumbers, low_bits }
import ./packed_time {
  TimeRoom, TimeWidth, pack_time, quick_width, room_for, room_for_any_time, slow_bit, unpack_time,
}

pub type Node = u32

const lane_width = 2
pub const lane_count = 1 << lane_width

// One of a node's ports.
pub type Lane = Int where 0 <= it < lane_count

// Ports are numbered through the whole network, node by node.
pub type Port = Int where 0 <= it < lane_count << 32

pub fn port_of(node: Node, lane: Lane) -> Port { lane_count * Int(node) + lane }

pub fn node_of(port: Port) -> Node { u32(port / lane_count) }

// What a port holds: the way into its node from the port at the far end. An unused port holds 0.
//
//   bits 0 to 31    the far node, with the start of the road's number in any bits that are left
//   bit 32          set if the way can be taken now
//   bit 33          set if it's a road that may be driven this way, when it isn't closed
//   bits 34 and 35  the far lane
//   bits 36 to 62   the start of the tail, which is enough for a quick road's time
//   bit 63          the tail's next bit, which is the slow bit on a map that has a slow road
//
// The tail is the packed time (packed_time.stet), in a room that's the same for the whole map, and
// then the rest of the road's number. What doesn't fit here is in the network's `overflow`.
pub type Arc = u64

pub const open_bit: Arc = 1 << 32
const drivable_bit: Arc = 1 << 33
pub const lane_shift = 34
pub const time_shift = lane_shift + lane_width

// How many of the tail's bits are in the arc.
const tail_width = 64 - time_shift

expect slow_bit == 1 << (tail_width - 1)

type NodeWidth = Int where 0 <= it <= 32

pub type Network {
  pub readonly nodes: List<[Arc; lane_count]>,
  // For each port, the bits of its tail that didn't fit in its arc.
  overflow: PackedNumbers,
  pub readonly node_width: NodeWidth,
  // Every time fits in this many bits.
  pub readonly time_width: TimeWidth,
  // Every packed time is given this many, which may be more than it needs so far.
  time_room: TimeRoom,
}
  claim room_for(@time_width) <= @time_room
  claim every port: Port {
    port < lane_count * @nodes.size or @overflow.value(port) == 0
  }
  // A node's number takes as many bits as it needs, and no more.
  claim @nodes.size <= 1 << @node_width
  claim @node_width == 0 or 1 << (@node_width - 1) < @nodes.size

// What a port holds, unpacked for claims.
pub spec data End {
  far: Int,
  time: Int,
  road: Int,
  is_open: Bool,
  is_drivable: Bool,
  // Whether the time's room has just the packed time, and then zeros.
  is_padded: Bool = true,
}

pub spec fn End.is_link(self) -> Bool { @is_open and not @is_drivable }

pub spec fn link_to(far: Int) -> End {
  End { far, time: 0, road: 0, is_open: true, is_drivable: false }
}

pub spec fn Network.port_count(self) -> Int { lane_count * @nodes.size }

pub spec fn Network.end(self, port: Int) -> End {
  opaque

  claim 0 <= result.far < lane_count << 32
    and 0 <= result.time < 1 << @time_width
    and result.road >= 0

  unpack(@arc_at(port), @overflow.value(port), @node_width, @time_width, @time_room)
}

pub spec fn Network.is_unused(self, port: Int) -> Bool {
  opaque

  claim if result { not @end(port).is_open and not @end(port).is_drivable }

  @arc_at(port) == 0 and @overflow.value(port) == 0
}

// Makes nodes with nothing between them.
pub fn Network.new(node_count: u32, road_count: u32, longest_time: u32) -> Network {
  claim result.nodes.size == node_count and longest_time < 1 << result.time_width
  claim every port: Port { result.is_unused(port) }

  node_width = (max(node_count, 1) - 1).bit_width()
  time_width = longest_time.bit_width()
  rest_of_road = max(road_count.bit_width() - (32 - node_width), 0)
  time_room = max(room_for(time_width), tail_width - rest_of_road)
  overflow_width = time_room + rest_of_road - tail_width
  Network {
    nodes: List.filled(node_count, [u64(0); lane_count]),
    overflow: PackedNumbers.new(lane_count * Int(node_count), overflow_width),
    node_width,
    time_width,
    time_room,
  }
}

// How many bits it takes to number the ports.
pub fn Network.port_width(self) -> Int { @node_width + lane_width }

// Joins two unused ports by an open road.
pub inline fn Network.add_road(
  edit self,
  from: Port,
  to: Port,
  number: u32,
  time: u32,
  is_one_way: Bool,
) {
  spec are_unused = from != to and (old self).is_unused(from) and (old self).is_unused(to)

  claim from < @port_count() and to < @port_count() and @differs_only_at(old self, from, to)
  claim if are_unused and time < 1 << @time_width {
    @end(to) == End { far: from, time, road: number, is_open: true, is_drivable: true }
      and @end(from)
        == End { far: to, time, road: number, is_open: not is_one_way, is_drivable: not is_one_way }
  }

  road = u64(number) << @node_width
  tail = ((road >> 32) << @time_room) | pack_time(time)
  shared = (tail <<% time_shift) | low_bits(road, 32)
  passable = open_bit | drivable_bit
  backward = if is_one_way { 0 } else { passable }
  @fill_in(to, shared | arc_from(from) | passable, tail >> tail_width)
  @fill_in(from, shared | arc_from(to) | backward, tail >> tail_width)
  proof if time < 1 << @time_width {
    road_unpacks(from, number, time, passable, @node_width, @time_width, @time_room)
    road_unpacks(to, number, time, backward, @node_width, @time_width, @time_room)
  }
}

inline fn Network.fill_in(edit self, port: Port, arc: Arc, overflow: u64) {
  claim port < @port_count() and @differs_only_at(old self, port, port)
  claim if (old self).is_unused(port) {
    @end(port) == unpack(arc, overflow, @node_width, @time_width, @time_room)
  }

  @set_arc(port, arc)
  @overflow.fill_in(port, overflow)
}

// Joins two unused ports of one junction by a link, which takes no time and is never closed.
pub fn Network.add_link(edit self, a: Port, b: Port) {
  claim a < @port_count() and b < @port_count() and @differs_only_at(old self, a, b)
  claim if a != b and (old self).is_unused(a) and (old self).is_unused(b) {
    @end(a) == link_to(b) and @end(b) == link_to(a)
  }

  @set_arc(a, arc_from(b) | open_bit)
  @set_arc(b, arc_from(a) | open_bit)
  proof link_unpacks(a, @node_width, @time_width, @time_room)
  proof link_unpacks(b, @node_width, @time_width, @time_room)
}

fn arc_from(far: Port) -> Arc { u64(node_of(far)) | (u64(far % lane_count) << lane_shift) }

fn Network.arc(self, port: Port) -> Arc { @nodes[node_of(port)][port % lane_count] }

inline fn Network.set_arc(edit self, port: Port, arc: Arc) {
  claim port < @port_count() and @differs_only_at(old self, port, port)
  claim every at: Port {
    @arc_at(at) == if at == port { arc } else { (old self).arc_at(at) }
  }

  @nodes[node_of(port)][port % lane_count] = arc
}

// Whether a vehicle can come in at this port.
pub fn Network.is_open(self, port: Port) -> Bool {
  claim result == @end(port).is_open

  (@arc(port) & open_bit) != 0
}

pub fn Network.is_link(self, port: Port) -> Bool {
  claim result == @end(port).is_link()

  (@arc(port) & (open_bit | drivable_bit)) == open_bit
}

pub inline fn Network.far_end(self, port: Port) -> Port {
  claim result == @end(port).far and port < @port_count()

  arc = @arc(port)
  port_of(u32(low_bits(arc, @node_width)), Int((arc >> lane_shift) % lane_count))
}

pub inline fn Network.time(self, port: Port) -> u32 {
  claim result == @end(port).time

  // Nearly every time fits in its arc, which saves a read from another part of memory.
  in_arc = @arc(port) >> time_shift
  proof quick_time_fits(@arc_at(port), @overflow.value(port), @time_width)
  if @time_width <= quick_width or in_arc < slow_bit { return u32(low_bits(in_arc, @time_width)) }
  u32(unpack_time(@tail(port), @time_width))
}

// Whether any road is slow, even a closed one.
pub fn Network.has_slow_road(self) -> Bool { @time_width > quick_width }

// Whether an open way into the node is by a slow road. That reads only the node.
pub inline fn Network.has_slow_way_into(self, node: Node) -> Bool {
  // On another map, the top of an arc may be part of a road's number.
  proved require @has_slow_road()
  claim result or every lane: Lane {
    end = @end(port_of(node, lane))
    if end.is_open { end.time < 1 << quick_width }
  }

  arcs = @nodes[node]
  var open_arcs: Arc = 0
  for k in 0..lane_count {
    open_arcs |= if (arcs[k] & open_bit) != 0 { arcs[k] } else { 0 }
  }

  (open_arcs >> time_shift) >= slow_bit
}

// Returns the number of the road at a port that has one.
pub inline fn Network.road(self, port: Port) -> Int {
  claim result == @end(port).road

  Int((((@tail(port) >> @time_room) << 32) | low_bits(@arc(port), 32)) >> @node_width)
}

inline fn Network.tail(self, port: Port) -> u64 {
  claim result == tail_of(@arc_at(port), @overflow.value(port))

  (@overflow.get(port) << tail_width) | (@arc(port) >> time_shift)
}

// Call this some time before `road`.
pub fn Network.prefetch_road(self, port: Port) { @overflow.prefetch(port) }

// Opens or closes the road at a port, in each direction that it may be driven.
pub fn Network.set_open(edit self, port: Port, is_open: Bool) {
  spec far = (old self).end(port).far

  claim @differs_only_at(old self, port, far)
  claim @end(port) == (old self).end(port).opened(is_open)
  claim @end(far) == (old self).end(far).opened(is_open)

  far_end = @far_end(port)
  @set_end_open(port, is_open)
  @set_end_open(far_end, is_open)
}

fn Network.set_end_open(edit self, port: Port, is_open: Bool) {
  claim @differs_only_at(old self, port, port)
  claim @end(port) == (old self).end(port).opened(is_open)

  arc = @arc(port)
  @set_arc(
    port,
    if is_open and (arc & drivable_bit) != 0 { arc | open_bit } else { arc & ~open_bit },
  )
  proof open_bit_is_apart(arc, @overflow.value(port), @node_width, @time_width, @time_room)
}

// Gives both ends of the road at a port a new time, which has to fit in `time_width`.
pub fn Network.set_time(edit self, port: Port, time: u32) {
  spec far = (old self).end(port).far

  require time < 1 << @time_width
  proved require @end(port).is_padded and @end(@end(port).far).is_padded

  claim @differs_only_at(old self, port, far)
  claim @end(port) == (old self).end(port).timed(time)
  claim @end(far) == (old self).end(far).timed(time)

  far_end = @far_end(port)
  @set_end_time(port, time)
  @set_end_time(far_end, time)
}

inline fn Network.set_end_time(edit self, port: Port, time: u32) {
  proved require time < 1 << @time_width and @end(port).is_padded
  claim @differs_only_at(old self, port, port)
  claim @end(port) == (old self).end(port).timed(time)

  change = pack_time(@time(port)) ^ pack_time(time)
  @set_arc(port, @arc(port) ^ (change <<% time_shift))

  // Nearly every change is within the arc, which saves a write to another part of memory.
  if (change >> tail_width) != 0 { @overflow.flip(port, change >> tail_width) }
  proof time_is_apart(
    (old self).arc_at(port),
    (old @overflow).value(port),
    time,
    @node_width,
    @time_width,
    @time_room,
  )
}

// Every time has to fit the new width. This takes constant time, except for the one call that first
// outgrows `time_room`.
pub fn Network.set_time_width(edit self, width: TimeWidth) {
  claim @time_width == width and @nodes.size == old @nodes.size
  claim every port: Port { @end(port).is_resized((old self).end(port), width) }

  if room_for(width) > @time_room { @make_room_for_any_time() }
  spec roomy = self
  @time_width = width
  prove every port: Port { @end(port).is_resized(roomy.end(port), width) } by {
    padding_is_apart(
      @arc_at(port),
      @overflow.value(port),
      width,
      @node_width,
      roomy.time_width,
      @time_room,
    )
  }
}

// Moves the rest of every road's number up, past the longest possible time.
fn Network.make_room_for_any_time(edit self) {
  claim @time_room == room_for_any_time and @nodes.size == old @nodes.size
  claim every port: Port { @end(port) == (old self).end(port) }

  port_count = lane_count * @nodes.size
  var overflow = PackedNumbers.new(port_count, @overflow.width + room_for_any_time - @time_room)
  for port in 0..port_count {
    invariant every at: Port {
      if at < port {
        unpack(@arc_at(at), overflow.value(at), @node_width, @time_width, room_for_any_time)
          == (old self).end(at)
      } else {
        @arc_at(at) == (old self).arc_at(at) and overflow.value(at) == 0
      }
    }

    tail = spread_out(@tail(port), @time_room)
    proof moved_road_unpacks(
      @arc_at(port),
      @overflow.value(port),
      @node_width,
      @time_width,
      @time_room,
    )
    @set_arc(port, with_tail(@arc(port), tail))
    overflow.fill_in(port, tail >> tail_width)
  }

  @overflow = overflow
  @time_room = room_for_any_time
}

fn spread_out(tail: u64, time_room: TimeRoom) -> u64 {
  ((tail >> time_room) << room_for_any_time) | low_bits(tail, time_room)
}

// The bits of the tail that don't fit are left for `overflow`.
fn with_tail(arc: Arc, tail: u64) -> Arc { low_bits(arc, time_shift) | (tail <<% time_shift) }

// Whether it's as open and drivable as before, and wholly the same if its time fits the new width.
pub spec fn End.is_resized(self, before: End, width: TimeWidth) -> Bool {
  @is_open == before.is_open
    and @is_drivable == before.is_drivable
    and (self == before or not before.is_padded or before.time >= 1 << width)
}

pub spec fn End.timed(self, time: Int) -> End { End { ..self, time } }

pub spec fn End.opened(self, is_open: Bool) -> End {
  End { ..self, is_open: is_open and @is_drivable }
}

pub spec fn Network.differs_only_at(self, before: Network, a: Int, b: Int) -> Bool {
  @nodes.size == before.nodes.size
    and @time_width == before.time_width
    and (every port: Port { port == a or port == b or @end(port) == before.end(port) })
    and every port: Port {
      port == a or port == b or @is_unused(port) == before.is_unused(port)
    }
}
