// How an arc unpacks, and why that gives back what was packed.

part of network

pub spec fn Network.arc_at(self, port: Int) -> Arc {
  if 0 <= port < @port_count() { @nodes[port / lane_count][port % lane_count] } else { 0 }
}

spec fn tail_of(arc: Arc, overflow: u64) -> u64 { (overflow <<% tail_width) | (arc >> time_shift) }

spec fn road_of(arc: Arc, tail: u64, node_width: FieldWidth, time_room: FieldWidth) -> u64 {
  (((tail >> time_room) <<% 32) | low_bits(arc, 32)) >> node_width
}

spec fn unpack(
  arc: Arc,
  overflow: u64,
  node_width: FieldWidth,
  time_width: FieldWidth,
  time_room: FieldWidth,
) -> End {
  opaque

  tail = tail_of(arc, overflow)
  End {
    far: lane_count * low_bits(arc, node_width) + (arc >> lane_shift) % lane_count,
    time: low_bits(tail, time_width),
    road: road_of(arc, tail, node_width, time_room),
    is_open: (arc & open_bit) != 0,
    is_drivable: (arc & drivable_bit) != 0,
    is_padded: low_bits(tail, time_room) == low_bits(tail, time_width),
  }
}

proof fn road_unpacks(
  far: Port,
  number: u32,
  time: u32,
  flags: Arc,
  node_width: FieldWidth,
  time_width: FieldWidth,
  time_room: FieldWidth,
) {
  spec road = u64(number) <<% node_width
  spec tail = ((road >> 32) <<% time_room) | u64(time)
  spec arc = (tail <<% time_shift) | low_bits(road, 32) | arc_from(far) | flags

  require node_of(far) < 1 << node_width, time < 1 << time_width, time_width <= time_room
  require flags == 0 or flags == (open_bit | drivable_bit)

  claim unpack(arc, tail >> tail_width, node_width, time_width, time_room)
    == End { far, time, road: number, is_open: flags != 0, is_drivable: flags != 0 }

  prove tail_of(arc, tail >> tail_width) == tail by bits
  prove low_bits(arc, node_width) == node_of(far) by bits
  prove (arc >> lane_shift) % lane_count == far % lane_count by bits
  prove low_bits(tail, time_width) == time by bits
  prove low_bits(tail, time_room) == time by bits
  prove (tail >> time_room) == (road >> 32) by bits
  prove low_bits(arc, 32) == (low_bits(road, 32) | u64(node_of(far))) by bits
  number_rejoins(number, node_of(far), node_width)
}

proof fn number_rejoins(number: u32, node: Node, node_width: FieldWidth) {
  spec road = u64(number) <<% node_width

  require node < 1 << node_width

  claim ((((road >> 32) <<% 32) | (low_bits(road, 32) | u64(node))) >> node_width) == number by bits
}

proof fn short_time_fits(arc: Arc, overflow: u64, width: FieldWidth) {
  claim if width <= tail_width {
    low_bits(tail_of(arc, overflow), width) == low_bits(arc >> time_shift, width)
  } by bits
}

proof fn link_unpacks(
  far: Port,
  node_width: FieldWidth,
  time_width: FieldWidth,
  time_room: FieldWidth,
) {
  spec arc = arc_from(far) | open_bit

  require node_of(far) < 1 << node_width

  claim unpack(arc, 0, node_width, time_width, time_room) == link_to(far)
}

proof fn open_bit_is_apart(
  arc: Arc,
  overflow: u64,
  node_width: FieldWidth,
  time_width: FieldWidth,
  time_room: FieldWidth,
) {
  spec end = unpack(arc, overflow, node_width, time_width, time_room)

  claim unpack(arc | open_bit, overflow, node_width, time_width, time_room)
    == End { ..end, is_open: true }
  claim unpack(arc & ~open_bit, overflow, node_width, time_width, time_room)
    == End { ..end, is_open: false }

  same_fields(arc, arc & ~open_bit, node_width)
}

proof fn same_fields(a: Arc, b: Arc, node_width: FieldWidth) {
  require (a | open_bit) == (b | open_bit)
  claim low_bits(a, node_width) == low_bits(b, node_width)
    and low_bits(a, 32) == low_bits(b, 32) by bits
  claim (a >> lane_shift) == (b >> lane_shift) and (a >> time_shift) == (b >> time_shift) by bits
  claim (a & drivable_bit) == (b & drivable_bit) by bits
}

proof fn time_is_apart(
  arc: Arc,
  overflow: u64,
  time: u32,
  node_width: FieldWidth,
  time_width: FieldWidth,
  time_room: FieldWidth,
) {
  spec end = unpack(arc, overflow, node_width, time_width, time_room)
  spec tail = tail_of(arc, overflow)
  spec change = u64(u32(low_bits(tail, time_width)) ^ time)
  spec new_arc = arc ^ (change <<% time_shift)
  spec new_overflow = overflow ^ (change >> tail_width)

  require time < 1 << time_width, time_width <= time_room

  claim end.time == low_bits(tail, time_width)
  claim unpack(new_arc, new_overflow, node_width, time_width, time_room) == end.timed(time)

  prove tail_of(new_arc, new_overflow) == (tail ^ change) by bits
  prove low_bits(tail ^ change, time_width) == time by bits
  prove ((tail ^ change) >> time_room) == (tail >> time_room) by bits
  prove (low_bits(tail ^ change, time_room) == time)
    == (low_bits(tail, time_room) == low_bits(tail, time_width)) by bits
  same_head(arc, new_arc, node_width)
}

proof fn padding_is_apart(
  arc: Arc,
  overflow: u64,
  new_width: FieldWidth,
  node_width: FieldWidth,
  time_width: FieldWidth,
  time_room: FieldWidth,
) {
  spec tail = tail_of(arc, overflow)

  require new_width <= time_room

  claim unpack(arc, overflow, node_width, new_width, time_room)
    .is_resized(unpack(arc, overflow, node_width, time_width, time_room), new_width)

  prove if low_bits(tail, time_room) < 1 << new_width {
    low_bits(tail, new_width) == low_bits(tail, time_room)
  } by bits
}

proof fn moved_road_unpacks(
  arc: Arc,
  overflow: u64,
  node_width: FieldWidth,
  time_width: FieldWidth,
  time_room: FieldWidth,
) {
  spec tail = tail_of(arc, overflow)
  spec moved = ((tail >> time_room) <<% 32) | low_bits(tail, time_room)

  require time_width <= time_room, (tail >> time_room) < 1 << 32

  claim unpack(with_tail(arc, moved), moved >> tail_width, node_width, time_width, 32)
    == unpack(arc, overflow, node_width, time_width, time_room)

  prove low_bits(moved, time_width) == low_bits(tail, time_width) by bits
  same_head(arc, with_tail(arc, moved), node_width)
}

proof fn same_head(a: Arc, b: Arc, node_width: FieldWidth) {
  require low_bits(a, time_shift) == low_bits(b, time_shift)
  claim low_bits(a, node_width) == low_bits(b, node_width)
    and low_bits(a, 32) == low_bits(b, 32) by bits
  claim (a >> lane_shift) % lane_count == (b >> lane_shift) % lane_count by bits
  claim (a & open_bit) == (b & open_bit) and (a & drivable_bit) == (b & drivable_bit) by bits
}

// For code that reads an arc's bits itself.
pub proof fn end_is_in_arc(network: Network, port: Port) {
  spec arc = network.arc_at(port)
  spec end = network.end(port)

  require network.time_width <= tail_width

  claim end.is_open == ((arc & open_bit) != 0)
  claim end.far == lane_count * low_bits(arc, network.node_width) + (arc >> lane_shift) % lane_count
  claim end.time == low_bits(arc >> time_shift, network.time_width)

  short_time_fits(arc, network.overflow.value(port), network.time_width)
}

// Whether the far end of each open port leads back to it.
pub spec fn Network.is_paired(self) -> Bool {
  opaque

  every port: Port {
    if @end(port).is_open { @end(@end(port).far).far == port }
  }
}
