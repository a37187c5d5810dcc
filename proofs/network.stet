// How an arc unpacks, and why that gives back what was packed.

part of network

pub spec fn Network.arc_at(self, port: Int) -> Arc {
  if 0 <= port < @port_count() { @nodes[port / lane_count][port % lane_count] } else { 0 }
}

spec fn tail_of(arc: Arc, overflow: u64) -> u64 { (overflow <<% tail_width) | (arc >> time_shift) }

spec fn road_of(arc: Arc, tail: u64, node_width: NodeWidth, time_room: TimeRoom) -> u64 {
  (((tail >> time_room) <<% 32) | low_bits(arc, 32)) >> node_width
}

spec fn unpack(
  arc: Arc,
  overflow: u64,
  node_width: NodeWidth,
  time_width: TimeWidth,
  time_room: TimeRoom,
) -> End {
  opaque

  tail = tail_of(arc, overflow)
  End {
    far: lane_count * low_bits(arc, node_width) + (arc >> lane_shift) % lane_count,
    time: unpack_time(tail, time_width),
    road: road_of(arc, tail, node_width, time_room),
    is_open: (arc & open_bit) != 0,
    is_drivable: (arc & drivable_bit) != 0,
    is_padded: low_bits(tail, time_room) == pack_time(u32(unpack_time(tail, time_width))),
  }
}

proof fn packed_time_fits(time: u32, time_width: TimeWidth, time_room: TimeRoom) {
  require time < 1 << time_width, room_for(time_width) <= time_room
  claim (pack_time(time) >> time_room) == 0 by bits
}

proof fn time_unpacks(tail: u64, time: u32, time_width: TimeWidth, time_room: TimeRoom) {
  require room_for(time_width) <= time_room
  claim if time < 1 << time_width and low_bits(tail, time_room) == pack_time(time) {
    unpack_time(tail, time_width) == time
  } by bits
}

proof fn room_is_apart(tail: u64, packed: u64, time_room: TimeRoom) {
  spec changed = tail ^ (low_bits(tail, time_room) ^ packed)

  require (packed >> time_room) == 0

  claim low_bits(changed, time_room) == packed by bits
  claim (changed >> time_room) == (tail >> time_room) by bits
}

proof fn road_unpacks(
  far: Port,
  number: u32,
  time: u32,
  flags: Arc,
  node_width: NodeWidth,
  time_width: TimeWidth,
  time_room: TimeRoom,
) {
  spec road = u64(number) <<% node_width
  spec tail = ((road >> 32) <<% time_room) | pack_time(time)
  spec arc = (tail <<% time_shift) | low_bits(road, 32) | arc_from(far) | flags

  require node_of(far) < 1 << node_width, time < 1 << time_width, room_for(time_width) <= time_room
  require (road >> 32) < 1 << (64 - time_room)
  require flags == 0 or flags == (open_bit | drivable_bit)

  claim unpack(arc, tail >> tail_width, node_width, time_width, time_room)
    == End { far, time, road: number, is_open: flags != 0, is_drivable: flags != 0 }

  prove tail_of(arc, tail >> tail_width) == tail by bits
  prove low_bits(arc, node_width) == node_of(far) by bits
  prove (arc >> lane_shift) % lane_count == far % lane_count by bits
  tail_splits(road >> 32, pack_time(time), time_room)
  time_unpacks(tail, time, time_width, time_room)
  prove low_bits(arc, 32) == (low_bits(road, 32) | u64(node_of(far))) by bits
  number_rejoins(number, node_of(far), node_width)
}

proof fn tail_splits(rest: u64, packed: u64, time_room: TimeRoom) {
  spec tail = (rest <<% time_room) | packed

  require rest < 1 << (64 - time_room), (packed >> time_room) == 0

  claim low_bits(tail, time_room) == packed and (tail >> time_room) == rest by bits
}

proof fn number_rejoins(number: u32, node: Node, node_width: NodeWidth) {
  spec road = u64(number) <<% node_width

  require node < 1 << node_width

  claim ((((road >> 32) <<% 32) | (low_bits(road, 32) | u64(node))) >> node_width) == number by bits
}

proof fn quick_time_fits(arc: Arc, overflow: u64, width: TimeWidth) {
  spec time = unpack_time(tail_of(arc, overflow), width)

  claim if width <= quick_width or (arc >> time_shift) < slow_bit {
    time == low_bits(arc >> time_shift, width)
  } by bits

  claim if time < slow_bit { time == low_bits(arc >> time_shift, min(width, quick_width)) } by bits
}

proof fn link_unpacks(
  far: Port,
  node_width: NodeWidth,
  time_width: TimeWidth,
  time_room: TimeRoom,
) {
  spec arc = arc_from(far) | open_bit

  require node_of(far) < 1 << node_width

  claim unpack(arc, 0, node_width, time_width, time_room) == link_to(far)
}

proof fn open_bit_is_apart(
  arc: Arc,
  overflow: u64,
  node_width: NodeWidth,
  time_width: TimeWidth,
  time_room: TimeRoom,
) {
  spec end = unpack(arc, overflow, node_width, time_width, time_room)

  claim unpack(arc | open_bit, overflow, node_width, time_width, time_room)
    == End { ..end, is_open: true }
  claim unpack(arc & ~open_bit, overflow, node_width, time_width, time_room)
    == End { ..end, is_open: false }

  same_fields(arc, arc & ~open_bit, node_width)
}

proof fn same_fields(a: Arc, b: Arc, node_width: NodeWidth) {
  require (a | open_bit) == (b | open_bit)
  claim low_bits(a, node_width) == low_bits(b, node_width)
    and low_bits(a, 32) == low_bits(b, 32) by bits
  claim (a >> lane_shift) == (b >> lane_shift) and (a >> time_shift) == (b >> time_shift) by bits
  claim (a & drivable_bit) == (b & drivable_bit) by bits
}

proof fn time_is_apart(
  arc: Arc,
  overflow: u64,
  time: u32,
  node_width: NodeWidth,
  time_width: TimeWidth,
  time_room: TimeRoom,
) {
  spec end = unpack(arc, overflow, node_width, time_width, time_room)
  spec tail = tail_of(arc, overflow)
  spec change = pack_time(u32(unpack_time(tail, time_width))) ^ pack_time(time)
  spec new_arc = arc ^ (change <<% time_shift)
  spec new_overflow = overflow ^ (change >> tail_width)

  require time < 1 << time_width, room_for(time_width) <= time_room, end.is_padded

  claim end.time == unpack_time(tail, time_width)
  claim unpack(new_arc, new_overflow, node_width, time_width, time_room) == end.timed(time)

  prove tail_of(new_arc, new_overflow) == (tail ^ change) by bits
  packed_time_fits(time, time_width, time_room)
  room_is_apart(tail, pack_time(time), time_room)
  time_unpacks(tail ^ change, time, time_width, time_room)
  same_head(arc, new_arc, node_width)
}

proof fn padding_is_apart(
  arc: Arc,
  overflow: u64,
  new_width: TimeWidth,
  node_width: NodeWidth,
  time_width: TimeWidth,
  time_room: TimeRoom,
) {
  spec tail = tail_of(arc, overflow)

  require room_for(new_width) <= time_room

  claim unpack(arc, overflow, node_width, new_width, time_room)
    .is_resized(unpack(arc, overflow, node_width, time_width, time_room), new_width)

  time_unpacks(tail, u32(unpack_time(tail, time_width)), new_width, time_room)
}

proof fn moved_road_unpacks(
  arc: Arc,
  overflow: u64,
  node_width: NodeWidth,
  time_width: TimeWidth,
  time_room: TimeRoom,
) {
  spec tail = tail_of(arc, overflow)
  spec moved = ((tail >> time_room) <<% room_for_any_time) | low_bits(tail, time_room)

  require room_for(time_width) <= time_room, (tail >> time_room) < 1 << (64 - room_for_any_time)

  claim unpack(
    with_tail(arc, moved),
    moved >> tail_width,
    node_width,
    time_width,
    room_for_any_time,
  ) == unpack(arc, overflow, node_width, time_width, time_room)

  prove unpack_time(moved, time_width) == unpack_time(tail, time_width) by bits
  same_head(arc, with_tail(arc, moved), node_width)
}

proof fn same_head(a: Arc, b: Arc, node_width: NodeWidth) {
  require low_bits(a, time_shift) == low_bits(b, time_shift)
  claim low_bits(a, node_width) == low_bits(b, node_width)
    and low_bits(a, 32) == low_bits(b, 32) by bits
  claim (a >> lane_shift) % lane_count == (b >> lane_shift) % lane_count by bits
  claim (a & open_bit) == (b & open_bit) and (a & drivable_bit) == (b & drivable_bit) by bits
}

// For code that reads an arc's bits itself.
pub proof fn end_is_in_arc(network: Network, port: Port) {
  spec arc = network.arc_at(port)
  spec end = network.end(port)

  claim end.is_open == ((arc & open_bit) != 0)
  claim end.far == lane_count * low_bits(arc, network.node_width) + (arc >> lane_shift) % lane_count
  claim if end.time < 1 << quick_width {
    end.time == low_bits(arc >> time_shift, min(network.time_width, quick_width))
  }

  quick_time_fits(arc, network.overflow.value(port), network.time_width)
}

// Whether the far end of each open port leads back to it.
pub spec fn Network.is_paired(self) -> Bool {
  opaque

  every port: Port {
    if @end(port).is_open { @end(@end(port).far).far == port }
  }
}
