// How a road's time is packed, so that nearly every time can be read from its Arc alone.
//
// A road is slow if its time is 2^27 or more, and otherwise it's quick. `pack_time` makes this:
//
//   bits 0 to 26    the time's low bits, which are all of a quick time
//   bit 27          set if the road is slow
//   bits 28 to 32   the rest of a slow time
//
// An Arc has room for bits 0 to 27, and the rest are in another part of memory. So the slow bit
// spares every quick road a read of that part, even on a map that has slow ones.
//
// A time's width is how many bits it takes as a plain number. Its room is how many it's given once
// it's packed.

import ./packed { low_bits }

pub const max_time_width = 32
pub type TimeWidth = Int where 0 <= it <= max_time_width

// The widest that a quick time can be.
pub const quick_width = 27

pub const slow_bit: u64 = 1 << quick_width
const rest_shift = quick_width + 1

// A slow time needs one more bit than its width, which is the slow bit.
pub const room_for_any_time = max_time_width + 1
pub type TimeRoom = Int where 0 <= it <= room_for_any_time

pub fn room_for(width: TimeWidth) -> TimeRoom { width + Int(width > quick_width) }

pub fn pack_time(time: u32) -> u64 {
  rest = u64(time) >> quick_width
  if rest == 0 {
    u64(time)
  } else {
    (rest << rest_shift) | slow_bit | low_bits(time, quick_width)
  }
}

// `packed` may have other bits above the room for a time of this width.
pub fn unpack_time(packed: u64, width: TimeWidth) -> u64 {
  rest = if (packed & slow_bit) == 0 { 0 } else { packed >> rest_shift }
  low_bits((rest << quick_width) | low_bits(packed, quick_width), width)
}

test pack_time {
  0x7ff_ffff  => 0x7ff_ffff
  0x800_0000  => 0x1800_0000
  0xffff_ffff => 0x1_ffff_ffff
}
