// A label is how the waves hold a route from a node to the incident. It's one word, so that eight
// can be handled at once.
//
//   bits 0 to 24    the node
//   bits 25 to 33   0, except in a WaveTable, which keeps its generation there
//   bits 34 and 35  the lane by which the route leaves the node
//   bits 36 to 63   the route's time
//
// The time is at the top, so labels compare by it. Each field is where an Arc has it, so one
// addition extends a route by an arc.

import ./network { Lane, Node, lane_count, lane_shift, time_shift }

pub type Label = u64

pub const node_limit = 1 << 25
pub const time_limit = 1 << (64 - time_shift)

pub const node_bits: Label = node_limit - 1
pub const generation_bits: Label = (1 << lane_shift) - node_limit
pub const lane_bits: Label = (lane_count - 1) << lane_shift
pub const time_bits: Label = ~(node_bits | generation_bits | lane_bits)

pub fn new_label(node: Node, time: Int) -> Label {
  require node < node_limit, 0 <= time < time_limit
  claim node_in(result) == node and time_in(result) == time and is_unstamped(result)
  claim if node == 0 { result == time << time_shift }

  (u64(time) << time_shift) | u64(node)
}

pub fn node_in(label: Label) -> Node { u32(label & node_bits) }

pub fn lane_in(label: Label) -> Lane { Int((label & lane_bits) >> lane_shift) }

pub fn time_in(label: Label) -> Int { Int(label >> time_shift) }

pub spec fn is_unstamped(label: Label) -> Bool { (label & generation_bits) == 0 }
