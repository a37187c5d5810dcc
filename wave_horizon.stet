// Decides how far each wave goes.
//
// A wave spans about one road's time past the least time in the queue. A longer span would expand
// more nodes too early, and a shorter one would make more waves.

import ./network { Network, Node, lane_count, port_of }
import ./wave_labels { time_limit }

// A wave of fewer nodes than this spends most of its time on overhead.
const thin_wave = 4

pub type Horizon {
  // The next wave is every queued node whose time is no later than this.
  pub readonly time: Int,
  // The farthest that the waves can go. Any quick road's time can be added to this
  // without overflowing a label.
  pub readonly latest_safe: Int,
  // The time of a typical road near the latest waves.
  span: u32,
}
  claim @time <= @latest_safe

// For a search from `goal`, on a map whose quick roads each take less than `quick_time_limit`.
pub fn Horizon.new(network: Network, goal: Node, quick_time_limit: Int) -> Horizon {
  claim result.latest_safe == time_limit - 1 - quick_time_limit

  latest_safe = time_limit - 1 - quick_time_limit
  span = typical_time(network, goal)
  Horizon { time: min(span_after(1, span), latest_safe), latest_safe, span }
}

// Moves on past a wave of `wave_size` nodes. It's given the node that was first in the queue, and
// that node's time.
pub inline fn Horizon.advance(
  edit self,
  network: Network,
  first: Node,
  earliest: Int,
  wave_size: Size,
) {
  // Roads are longer in some parts of a map, so the span is a running mean of nearby ones.
  if wave_size > 0 {
    @span = u32((7 * Int(@span) + typical_time(network, first)) / 8)
  }

  @time = min(earliest + span_after(wave_size, @span), @latest_safe)
}

// A thin wave costs more than any work that a wider one might waste.
fn span_after(wave_size: Size, span: u32) -> Int {
  if wave_size < thin_wave { 2 * Int(span) } else { span }
}

// Returns the time of one of a node's two middling roads, so that an odd one out doesn't count.
fn typical_time(network: Network, node: Node) -> u32 {
  var times = [u32(0); lane_count]
  for lane in 0..lane_count { times[lane] = network.time(port_of(node, lane)) }
  min(max(times[0], times[2]), max(times[1], times[3]))
}

test "it spans a typical road, or two after a thin wave, and stops where a label is safe" {
  var network = Network.new(2, 4, 900)
  for lane, time in [u32(1), 10, 10, 900] {
    network.add_road(port_of(0, lane), port_of(1, lane), u32(lane), time, false)
  }

  var horizon = Horizon.new(network, 0, 1024)
  expect horizon.time == 20
  horizon.advance(network, 1, 100, thin_wave)
  expect horizon.time == 110
  horizon.advance(network, 1, 200, thin_wave - 1)
  expect horizon.time == 220
  horizon.advance(network, 1, time_limit - 1030, thin_wave)
  expect horizon.time == time_limit - 1025
}
