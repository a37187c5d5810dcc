// The queue of a search by waves, which gives up all of its labels below a limit at once.
//
// It's in no order, and a label never moves, so a quicker route is just written over the old one at
// the position that the table has for it. A wave is found by comparing every label, eight at a
// time.

import masks
import ./label_table { Position }
import ./labels { Label, generation_bits, node_bits }
import ./rows { bits_where, row_size }

// This is greater than every label, and has bits that none has.
const vacant: Label = u64.max_value()

// As many labels as a word has bits.
const block_size = 64

const position_count = Int(u16.max_value()) + 1

pub type WaveQueue {
  labels: List<Label> = [],
  // The first `free_count` of these are the vacant positions.
  free: List<Position> = [],
  free_count: Int = 0,
  // The most labels that there have been at once. No later position has been used.
  most_used: Int = 0,
}

pub fn WaveQueue.new() -> WaveQueue { WaveQueue {} }

pub fn WaveQueue.clear(edit self) {
  @labels.clear()
  @free.clear()
  @free_count = 0
  @most_used = 0
}

// How many positions there are, which is the most that `take_below` looks at.
pub fn WaveQueue.capacity(self) -> Size { @labels.size }

// Returns false if a Position couldn't number this many more labels.
pub fn WaveQueue.make_room(edit self, more: Size) -> Bool {
  while @free_count < more {
    start = @labels.size
    if start == position_count { return false }
    @labels.grow_by(block_size, vacant)
    @free.grow_by(block_size, 0)

    // The new positions go under the others, so that they're only used if they're needed.
    @free.copy_items(0, block_size, @free_count)
    for offset, edit position in @free[..block_size] {
      position = u16(start + block_size - 1 - offset)
    }

    @free_count += block_size
  }

  true
}

// Call `make_room` first.
pub inline fn WaveQueue.push(edit self, label: Label) -> Position {
  @free_count -= 1
  position = @free[@free_count]
  @labels[position] = label
  position
}

// Replaces the node's label if that's still waiting at `position`, and otherwise queues it again.
pub inline fn WaveQueue.lower(edit self, position: Position, label: Label) -> Position {
  if ((@labels[position] ^ label) & (node_bits | generation_bits)) != 0 { return @push(label) }
  @labels[position] = label
  position
}

// Removes and visits each label below the limit. It returns the least label that the queue had.
pub inline fn WaveQueue.take_below(edit self, limit: Label, visit: fn(Label)) -> Label? {
  var least = [vacant; row_size], start: Size = 0
  @most_used = max(@most_used, @labels.size - @free_count)
  while start < @most_used {
    edit block = @labels[start..start + block_size]
    var due: u64 = 0
    for row in 0..block_size / row_size {
      for k in 0..row_size { least[k] = min(least[k], block[row_size * row + k]) }
      due |= u64(bits_where(k => block[row_size * row + k] < limit)) << (row_size * row)
    }

    while due != 0 {
      offset = masks.first_set_bit(due)
      due = masks.clear_first_set_bit(due)
      @free[@free_count] = u16(start + offset)
      @free_count += 1
      visit(replace(edit block[offset], vacant))
    }

    start += block_size
  }

  var lowest = vacant
  for k in 0..row_size { lowest = min(lowest, least[k]) }
  if lowest == vacant { none } else { lowest }
}
