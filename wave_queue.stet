// The queue of a search by waves, which gives up all of its labels below a limit at once.
//
// It's in no order, and a label never moves, so a quicker route is just written over the old one at
// the position that the table has for it. A wave is found by comparing every label, eight at a
// time.

part proofs/wave_queue

import masks
import ./wave_labels { Label, generation_bits, is_unstamped, node_bits, node_in }
import ./wave_rows { Column, bits_where, row_size }
import ./wave_table { Position }

// This is greater than every label, and has bits that none has.
const vacant: Label = u64.max_value()

// As many labels as a word has bits.
const block_size = 64

const position_count = Int(u16.max_value()) + 1

pub type WaveQueue {
  labels: List<Label> = [],
  // The first `free_count` of these are the vacant positions.
  free: List<Position> = [],
  free_count: Int = 0,
  // The most labels that there have been at once. No later position has been used.
  most_used: Int = 0,
}
  claim @free.size == @labels.size <= position_count and @labels.size % block_size == 0
  claim are_free(@labels, @free, @free_count)
  claim 0 <= @most_used <= @labels.size
  claim are_unused(@labels, @free, max(@most_used, @labels.size - @free_count))

pub spec fn WaveQueue.has(self, label: Label) -> Bool {
  opaque

  label != vacant and @labels.has(label)
}

pub fn WaveQueue.new() -> WaveQueue { WaveQueue {} }

pub fn WaveQueue.clear(edit self) {
  claim every label: Label { not @has(label) }

  @labels.clear()
  @free.clear()
  @free_count = 0
  @most_used = 0
}

// How many positions there are, which is the most that `take_below` looks at.
pub fn WaveQueue.capacity(self) -> Size { @labels.size }

// Returns false if a Position couldn't number this many more labels.
pub fn WaveQueue.make_room(edit self, more: Size) -> Bool {
  claim every label: Label { @has(label) == (old self).has(label) }

  while @free_count < more {
    if @labels.size == position_count { return false }
    @add_block()
  }

  true
}

fn WaveQueue.add_block(edit self) {
  proved require @labels.size < position_count
  claim every label: Label { @has(label) == (old self).has(label) }

  start = @labels.size
  @labels.grow_by(block_size, vacant)
  @free.grow_by(block_size, 0)

  // The new positions go under the others, so that they're only used if they're needed.
  @free.copy_items(0, block_size, @free_count)
  for offset in 0..block_size { @free[offset] = u16(start + block_size - 1 - offset) }
  @free_count += block_size
}

// Call `make_room` first.
pub inline fn WaveQueue.push(edit self, label: Label) -> Position {
  claim if is_unstamped(label) { @has(label) }
  claim every other: Label { other == label or @has(other) == (old self).has(other) }

  @free_count -= 1
  position = @free[@free_count]
  prove position < max(@most_used, @labels.size - @free_count)
    or @free[@labels.size - 1 - position] == position
  @labels[position] = label
  position
}

// Replaces the node's label if that's still waiting at `position`, and otherwise queues it again.
pub inline fn WaveQueue.lower(edit self, position: Position, label: Label) -> Position {
  proved require is_unstamped(label)
  claim @has(label)
  claim every other: Label {
    if @has(other) { other == label or (old self).has(other) }
  }

  claim every other: Label {
    if (old self).has(other) { @has(other) or node_in(other) == node_in(label) }
  }

  if not is_for_same_node(@labels[position], label) { return @push(label) }
  @labels[position] = label
  position
}

inline fn is_for_same_node(waiting: Label, label: Label) -> Bool {
  claim if result and is_unstamped(label) {
    waiting != vacant and node_in(waiting) == node_in(label)
  } by bits

  ((waiting ^ label) & (node_bits | generation_bits)) == 0
}

// Moves each label below the limit to `wave`. It returns the least label that the queue had.
pub inline fn WaveQueue.take_below(edit self, limit: Label, edit wave: List<Label>) -> Label? {
  claim every label: Label { @has(label) == ((old self).has(label) and label >= limit) }
  claim every label in wave { (old self).has(label) and label < limit }
  claim every label: Label {
    if (old self).has(label) and label < limit { wave.has(label) }
  }

  claim every label: Label {
    if (old self).has(label) { result is some(first) and first <= label }
  }

  wave.clear()
  var least = [vacant; row_size], start: Size = 0
  @most_used = max(@most_used, @labels.size - @free_count)
  while start < @most_used {
    invariant start % block_size == 0 and @labels.size - @free_count <= @most_used
    invariant has_taken(old @labels, @labels, wave, limit, start)
    invariant every at in 0..start { least[at % row_size] <= (old @labels)[at] }

    due = scan_block(@labels[start..start + block_size], limit, edit least)
    @take_due(start, due, edit wave)
    start += block_size
  }

  var lowest = vacant
  for k in 0..row_size { lowest = min(lowest, least[k]) }
  if lowest == vacant { none } else { lowest }
}

// Returns a bit for each label below the limit, and keeps the least label of each column.
inline fn scan_block(block: [Label], limit: Label, edit least: [Label; row_size]) -> u64 {
  proved require block.size == block_size
  claim every at, label in block {
    has_bit(result, at) == (label < limit) and least[at % row_size] <= label
  }

  claim every k in 0..row_size { least[k] <= (old least)[k] }

  var due: u64 = 0
  for row in 0..block_size / row_size {
    invariant every at, label in block {
      has_bit(due, at) == (at < row_size * row and label < limit)
    }

    invariant every at in 0..row_size * row { least[at % row_size] <= block[at] }

    due = with_row(due, row, scan_row(block, row_size * row, limit, edit least))
  }

  due
}

inline fn scan_row(block: [Label], start: Size, limit: Label, edit least: [Label; row_size]) -> u8 {
  proved require start + row_size <= block.size
  claim every at in start..start + row_size { has_bit(result, at - start) == (block[at] < limit) }
  claim every k in 0..row_size { least[k] == min((old least)[k], block[start + k]) }

  for k in 0..row_size { least[k] = min(least[k], block[start + k]) }
  bits_where(k => block[start + k] < limit)
}

inline fn with_row(bits: u64, row: Column, mark: u8) -> u64 {
  claim every at in 0..64 {
    has_bit(result, at) == (has_bit(bits, at) or has_bit(mark, at - row_size * row))
  }

  bits | (u64(mark) << (row_size * row))
}

// Moves the labels whose bits are set from the block at `start` to the wave.
inline fn WaveQueue.take_due(edit self, start: Size, due: u64, edit wave: List<Label>) {
  proved require start + block_size <= @labels.size and @labels.size - @free_count <= @most_used
  proved require every at, label in @labels {
    if has_bit(due, at - start) { label != vacant }
  }

  claim @free_count >= old @free_count
  claim has_moved(old @labels, @labels, old wave, wave, start, due, 0)

  var left = due
  while left != 0 {
    invariant @free_count >= old @free_count and every k in 0..64 {
      if has_bit(left, k) { has_bit(due, k) }
    }

    invariant has_moved(old @labels, @labels, old wave, wave, start, due, left)

    position = start + masks.first_set_bit(left)
    left = masks.clear_first_set_bit(left)
    @free[@free_count] = u16(position)
    @free_count += 1
    wave.push(replace(edit @labels[position], vacant))
  }
}
