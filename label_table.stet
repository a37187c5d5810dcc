// The best label and the queue position of each node that a search by waves has reached.
//
// It works as scratch.stet's table does: a small hash table with linear probing, and then an array
// with a slot for every node. But a slot here is one word, which is the label stamped with the
// generation.
//
// That leaves the generation only nine bits, and a wrap has to clear every slot. So only the hash
// table's generation advances. The array is emptied by erasing just the slots that a search used.

import cpu/simd
import cpu/simd512
import ./labels { Label, generation_bits, lane_bits, node_bits, node_in, node_limit }
import ./network { Node }
import ./rows { bits_where, row_size }
import ./scratch { HashLimit, Storage }

pub type Position = u16

// No search has generation 0, so a slot of 0 is empty for all of them.
pub const max_generation = Int(generation_bits / node_limit)
pub type Generation = Int where 1 <= it <= max_generation

// 2^32 divided by the golden ratio. The hash multiplies by this, or by one of its powers.
const first_multiplier: u32 = 0x9e37_79b9

// How many collisions beyond its allowance a new multiplier may cause, and a well-tried one.
const starting_credit = 100
const most_credit = 20_000

// Either storage. The array is a hash table whose hash is the node's own number, so one loop serves
// both.
type Slots {
  words: List<u64>,
  positions: List<Position>,
  multiplier: u32,
  shift: Int where 0 <= it < 32,
  // The generation, already moved to its place in a word.
  stamp: u64 = node_limit,
} where words.size > 0 and positions.size == words.size
  claim @stamp <= generation_bits and @stamp % node_limit == 0
  // No slot is stamped with a generation that's still to come.
  claim every word in @words { (word & generation_bits) <= @stamp }

fn Slots.new(width: Int, multiplier: u32, shift: Int) -> Slots {
  size = 1 << width
  Slots {
    words: List.filled(size, u64(0)),
    positions: List.filled(size, u16(0)),
    multiplier,
    shift,
  }
}

// It stays at most half full, so probes are short and always end at an empty slot.
fn Slots.hashed(limit: HashLimit) -> Slots {
  width = u64(max(2 * limit - 1, 1)).bit_width()
  Slots.new(width, first_multiplier, 32 - width)
}

// The size is rounded up, but the system only has to supply the pages that searches touch.
fn Slots.direct(node_count: Size) -> Slots { Slots.new(u64(node_count - 1).bit_width(), 1, 0) }

// Empties every slot, in constant time unless the generation wraps.
fn Slots.advance(edit self, last_generation: Generation) {
  claim every word in @words { not @is_current(word) }

  if @stamp >= last_generation * node_limit {
    // The numbers are about to be used again, which would revive the slots that have them.
    @words.fill(0)
    @stamp = 0
  }

  @stamp += node_limit
}

// Empties every slot, given the nodes that an array has.
fn Slots.erase(edit self, nodes: [Node]) {
  for node in nodes { @words[node] = 0 }
}

fn stamped(word: u64, stamp: u64) -> u64 {
  claim if stamp <= generation_bits and stamp % node_limit == 0 {
    (result & generation_bits) == stamp
  } by bits

  (word & ~generation_bits) | stamp
}

fn Slots.is_current(self, word: u64) -> Bool { (word & generation_bits) == @stamp }

// Returns the first slot to try for the label's node.
inline fn Slots.home(self, label: Label) -> u64 {
  (((label & node_bits) * u64(@multiplier)) >> @shift) & u64(@words.size - 1)
}

pub type LabelTable {
  hash_limit: HashLimit,
  last_generation: Generation,
  pub readonly storage: Storage = :hashed,
  // The storage that's in use, and the other. They're swapped on a move.
  slots: Slots,
  spare: Slots,
  // The nodes that are in the array.
  to_erase: List<Node> = [],
  // How many nodes this search has reached.
  pub readonly size: Int = 0,
  collision_credit: Int = starting_credit,
}

// Tests pass a small `last_generation`, to make the number wrap soon.
pub fn LabelTable.new(
  hash_limit: HashLimit,
  last_generation: Generation = max_generation,
) -> LabelTable {
  LabelTable {
    hash_limit,
    last_generation,
    slots: Slots.hashed(hash_limit),
    spare: Slots.direct(1),
  }
}

// Forgets every node, and goes back to hashing.
pub fn LabelTable.reset(edit self) {
  claim @storage is :hashed and @size == 0
  claim every node: Node { @find(node) is none }

  @leave_array()
  @slots.advance(@last_generation)
  @review_multiplier()
  @size = 0
}

// Empties the array, if it's in use. The table then needs a `reset`.
pub fn LabelTable.leave_array(edit self) {
  if @storage is :hashed { return }
  @slots.erase(@to_erase)
  @to_erase.clear()
  swap(edit @slots, edit @spare)
  @storage = :hashed
}

// Where junctions are numbered in rows, one multiplier may give a search no collisions at all, and
// another may give it so many that it takes half as long again. So a multiplier is replaced unless
// it collides a quarter as often as a random hash would. That's free while the table is empty, and
// it only changes which slots are used.
fn LabelTable.review_multiplier(edit self) {
  hashed = min(@size, @hash_limit)
  allowance = hashed * hashed / (2 * @slots.words.size) / 4
  @collision_credit = min(@collision_credit + allowance, most_credit)
  if @collision_credit < 0 {
    @slots.multiplier = @slots.multiplier *% first_multiplier
    @collision_credit = starting_credit
  }
}

// Moves to the array for the rest of this search, unless this many more nodes are sure to fit.
pub fn LabelTable.make_room(edit self, more: Size, node_count: Size) {
  if @storage is :hashed and @size + more > @hash_limit { @move_to_direct(node_count) }
}

fn LabelTable.move_to_direct(edit self, node_count: Size) {
  if @spare.words.size < node_count { @spare = Slots.direct(node_count) }
  for index, word in @slots.words {
    if not @slots.is_current(word) { continue }
    @spare.words[node_in(word)] = stamped(word, @spare.stamp)
    @spare.positions[node_in(word)] = @slots.positions[index]
    @to_erase.push(node_in(word))
  }

  swap(edit @slots, edit @spare)
  @storage = :direct
}

// Returns the slot that has the label's node, or else the empty one where it belongs.
pub inline fn LabelTable.locate(self, label: Label) -> u64 {
  var index = @slots.home(label)
  while @is_used(index) and node_in(@slots.words[index]) != node_in(label) {
    index = (index + 1) & u64(@slots.words.size - 1)
  }

  index
}

pub inline fn LabelTable.is_used(self, index: u64) -> Bool {
  @slots.is_current(@slots.words[index])
}

pub inline fn LabelTable.label(self, index: u64) -> Label { @slots.words[index] & ~generation_bits }

// Returns where the node was last queued. It may have left the queue since then.
pub inline fn LabelTable.position(self, index: u64) -> Position { @slots.positions[index] }

pub inline fn LabelTable.find(self, node: Node) -> Label? {
  index = @locate(node)
  if @is_used(index) { @label(index) } else { none }
}

// Fills an empty slot that `locate` gave for this label. Call `make_room` before that.
pub inline fn LabelTable.add(edit self, index: u64, label: Label, position: Position) {
  @replace(index, label, position)
  @size += 1
  if @storage is :direct { @to_erase.push(node_in(label)) }
  if index != @slots.home(label) { @collision_credit -= 1 }
}

pub inline fn LabelTable.replace(edit self, index: u64, label: Label, position: Position) {
  @slots.words[index] = stamped(label, @slots.stamp)
  @slots.positions[index] = position
}

// Sets a bit for each label, unless its node's first slot has that very label or a quicker one.
// That rules out most labels without a branch, and the rest are left for `locate`.
pub simd fn LabelTable.mark_promising(self, labels: [Label], edit marks: [u8]) {
  require labels.size == row_size * marks.size

  simd512.enable()
  simd.enable_gathers()
  for at, edit mark in marks {
    var tried = [u64(0); row_size], known = [u64(0); row_size]
    for k in 0..row_size { tried[k] = labels[row_size * at + k] | @slots.stamp }
    for k in 0..row_size { known[k] = @slots.words[@slots.home(tried[k])] }
    mark = bits_where(k => {
      is_unknown = ((tried[k] ^ known[k]) & (node_bits | generation_bits)) != 0
      is_unknown | ((tried[k] <= (known[k] | lane_bits)) & (tried[k] != known[k]))
    })
  }
}
