// The best label and the queue position of each node that a search by waves has reached.
//
// It's a hash table and then an array, as tables.stet describes. A slot is one word, which is the
// label stamped with the generation. A probe tries a few slots in a row, and then follows a second
// hash.
//
// The word leaves the generation only nine bits, and a wrap has to clear every slot. So only a wide
// search advances the generation of the array, or of a hash table that its caller made large. After
// a short one, just the slots that it used are erased.

part proofs/wave_table

import cpu/simd
import cpu/simd512
import ./network { Node }
import ./tables { Storage, TableLimit }
import ./wave_labels {
  Label, generation_bits, lane_bits, node_bits, node_in, node_limit, is_unstamped, time_in,
}
import ./wave_rows { bits_where, is_marked, row_size }

pub type Position = u16

// What the table has for a node.
pub data TableEntry { label: Label, position: Position }
pub type TableEntries = SpecMap<Node, TableEntry>

pub spec fn TableEntry.of(word: u64, position: Position) -> TableEntry {
  TableEntry { label: word & ~generation_bits, position }
}

// No search has generation 0, so a slot of 0 is empty for all of them.
pub const max_generation = Int(generation_bits / node_limit)
pub type Generation = Int where 1 <= it <= max_generation

// 2^32 divided by the golden ratio. The hash multiplies by this, or by one of its powers.
const first_multiplier: u32 = 0x9e37_79b9

// The same for 2^64, which the second hash always uses.
const scatter_multiplier: u64 = 0x9e37_79b9_7f4a_7c15

// A probe starts with this many slots in a row, which are usually in one line of the cache.
const near_tries = 4

// How many collisions beyond its allowance a new multiplier may cause, and a well-tried one.
const starting_credit = 100
const most_credit = 20_000

// A search is short if it uses no more than one in this many of its storage's slots.
const slots_per_short_node = 256

// A hash table with up to this many slots is quick enough for any search to clear.
const small_table_size = 65_536

// Either storage. The array is a hash table whose hash is the node's own number, so one loop serves
// both.
type Slots {
  words: List<u64>,
  positions: List<Position>,
  multiplier: u32,
  shift: Int where 0 <= it < 32,
  // The generation, already moved to its place in a word.
  stamp: u64 = node_limit,
  indexes: ProofOnly<SpecMap<Node, Size>> = proof_only(SpecMap()),
} where words.size > 0 and positions.size == words.size
  claim (@words.size & (@words.size - 1)) == 0
  claim 0 < @stamp <= generation_bits and @stamp % node_limit == 0
  // No slot is stamped with a generation that's still to come.
  claim every word in @words { (word & generation_bits) <= @stamp }
  // Each node has one slot, and a probe from its home meets no empty slot before that.
  claim are_indexed(@words, @stamp, @indexes)
  claim have_no_gaps(@words, @stamp, @multiplier, @shift)

fn Slots.new(width: Int, multiplier: u32, shift: Int) -> Slots {
  claim result.is_empty() and result.multiplier == multiplier and result.shift == shift

  size = 1 << width
  Slots {
    words: List.filled(size, u64(0)),
    positions: List.filled(size, u16(0)),
    multiplier,
    shift,
  }
}

// It stays at most half full, so probes are short and always end at an empty slot.
fn Slots.hashed(limit: TableLimit) -> Slots {
  width = u64(max(2 * limit - 1, 1)).bit_width()
  Slots.new(width, first_multiplier, 32 - width)
}

// The size is rounded up, but the system only has to supply the pages that searches touch.
fn Slots.direct(node_count: Size) -> Slots { Slots.new(u64(node_count - 1).bit_width(), 1, 0) }

// Empties every slot, in constant time unless the generation wraps.
fn Slots.advance(edit self, last_generation: Generation) {
  claim @is_empty()

  if @stamp >= last_generation * node_limit {
    // The numbers are about to be used again, which would revive the slots that have them.
    @words.fill(0)
    @stamp = 0
  }

  @stamp += node_limit
  @indexes = proof_only(SpecMap())
}

// Empties every slot, given the indexes of those that are in use.
fn Slots.erase(edit self, used: [u32]) {
  proved require @uses_only(used)
  claim @is_empty()

  for index in used { @words[index] = 0 }

  @indexes = proof_only(SpecMap())
}

fn stamped(word: u64, stamp: u64) -> u64 {
  claim if stamp <= generation_bits and stamp % node_limit == 0 {
    (result & generation_bits) == stamp
      and node_in(result) == node_in(word)
      and (result & ~generation_bits) == (word & ~generation_bits)
  } by bits

  (word & ~generation_bits) | stamp
}

fn Slots.short_limit(self) -> Size { @words.size / slots_per_short_node }

fn Slots.is_current(self, word: u64) -> Bool { (word & generation_bits) == @stamp }

// Returns the first slot to try for the label's node.
inline fn Slots.home(self, label: Label) -> u64 {
  claim result == home_of(node_in(label), @words.size, @multiplier, @shift)

  (((label & node_bits) * u64(@multiplier)) >> @shift) & u64(@words.size - 1)
}

// Returns the slot to try for the label's node, once this many have had other nodes.
//
// Earlier searches choose the multiplier, and each one crowds the nodes of some numbering together.
// So a probe only tries a few slots from its home, and then goes where a second hash sends it. The
// worst multiplier then costs each node those few tries, however large the crowd is.
inline fn Slots.slot_to_try(self, label: Label, tries: Int) -> u64 {
  require tries > 0
  claim result == @tried(node_in(label), tries)

  index = if tries < near_tries {
    @home(label) + u64(tries)
  } else {
    scatter(node_in(label), tries)
  }

  index & u64(@words.size - 1)
}

// A hash that keeps no pattern of the nodes' numbers. As `tries` grows, it comes to every slot.
inline fn scatter(node: Node, tries: Int) -> u64 {
  mixed = (u64(node) ^ (u64(tries) *% scatter_multiplier)) *% scatter_multiplier
  ((mixed ^ (mixed >> 32)) *% scatter_multiplier) >> 32
}

inline fn Slots.locate(self, label: Label) -> u64 {
  claim @is_place_for(result, node_in(label))

  var index = @home(label), tries = 0
  while @is_current(@words[index]) and node_in(@words[index]) != node_in(label) {
    invariant tries >= 0 and index == @tried(node_in(label), tries)
    invariant every earlier in 0..tries {
      word = @words[@tried(node_in(label), earlier)]
      @is_current(word) and node_in(word) != node_in(label)
    }

    tries += 1
    index = @slot_to_try(label, tries)
  }

  index
}

inline fn Slots.put(edit self, index: u64, label: Label, position: Position) {
  proved require @is_place_for(index, node_in(label))
  claim @words == (old @words).with_item_at(Int(index), stamped(label, @stamp))
  claim @entry(node_in(label)) == TableEntry.of(label, position)
  claim every node: Node {
    node == node_in(label) or @entry(node) == (old self).entry(node)
  }

  @words[index] = stamped(label, @stamp)
  @positions[index] = position
  @indexes = proof_only(@indexes.with_entry(node_in(label), Size(index)))
}

// Copies every entry of a hash table to this array, and lists the slots that it used.
fn Slots.fill_from(edit self, hashed: Slots, edit used: List<u32>) {
  proved require @is_empty() and @is_array()
  claim every node: Node { @entry(node) == hashed.entry(node) }
  claim @uses_only(used)

  for index, word in hashed.words {
    invariant every at, moved in @words {
      if @is_current(moved) { node_in(moved) == at }
    }

    invariant every node: Node {
      is_moved = hashed.indexes.get(node) is some(at) and at < index
      @entry(node) == if is_moved { hashed.entry(node) } else { none }
    }

    if not hashed.is_current(word) { continue }
    node = node_in(word)
    if node >= @words.size { panic("the array has a slot for every node") }
    proof home_in_array(node, u64(@words.size))
    @put(node, word, hashed.positions[index])
    used.push(node)
  }
}

pub type WaveTable {
  hash_limit: TableLimit,
  last_generation: Generation,
  pub readonly storage: Storage = :hashed,
  // The storage that's in use, and the other. They're swapped on a move.
  slots: Slots,
  spare: Slots,
  // The first `size` of these are the used slots. A wide search outgrows the list, and a small hash
  // table keeps none.
  to_erase: List<u32> = [],
  // How many nodes this search has reached.
  pub readonly size: Size = 0,
  collision_credit: Int = starting_credit,
  // What the table holds, whichever storage that's in.
  pub readonly entries: ProofOnly<TableEntries> = proof_only(SpecMap()),
}
  claim every node: Node { @entries.get(node) == @slots.entry(node) }
  claim if @storage is :hashed {
    @spare.is_array() and @spare.is_empty()
  } else {
    @slots.is_array()
  }
  claim @size > @to_erase.size or @slots.uses_only(@to_erase[..@size])

// Tests pass a small `last_generation`, to make the number wrap soon.
pub fn WaveTable.new(
  hash_limit: TableLimit,
  last_generation: Generation = max_generation,
) -> WaveTable {
  WaveTable { hash_limit, last_generation, slots: Slots.hashed(hash_limit), spare: Slots.direct(1) }
}

// Forgets every node, and goes back to hashing.
pub fn WaveTable.reset(edit self) {
  claim @storage is :hashed and @size == 0
  claim every node: Node { @find(node) is none }
  claim every node: Node { not @entries.has(node) }
  claim @slots.is_empty() and @spare.is_empty()
  claim never allocates

  if @size <= @to_erase.size {
    @slots.erase(@to_erase[..@size])
  } else {
    @slots.advance(@last_generation)
  }

  if @storage is :direct {
    swap(edit @slots, edit @spare)
    @storage = :hashed
    @slots.advance(@last_generation)
  }

  @to_erase.clear()
  @entries = proof_only(SpecMap())
  @review_multiplier()
  @size = 0
}

// Where junctions are numbered in rows, one multiplier may give a search no collisions at all, and
// another may give it so many that it takes half as long again. So a multiplier is replaced unless
// it collides a quarter as often as a random hash would. That's free while the table is empty, and
// it only changes which slots are used.
fn WaveTable.review_multiplier(edit self) {
  proved require @storage is :hashed and @slots.is_empty()

  hashed = min(@size, @hash_limit)
  allowance = hashed * hashed / (2 * @slots.words.size) / 4
  @collision_credit = min(@collision_credit + allowance, most_credit)
  if @collision_credit < 0 {
    @slots.multiplier = @slots.multiplier *% first_multiplier
    @collision_credit = starting_credit
  }
}

// Moves to the array for the rest of this search, unless this many more nodes are sure to fit.
pub fn WaveTable.make_room(edit self, more: Size, node_count: Size) {
  // A move keeps every label and queue position, and adds none.
  claim every node: Node { @slots.entry(node) == (old @slots).entry(node) }
  claim identical(@entries, old @entries) and @size == old @size

  // It stays in the hash table just as long as the nodes fit.
  claim (@storage is :hashed) == ((old @storage) is :hashed and @size + more <= @hash_limit)

  if @storage is :hashed and @size + more > @hash_limit { @move_to_direct(node_count) }

  // Growing the list here keeps a call out of the hot loop that adds nodes.
  is_slow_to_clear = @storage is :direct or @slots.words.size > small_table_size
  if is_slow_to_clear and @size <= @to_erase.size {
    @to_erase.grow_to(min(@size + more, @slots.short_limit()), 0)
  }
}

fn WaveTable.move_to_direct(edit self, node_count: Size) {
  proved require @storage is :hashed

  if @spare.words.size < node_count { @spare = Slots.direct(node_count) }
  @to_erase.clear()
  @spare.fill_from(@slots, edit @to_erase)
  if @to_erase.size != @size { panic("each node was counted when it was added") }
  swap(edit @slots, edit @spare)
  @storage = :direct
}

// Returns the slot that has the label's node, or else the empty one where it belongs.
pub inline fn WaveTable.locate(self, label: Label) -> u64 {
  claim @is_place_for(result, node_in(label))
  claim @entries.get(node_in(label)) == @entry_at(result)

  @slots.locate(label)
}

pub inline fn WaveTable.is_used(self, index: u64) -> Bool {
  claim result == (@entry_at(index) is not none)

  @slots.is_current(@slots.words[index])
}

pub inline fn WaveTable.label(self, index: u64) -> Label {
  claim if @entry_at(index) is some(entry) { result == entry.label }

  @slots.words[index] & ~generation_bits
}

// Returns where the node was last queued. It may have left the queue since then.
pub inline fn WaveTable.position(self, index: u64) -> Position {
  claim if @entry_at(index) is some(entry) { result == entry.position }

  @slots.positions[index]
}

pub inline fn WaveTable.find(self, node: Node) -> Label? {
  claim result == @entries.get(node_in(node))?.label

  index = @locate(node)
  if @is_used(index) { @label(index) } else { none }
}

// Fills an empty slot that `locate` gave for this label. Call `make_room` before that.
pub inline fn WaveTable.add(edit self, index: u64, label: Label, position: Position) {
  proved require @is_place_for(index, node_in(label))
  claim identical(
    @entries,
    (old @entries).with_entry(node_in(label), TableEntry.of(label, position)),
  )

  if @size < @to_erase.size { @to_erase[@size] = u32(index) }
  @slots.put(index, label, position)
  @entries = proof_only(@entries.with_entry(node_in(label), TableEntry.of(label, position)))
  @size += 1
  if index != @slots.home(label) { @collision_credit -= 1 }
}

pub inline fn WaveTable.replace(edit self, index: u64, label: Label, position: Position) {
  proved require @is_place_for(index, node_in(label))
  proved require @entry_at(index) is not none
  claim identical(
    @entries,
    (old @entries).with_entry(node_in(label), TableEntry.of(label, position)),
  )

  @slots.put(index, label, position)
  @entries = proof_only(@entries.with_entry(node_in(label), TableEntry.of(label, position)))
}

// Sets a bit for each label, unless its node's first slot has that very label or a quicker one.
// That rules out most labels without a branch, and the rest are left for `locate`.
pub simd fn WaveTable.mark_promising(self, labels: [Label], edit marks: [u8]) {
  require labels.size == row_size * marks.size
  claim every at, label in labels { is_marked(marks, at) or is_no_improvement(@entries, label) }

  simd512.enable()
  simd.enable_gathers()
  for row in 0..marks.size {
    invariant every at in 0..row_size * row {
      is_marked(marks, at) or is_no_improvement(@entries, labels[at])
    }

    marks[row] = @mark_row(labels, row_size * row)
  }
}

inline fn WaveTable.mark_row(self, labels: [Label], start: Size) -> u8 {
  proved require start + row_size <= labels.size
  claim every at in start..start + row_size {
    has_bit(result, at - start) or is_no_improvement(@entries, labels[at])
  }

  var tried = [u64(0); row_size], known = [u64(0); row_size]
  for k in 0..row_size { tried[k] = labels[start + k] | @slots.stamp }
  for k in 0..row_size { known[k] = @slots.words[@slots.home(tried[k])] }
  prove every k in 0..row_size {
    is_promising(tried[k], known[k]) or is_no_improvement(@entries, labels[start + k])
  } by {
    rules_out_fairly(self, labels[start + k], @slots.home(tried[k]))
  }

  bits_where(k => is_promising(tried[k], known[k]))
}

inline fn is_promising(tried: u64, known: u64) -> Bool {
  is_unknown = ((tried ^ known) & (node_bits | generation_bits)) != 0
  is_unknown | ((tried <= (known | lane_bits)) & (tried != known))
}

pub spec fn is_no_improvement(entries: TableEntries, label: Label) -> Bool {
  opaque

  not is_unstamped(label)
    or (entries.get(node_in(label)) is some(entry) and time_in(entry.label) <= time_in(label))
}
