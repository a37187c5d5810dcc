// What the slots of a WaveTable stand for, and why a probe finds the right one.

part of wave_table

spec fn home_of(node: Node, size: Int, multiplier: u32, shift: Int) -> Int {
  opaque

  require size > 0, 0 <= shift < 32
  claim 0 <= result < size

  ((Int(node) * multiplier) >> shift) & (size - 1)
}

// The slot that a probe for the node is at, after this many tries.
spec fn slot_tried(node: Node, tries: Int, size: Int, multiplier: u32, shift: Int) -> Int {
  opaque

  require size > 0, 0 <= shift < 32
  claim 0 <= result < size

  home = home_of(node, size, multiplier, shift)
  if not 0 < tries <= Int.max_value() { return home }
  (if tries < near_tries { home + tries } else { Int(scatter(node, tries)) }) & (size - 1)
}

spec fn Slots.tried(self, node: Node, tries: Int) -> Int {
  slot_tried(node, tries, @words.size, @multiplier, @shift)
}

// Whether a probe for the node comes to this slot, and meets no empty one before it.
spec fn comes_to(
  words: [u64],
  stamp: u64,
  multiplier: u32,
  shift: Int,
  node: Node,
  index: Int,
) -> Bool {
  require words.size > 0, 0 <= shift < 32

  any tries: Int {
    tries >= 0
      and slot_tried(node, tries, words.size, multiplier, shift) == index
      and every earlier in 0..tries {
        (words[slot_tried(node, earlier, words.size, multiplier, shift)] & generation_bits) == stamp
      }
  }
}

spec fn are_indexed(words: [u64], stamp: u64, indexes: SpecMap<Node, Size>) -> Bool {
  (every at, word in words {
    if (word & generation_bits) == stamp {
      indexes.get(node_in(word)) is some(index) and index == at
    }
  })
    and every node: Node {
      if indexes.get(node) is some(at) {
        at < words.size and (words[at] & generation_bits) == stamp and node_in(words[at]) == node
      }
    }
}

spec fn have_no_gaps(words: [u64], stamp: u64, multiplier: u32, shift: Int) -> Bool {
  require 0 <= shift < 32

  every at, word in words {
    if (word & generation_bits) == stamp {
      comes_to(words, stamp, multiplier, shift, node_in(word), at)
    }
  }
}

spec fn Slots.is_empty(self) -> Bool {
  every word in @words { not @is_current(word) }
}

spec fn Slots.is_array(self) -> Bool { @multiplier == 1 and @shift == 0 }

spec fn Slots.uses_only(self, used: [u32]) -> Bool {
  every at, word in @words {
    if @is_current(word) {
      any index in used { index == at }
    }
  }
}

spec fn Slots.entry_at(self, index: Int) -> TableEntry? {
  if not 0 <= index < @words.size or not @is_current(@words[index]) { return none }
  TableEntry.of(@words[index], @positions[index])
}

spec fn Slots.entry(self, node: Node) -> TableEntry? {
  opaque
  @entry_at(try @indexes.get(node))
}

// Whether this is the node's slot, or else it has none and this is the empty one where it belongs.
spec fn Slots.is_place_for(self, index: Int, node: Node) -> Bool {
  if @indexes.get(node) is some(at) { return at == index }
  0 <= index < @words.size
    and not @is_current(@words[index])
    and comes_to(@words, @stamp, @multiplier, @shift, node, index)
}

pub spec fn WaveTable.entry_at(self, index: Int) -> TableEntry? {
  opaque
  @slots.entry_at(index)
}

pub spec fn WaveTable.is_place_for(self, index: Int, node: Node) -> Bool {
  opaque
  @slots.is_place_for(index, node)
}

proof fn home_in_array(node: Node, size: u64) {
  require node < size, (size & (size - 1)) == 0
  claim home_of(node, size, 1, 0) == node
}

proof fn rules_out_fairly(table: WaveTable, label: Label, index: u64) {
  spec stamp = table.slots.stamp

  require index < table.slots.words.size

  claim is_promising(label | stamp, table.slots.words[index])
    or is_no_improvement(table.entries, label)

  compares_fields(label, table.slots.words[index], stamp)
}

proof fn compares_fields(label: Label, word: u64, stamp: u64) {
  require stamp <= generation_bits, stamp % node_limit == 0
  claim if is_unstamped(label) and not is_promising(label | stamp, word) {
    (word & generation_bits) == stamp
      and node_in(word) == node_in(label)
      and time_in(word & ~generation_bits) <= time_in(label)
  } by bits
}
