// What the slots of a DijkstraTable stand for, and why a probe finds the right one.

part of dijkstra_table

spec fn home_of(node: Node, shift: Int) -> Int {
  opaque

  require 0 <= shift < 64

  Int((u64(node) *% hash_multiplier) >> shift)
}

// Whether a probe passes `at` on its way from `start` to `end`, which may be round the table's end.
spec fn is_passed(start: Int, at: Int, end: Int) -> Bool {
  if start <= end { start <= at < end } else { start <= at or at < end }
}

proof fn next_slot(index: u64, size: u64) {
  require index < size, (size & (size - 1)) == 0
  claim ((index + 1) & (size - 1)) == if index + 1 == size { 0 } else { index + 1 } by bits
}

spec fn are_indexed(slots: [Slot], generation: u32, indexes: SpecMap<Node, u32>) -> Bool {
  (every at, slot in slots {
    if slot.generation == generation { indexes.get(slot.node) is some(index) and index == at }
  })
    and every node: Node {
      if indexes.get(node) is some(at) {
        at < slots.size and slots[at].generation == generation and slots[at].node == node
      }
    }
}

spec fn are_direct(slots: [Slot], generation: u32) -> Bool {
  every at, slot in slots {
    if slot.generation == generation { slot.node == at }
  }
}

spec fn have_no_gaps(slots: [Slot], generation: u32, shift: Int) -> Bool {
  require 0 <= shift < 64

  every end, slot in slots {
    every at, other in slots {
      if slot.generation == generation and is_passed(home_of(slot.node, shift), at, end) {
        other.generation == generation
      }
    }
  }
}

// Whether this is the node's slot, or else it has none and this is the empty one where it
// belongs.
spec fn DijkstraTable.is_place_for(self, index: Int, node: Node) -> Bool {
  if @indexes.get(node) is some(at) { return at == index }
  0 <= index < @slots.size
    and @slots[index].generation != @generation
    and every at, slot in @slots {
      if is_passed(home_of(node, @hash_shift), at, index) { slot.generation == @generation }
    }
}
