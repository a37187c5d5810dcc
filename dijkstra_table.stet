// What Dijkstra's search knows about the nodes that it has reached.
//
// It's a hash table with linear probing, and then an array, as tables.stet describes.

part proofs/dijkstra_table

import ./network { Node }
import ./tables { Storage, TableLimit }

// The time of a node from which no route is known yet. Every real time is less.
pub const unreached = Int.max_value()

// No search has this generation, so it marks a slot as empty for all of them.
const never_used: u32 = 0

// 2^64 divided by the golden ratio, which spreads evenly spaced node numbers far apart.
const hash_multiplier: u64 = 0x9e37_79b9_7f4a_7c15

// What the search has learned about one node.
pub data NodeState {
  // The time of the best route found so far, from this node to the incident.
  time: Int,
  // The lane by which that route leaves.
  lane: u8 = 0,
  // Only meaningful while the node is in the queue.
  queue_position: u32 = 0,
}

// An unused slot is all zeros, so the system only has to supply the pages of a large array that
// searches touch.
type Slot { state: NodeState = NodeState { time: 0 }, node: Node = 0, generation: u32 = never_used }

pub type DijkstraTable {
  hash_limit: TableLimit,
  // Keeps the top bits of a hash, as many as it takes to number the hash table's slots.
  hash_shift: Int where 33 <= it <= 63,
  last_generation: u32 where it > never_used,
  pub readonly storage: Storage = :hashed,
  // The slots of the storage that's in use, and those of the other. They're swapped on a move, so
  // that reading a slot by its index doesn't have to ask which is which.
  slots: List<Slot>,
  spare: List<Slot> = [],
  generation: u32 = 1,
  // How many nodes this search has reached.
  pub readonly size: Size = 0,
  // The slot of each of those nodes.
  pub readonly indexes: ProofOnly<SpecMap<Node, u32>> = proof_only(SpecMap()),
}
  claim (if @storage is :hashed { @slots.size } else { @spare.size }) == 1 << (64 - @hash_shift)
  claim never_used < @generation <= @last_generation
  // No slot is stamped with a generation that's still to come.
  claim every slot in @slots { slot.generation <= @generation }
  claim every slot in @spare { slot.generation <= @generation }
  // Each node has one slot, which is where `locate` will look for it.
  claim are_indexed(@slots, @generation, @indexes)
  claim if @storage is :hashed {
    have_no_gaps(@slots, @generation, @hash_shift)
      and every slot in @spare { slot.generation != @generation }
  } else {
    are_direct(@slots, @generation)
  }

// Tests pass a small `last_generation`, to make the number wrap soon.
pub fn DijkstraTable.new(
  hash_limit: TableLimit,
  last_generation: u32 = 0xffff_ffff,
) -> DijkstraTable {
  // The table stays at most half full, so probes are short and always end at an empty slot.
  bits = u64(max(2 * hash_limit - 1, 1)).bit_width()
  DijkstraTable {
    hash_limit,
    hash_shift: 64 - bits,
    last_generation,
    slots: List.filled(1 << bits, Slot {}),
  }
}

// Forgets every node and goes back to hashing, in constant time unless the generation wraps.
pub fn DijkstraTable.reset(edit self) {
  claim @storage is :hashed and @size == 0
  claim every slot in @slots { slot.generation != @generation }
  claim every slot in @spare { slot.generation != @generation }
  claim every node: Node { @find(node) is none }
  claim every node: Node { not @indexes.has(node) }

  if @storage is :direct {
    swap(edit @slots, edit @spare)
    @storage = :hashed
  }

  if @generation == @last_generation {
    // The numbers are about to be used again, which would revive the slots that have them.
    @slots.fill(Slot {})
    @spare = []
    @generation = never_used
  }

  @generation += 1
  @size = 0
  @indexes = proof_only(SpecMap())
}

// Whether this many more nodes are sure to fit.
pub fn DijkstraTable.has_room(self, more: Size) -> Bool {
  @storage is :direct or @size + more <= @hash_limit
}

// Moves to the array for the rest of this search. From then on, the index of a node's slot is
// the node's number, and an index from before the move means nothing.
pub fn DijkstraTable.move_to_direct(edit self, node_count: Size) {
  require @storage is :hashed

  // A move keeps every time, lane and queue position, and adds none.
  claim every node: Node { @state_of(node) == (old self).state_of(node) }
  claim every node: Node {
    @indexes.get(node) == if (old @indexes).has(node) { node } else { none }
  }

  if @spare.size < node_count { @spare = List.filled(node_count, Slot {}) }
  spec var moved = SpecMap<Node, u32>()
  for index, slot in @slots {
    invariant every node: Node {
      if @indexes.get(node) is some(at) and at < index {
        moved.get(node) == node and @spare[node] == @slots[at]
      } else {
        not moved.has(node)
      }
    }

    if slot.generation == @generation {
      @spare[slot.node] = slot
      spec moved = moved.with_entry(slot.node, slot.node)
    }
  }

  swap(edit @slots, edit @spare)
  @storage = :direct
  @indexes = proof_only(moved)
}

pub fn DijkstraTable.state(self, index: u32) -> edit NodeState { @slots[index].state }

// What the table has for a node, whichever storage that's in.
pub spec fn DijkstraTable.state_of(self, node: Node) -> NodeState {
  opaque

  claim @indexes.has(node) or result.time == unreached

  if @indexes.get(node) is some(at) and at < @slots.size {
    @slots[at].state
  } else {
    NodeState { time: unreached }
  }
}

// Whether nothing but queue positions has changed.
pub spec fn DijkstraTable.has_same_routes(self, before: DijkstraTable) -> Bool {
  identical(@indexes, before.indexes) and every node: Node {
    @state_of(node).time == before.state_of(node).time
      and @state_of(node).lane == before.state_of(node).lane
  }
}

pub inline fn DijkstraTable.set_route(edit self, index: u32, time: Int, lane: u8) {
  claim every node: Node {
    before = (old self).state_of(node)
    @state_of(node)
      == if @indexes.get(node) == index { NodeState { ..before, time, lane } } else { before }
  }

  edit state = @state(index)
  (state.time, state.lane) = (time, lane)
}

// Returns the index of a node's slot, if this search has reached it.
pub fn DijkstraTable.find(self, node: Node) -> u32? {
  claim result == @indexes.get(node)

  index = @locate(node)
  if @slots[index].generation == @generation { index } else { none }
}

// Returns the index of a node's slot, which starts as `unreached`. Ask `has_room` first.
pub fn DijkstraTable.find_or_add(edit self, node: Node) -> u32 {
  claim @indexes.get(node) == result
  claim every other: Node {
    other == node or @indexes.get(other) == (old @indexes).get(other)
  }

  claim every other: Node { @state_of(other) == (old self).state_of(other) }

  index = @locate(node)
  if @slots[index].generation != @generation {
    @slots[index] = Slot { state: NodeState { time: unreached }, node, generation: @generation }
    @size += 1
    @indexes = proof_only(@indexes.with_entry(node, index))
  }

  index
}

// Returns the slot that has the node, or else the empty one where it belongs.
fn DijkstraTable.locate(self, node: Node) -> u32 {
  claim if @storage is :direct { result == node } else { @is_place_for(result, node) }

  if @storage is :direct { return node }

  var index = Int((u64(node) *% hash_multiplier) >> @hash_shift)
  spec home = home_of(node, @hash_shift)
  while @slots[index].generation == @generation and @slots[index].node != node {
    invariant every at, slot in @slots {
      if is_passed(home, at, index) { slot.generation == @generation and slot.node != node }
    }

    proof next_slot(u64(index), u64(@slots.size))
    index = (index + 1) & (@slots.size - 1)
  }

  u32(index)
}
