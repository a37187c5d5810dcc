// What Dijkstra's search knows about the junctions that it has reached.
//
// It's a hash table with linear probing, and then an array, as tables.stet describes.
//
// Here and in dijkstra_queue.stet, an annex counts as a junction.

part proofs/dijkstra_table

import ./roads { Junction }
import ./tables { Storage, TableLimit }

// The time of a junction from which no route is known yet. Every real time is less.
pub const unreached = Int.max_value()

// No search has this generation, so it marks a slot as empty for all of them.
const never_used: u32 = 0

// 2^64 divided by the golden ratio, which spreads evenly spaced junction numbers far apart.
const hash_multiplier: u64 = 0x9e37_79b9_7f4a_7c15

// What the search has learned about one junction.
pub data Label {
  // The time of the best route found so far, from this junction to the incident.
  time: Int,
  // The lane by which that route leaves.
  lane: u8 = 0,
  // Only meaningful while the junction is in the queue.
  queue_position: u32 = 0,
}

// An unused slot is all zeros, so the system only has to supply the pages of a large array that
// searches touch.
type Slot { label: Label = Label { time: 0 }, junction: Junction = 0, generation: u32 = never_used }

pub type DijkstraTable {
  hash_limit: TableLimit,
  // Keeps the top bits of a hash, as many as it takes to number the hash table's slots.
  hash_shift: Int where 33 <= it <= 63,
  last_generation: u32 where it > never_used,
  pub readonly storage: Storage = :hashed,
  // The slots of the storage that's in use, and those of the other. They're swapped on a move, so
  // that reading a slot by its index doesn't have to ask which is which.
  slots: List<Slot>,
  spare: List<Slot> = [],
  generation: u32 = 1,
  // How many junctions this search has reached.
  pub readonly size: Size = 0,
  // The slot of each of those junctions.
  pub readonly indexes: ProofOnly<SpecMap<Junction, u32>> = proof_only(SpecMap()),
}
  claim (if @storage is :hashed { @slots.size } else { @spare.size }) == 1 << (64 - @hash_shift)
  claim never_used < @generation <= @last_generation
  // No slot is stamped with a generation that's still to come.
  claim every slot in @slots { slot.generation <= @generation }
  claim every slot in @spare { slot.generation <= @generation }
  // Each junction has one slot, which is where `locate` will look for it.
  claim are_indexed(@slots, @generation, @indexes)
  claim if @storage is :hashed {
    have_no_gaps(@slots, @generation, @hash_shift)
      and every slot in @spare { slot.generation != @generation }
  } else {
    are_direct(@slots, @generation)
  }

// Tests pass a small `last_generation`, to make the number wrap soon.
pub fn DijkstraTable.new(
  hash_limit: TableLimit,
  last_generation: u32 = 0xffff_ffff,
) -> DijkstraTable {
  // The table stays at most half full, so probes are short and always end at an empty slot.
  bits = u64(max(2 * hash_limit - 1, 1)).bit_width()
  DijkstraTable {
    hash_limit,
    hash_shift: 64 - bits,
    last_generation,
    slots: List.filled(1 << bits, Slot {}),
  }
}

// Forgets every junction and goes back to hashing, in constant time unless the generation wraps.
pub fn DijkstraTable.reset(edit self) {
  claim @storage is :hashed and @size == 0
  claim every slot in @slots { slot.generation != @generation }
  claim every slot in @spare { slot.generation != @generation }
  claim every junction: Junction { @find(junction) is none }
  claim every junction: Junction { not @indexes.has(junction) }

  if @storage is :direct {
    swap(edit @slots, edit @spare)
    @storage = :hashed
  }

  if @generation == @last_generation {
    // The numbers are about to be used again, which would revive the slots that have them.
    @slots.fill(Slot {})
    @spare = []
    @generation = never_used
  }

  @generation += 1
  @size = 0
  @indexes = proof_only(SpecMap())
}

// Whether this many more junctions are sure to fit.
pub fn DijkstraTable.has_room(self, more: Size) -> Bool {
  @storage is :direct or @size + more <= @hash_limit
}

// Moves to the array for the rest of this search. From then on, the index of a junction's slot is
// the junction's number, and an index from before the move means nothing.
pub fn DijkstraTable.move_to_direct(edit self, junction_count: Size) {
  require @storage is :hashed

  // A move keeps every time, lane and queue position, and adds none.
  claim every junction: Junction { @label_of(junction) == (old self).label_of(junction) }
  claim every junction: Junction {
    @indexes.get(junction) == if (old @indexes).has(junction) { junction } else { none }
  }

  if @spare.size < junction_count { @spare = List.filled(junction_count, Slot {}) }
  spec var moved = SpecMap<Junction, u32>()
  for index, slot in @slots {
    invariant every junction: Junction {
      if @indexes.get(junction) is some(at) and at < index {
        moved.get(junction) == junction and @spare[junction] == @slots[at]
      } else {
        not moved.has(junction)
      }
    }

    if slot.generation == @generation {
      @spare[slot.junction] = slot
      spec moved = moved.with_entry(slot.junction, slot.junction)
    }
  }

  swap(edit @slots, edit @spare)
  @storage = :direct
  @indexes = proof_only(moved)
}

pub fn DijkstraTable.label(self, index: u32) -> edit Label { @slots[index].label }

// What the table has for a junction, whichever storage that's in.
pub spec fn DijkstraTable.label_of(self, junction: Junction) -> Label {
  opaque

  claim @indexes.has(junction) or result.time == unreached

  if @indexes.get(junction) is some(at) and at < @slots.size {
    @slots[at].label
  } else {
    Label { time: unreached }
  }
}

// Whether nothing but queue positions has changed.
pub spec fn DijkstraTable.has_same_routes(self, before: DijkstraTable) -> Bool {
  identical(@indexes, before.indexes) and every junction: Junction {
    @label_of(junction).time == before.label_of(junction).time
      and @label_of(junction).lane == before.label_of(junction).lane
  }
}

pub inline fn DijkstraTable.set_route(edit self, index: u32, time: Int, lane: u8) {
  claim every junction: Junction {
    before = (old self).label_of(junction)
    @label_of(junction)
      == if @indexes.get(junction) == index { Label { ..before, time, lane } } else { before }
  }

  edit label = @label(index)
  (label.time, label.lane) = (time, lane)
}

// Returns the index of a junction's slot, if this search has reached it.
pub fn DijkstraTable.find(self, junction: Junction) -> u32? {
  claim result == @indexes.get(junction)

  index = @locate(junction)
  if @slots[index].generation == @generation { index } else { none }
}

// Returns the index of a junction's slot, which starts as `unreached`. Ask `has_room` first.
pub fn DijkstraTable.find_or_add(edit self, junction: Junction) -> u32 {
  claim @indexes.get(junction) == result
  claim every other: Junction {
    other == junction or @indexes.get(other) == (old @indexes).get(other)
  }

  claim every other: Junction { @label_of(other) == (old self).label_of(other) }

  index = @locate(junction)
  if @slots[index].generation != @generation {
    @slots[index] = Slot { label: Label { time: unreached }, junction, generation: @generation }
    @size += 1
    @indexes = proof_only(@indexes.with_entry(junction, index))
  }

  index
}

// Returns the slot that has the junction, or else the empty one where it belongs.
fn DijkstraTable.locate(self, junction: Junction) -> u32 {
  claim if @storage is :direct { result == junction } else { @is_place_for(result, junction) }

  if @storage is :direct { return junction }

  var index = Int((u64(junction) *% hash_multiplier) >> @hash_shift)
  spec home = home_of(junction, @hash_shift)
  while @slots[index].generation == @generation and @slots[index].junction != junction {
    invariant every at, slot in @slots {
      if is_passed(home, at, index) { slot.generation == @generation and slot.junction != junction }
    }

    proof next_slot(u64(index), u64(@slots.size))
    index = (index + 1) & (@slots.size - 1)
  }

  u32(index)
}
