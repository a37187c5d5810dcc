// The queue of junctions whose times may still improve, as a heap with the least time first.
//
// Each junction's slot records its position here, so a better route moves its entry and doesn't add
// another. An entry has its slot's index, so keeping those positions up to date needs no hashing.

part proofs/frontier

import ./roads { Junction }
import ./scratch { ScratchTable }

// With four children to an entry, the heap is half as deep as a binary one.
const arity = 4

// The time is a copy of the slot's, so that comparing entries reads only the heap.
pub data Entry { time: Int, junction: Junction, slot: u32 }

pub type Frontier {
  entries: List<Entry> = [],
  // The time of each junction that's in the queue.
  pub readonly times: ProofOnly<SpecMap<Junction, Int>> = proof_only(SpecMap()),
}

pub fn Frontier.new() -> Frontier { Frontier {} }

pub fn Frontier.clear(edit self) {
  claim @is_empty()

  @entries.clear()
  @times = proof_only(SpecMap())
}

// Adds a junction that isn't in the queue.
pub fn Frontier.push(edit self, edit scratch: ScratchTable, entry: Entry) {
  proved require @is_sound(scratch) and scratch.indexes.get(entry.junction) == entry.slot
  proved require not @times.has(entry.junction)
  claim @is_sound(scratch) and scratch.has_same_routes(old scratch)
  claim identical(@times, (old @times).with_entry(entry.junction, entry.time))

  @times = proof_only(@times.with_entry(entry.junction, entry.time))
  @entries.push(entry)
  @sift_up(edit scratch, @entries.size - 1, entry)
}

// Gives a lower time to a junction that's in the queue.
pub fn Frontier.lower(edit self, edit scratch: ScratchTable, entry: Entry) {
  proved require @is_sound(scratch) and scratch.indexes.get(entry.junction) == entry.slot
  proved require @times.get(entry.junction) is some(time) and entry.time <= time
  claim @is_sound(scratch) and scratch.has_same_routes(old scratch)
  claim identical(@times, (old @times).with_entry(entry.junction, entry.time))

  @times = proof_only(@times.with_entry(entry.junction, entry.time))
  position = scratch.label(entry.slot).queue_position
  @sift_up(edit scratch, position, entry)
}

// Removes the entry with the least time.
pub fn Frontier.pop(edit self, edit scratch: ScratchTable) -> Entry? {
  proved require @is_sound(scratch)
  claim @is_sound(scratch) and scratch.has_same_routes(old scratch)
  claim every junction: Junction {
    if (old @times).get(junction) is some(time) { result is some(least) and least.time <= time }
  }

  claim match result {
    some(least) => (old @times).get(least.junction) == least.time
      and identical(@times, (old @times).without(least.junction))
    none => identical(@times, old @times)
  }

  proof first_is_least(@entries)
  first = try @entries.first()
  @times = proof_only(@times.without(first.junction))
  if @entries.pop() is some(last) and not @entries.is_empty() { @sift_down(edit scratch, last) }
  first
}

// Call this when the table has moved to its array, where a slot's index is its junction.
pub fn Frontier.follow_move(edit self) {
  claim @has_followed(old self)

  for edit entry in @entries { entry.slot = entry.junction }
}

// Fills the gap at `start` with the entry, after moving it up past any slower parents.
fn Frontier.sift_up(edit self, edit scratch: ScratchTable, start: Size, entry: Entry) {
  proved require @has_gap(scratch, start, entry) and is_above_children(@entries, start, entry.time)
  claim @is_sound(scratch) and scratch.has_same_routes(old scratch)

  var gap = start
  while gap > 0 {
    invariant @has_gap(scratch, gap, entry) and is_above_children(@entries, gap, entry.time)

    parent = (gap - 1) / arity
    if @entries[parent].time <= entry.time { break }
    @place(edit scratch, gap, @entries[parent])
    gap = parent
  }

  @place(edit scratch, gap, entry)
}

// Fills the gap at the top with the entry, after moving it down past any quicker children.
fn Frontier.sift_down(edit self, edit scratch: ScratchTable, entry: Entry) {
  proved require @has_gap(scratch, 0, entry)
  claim @is_sound(scratch) and scratch.has_same_routes(old scratch)

  var gap = 0
  while arity * gap + 1 < @entries.size {
    invariant @has_gap(scratch, gap, entry)
      and (gap == 0 or @entries[parent_of(gap)].time <= entry.time)

    child = @quickest_from(arity * gap + 1)
    if entry.time <= @entries[child].time { break }
    @place(edit scratch, gap, @entries[child])
    gap = child
  }

  @place(edit scratch, gap, entry)
}

// Returns the position of the least time among the children that begin at `first`.
fn Frontier.quickest_from(self, first: Size) -> Size {
  proved require first < @entries.size
  claim first <= result < min(first + arity, @entries.size)
  claim every child in first..min(first + arity, @entries.size) {
    @entries[result].time <= @entries[child].time
  }

  // Which child wins is a toss-up, so a full set of four is compared by arithmetic and not by
  // branches.
  if first + arity <= @entries.size {
    children = @entries[first..first + arity]
    left = Int(children[1].time < children[0].time)
    right = 2 + Int(children[3].time < children[2].time)
    is_right = min(children[2].time, children[3].time) < min(children[0].time, children[1].time)
    return first + left + (right - left) * Int(is_right)
  }

  var best = first
  for child in first + 1..@entries.size {
    if @entries[child].time < @entries[best].time { best = child }
  }

  best
}

fn Frontier.place(edit self, edit scratch: ScratchTable, position: Size, entry: Entry) {
  proved require scratch.indexes.get(entry.junction) == entry.slot
  claim @entries == (old @entries).with_item_at(position, entry)
    and scratch.has_same_routes(old scratch)
  claim every junction: Junction {
    scratch.label_of(junction).queue_position
      == if junction == entry.junction {
        position
      } else {
        (old scratch).label_of(junction).queue_position
      }
  }

  @entries[position] = entry
  scratch.label(entry.slot).queue_position = u32(position)
}
