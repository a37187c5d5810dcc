// The queue of Dijkstra's search, which has the nodes whose times may still improve. It's a
// heap with the least time first.
//
// Each node's slot records its position here, so a better route moves its entry and doesn't add
// another. An entry has its slot's index, so keeping those positions up to date needs no hashing.

part proofs/dijkstra_queue

import ./dijkstra_table { DijkstraTable }
import ./network { Node }

// With four children to an entry, the heap is half as deep as a binary one.
const arity = 4

// The time is a copy of the slot's, so that comparing entries reads only the heap.
pub data QueueEntry { time: Int, node: Node, slot: u32 }

pub type DijkstraQueue {
  entries: List<QueueEntry> = [],
  // The time of each node that's in the queue.
  pub readonly times: ProofOnly<SpecMap<Node, Int>> = proof_only(SpecMap()),
}

pub fn DijkstraQueue.new() -> DijkstraQueue { DijkstraQueue {} }

pub fn DijkstraQueue.clear(edit self) {
  claim @is_empty()

  @entries.clear()
  @times = proof_only(SpecMap())
}

// Adds a node that isn't in the queue.
pub fn DijkstraQueue.push(edit self, edit table: DijkstraTable, entry: QueueEntry) {
  proved require @is_sound(table) and table.indexes.get(entry.node) == entry.slot
  proved require not @times.has(entry.node)
  claim @is_sound(table) and table.has_same_routes(old table)
  claim identical(@times, (old @times).with_entry(entry.node, entry.time))

  @times = proof_only(@times.with_entry(entry.node, entry.time))
  @entries.push(entry)
  @sift_up(edit table, @entries.size - 1, entry)
}

// Gives a lower time to a node that's in the queue.
pub fn DijkstraQueue.lower(edit self, edit table: DijkstraTable, entry: QueueEntry) {
  proved require @is_sound(table) and table.indexes.get(entry.node) == entry.slot
  proved require @times.get(entry.node) is some(time) and entry.time <= time
  claim @is_sound(table) and table.has_same_routes(old table)
  claim identical(@times, (old @times).with_entry(entry.node, entry.time))

  @times = proof_only(@times.with_entry(entry.node, entry.time))
  position = table.state(entry.slot).queue_position
  @sift_up(edit table, position, entry)
}

// Removes the entry with the least time.
pub fn DijkstraQueue.pop(edit self, edit table: DijkstraTable) -> QueueEntry? {
  proved require @is_sound(table)
  claim @is_sound(table) and table.has_same_routes(old table)
  claim every node: Node {
    if (old @times).get(node) is some(time) { result is some(least) and least.time <= time }
  }

  claim match result {
    some(least) => (old @times).get(least.node) == least.time
      and identical(@times, (old @times).without(least.node))
    none => identical(@times, old @times)
  }

  proof first_is_least(@entries)
  first = try @entries.first()
  @times = proof_only(@times.without(first.node))
  if @entries.pop() is some(last) and not @entries.is_empty() { @sift_down(edit table, last) }
  first
}

// Call this when the table has moved to its array, where a slot's index is its node.
pub fn DijkstraQueue.follow_move(edit self) {
  claim @has_followed(old self)

  for edit entry in @entries { entry.slot = entry.node }
}

// Fills the gap at `start` with the entry, after moving it up past any slower parents.
fn DijkstraQueue.sift_up(edit self, edit table: DijkstraTable, start: Size, entry: QueueEntry) {
  proved require @has_gap(table, start, entry) and is_above_children(@entries, start, entry.time)
  claim @is_sound(table) and table.has_same_routes(old table)

  var gap = start
  while gap > 0 {
    invariant @has_gap(table, gap, entry) and is_above_children(@entries, gap, entry.time)

    parent = (gap - 1) / arity
    if @entries[parent].time <= entry.time { break }
    @place(edit table, gap, @entries[parent])
    gap = parent
  }

  @place(edit table, gap, entry)
}

// Fills the gap at the top with the entry, after moving it down past any quicker children.
fn DijkstraQueue.sift_down(edit self, edit table: DijkstraTable, entry: QueueEntry) {
  proved require @has_gap(table, 0, entry)
  claim @is_sound(table) and table.has_same_routes(old table)

  var gap = 0
  while arity * gap + 1 < @entries.size {
    invariant @has_gap(table, gap, entry)
      and (gap == 0 or @entries[parent_of(gap)].time <= entry.time)

    child = @quickest_from(arity * gap + 1)
    if entry.time <= @entries[child].time { break }
    @place(edit table, gap, @entries[child])
    gap = child
  }

  @place(edit table, gap, entry)
}

// Returns the position of the least time among the children that begin at `first`.
fn DijkstraQueue.quickest_from(self, first: Size) -> Size {
  proved require first < @entries.size
  claim first <= result < min(first + arity, @entries.size)
  claim every child in first..min(first + arity, @entries.size) {
    @entries[result].time <= @entries[child].time
  }

  // Which child wins is a toss-up, so a full set of four is compared by arithmetic and not by
  // branches.
  if first + arity <= @entries.size {
    children = @entries[first..first + arity]
    left = Int(children[1].time < children[0].time)
    right = 2 + Int(children[3].time < children[2].time)
    is_right = min(children[2].time, children[3].time) < min(children[0].time, children[1].time)
    return first + left + (right - left) * Int(is_right)
  }

  var best = first
  for child in first + 1..@entries.size {
    if @entries[child].time < @entries[best].time { best = child }
  }

  best
}

fn DijkstraQueue.place(edit self, edit table: DijkstraTable, position: Size, entry: QueueEntry) {
  proved require table.indexes.get(entry.node) == entry.slot
  claim @entries == (old @entries).with_item_at(position, entry)
    and table.has_same_routes(old table)
  claim every node: Node {
    table.state_of(node).queue_position
      == if node == entry.node { position } else { (old table).state_of(node).queue_position }
  }

  @entries[position] = entry
  table.state(entry.slot).queue_position = u32(position)
}
