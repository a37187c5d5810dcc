// What it means for the heap to be in order, and to agree with the positions in the table.

part of dijkstra_queue

pub spec fn DijkstraQueue.is_empty(self) -> Bool {
  @entries.size == 0 and every node: Node { not @times.has(node) }
}

pub spec fn DijkstraQueue.is_sound(self, table: DijkstraTable) -> Bool {
  opaque

  (every at in 0..@entries.size { @is_recorded(table, at) })
    and (every node: Node {
      if @times.has(node) { @is_listed(table, node) }
    })
    and is_heap(@entries, -1)
}

// Whether it's sound, except that `entry` has no position yet, and what's at `gap` means nothing.
spec fn DijkstraQueue.has_gap(self, table: DijkstraTable, gap: Int, entry: QueueEntry) -> Bool {
  0 <= gap < @entries.size
    and @is_queued(table, entry)
    and (every at in 0..@entries.size {
      at == gap or (@is_recorded(table, at) and @entries[at].node != entry.node)
    })
    and (every node: Node {
      if @times.has(node) and node != entry.node {
        @is_listed(table, node) and table.state_of(node).queue_position != gap
      }
    })
    and is_heap(@entries, gap)
    and (gap == 0 or is_above_children(@entries, gap, @entries[parent_of(gap)].time))
}

spec fn DijkstraQueue.is_queued(self, table: DijkstraTable, entry: QueueEntry) -> Bool {
  @times.get(entry.node) == entry.time and table.indexes.get(entry.node) == entry.slot
}

spec fn DijkstraQueue.is_recorded(self, table: DijkstraTable, at: Int) -> Bool {
  @entries.get(at) is some(entry)
    and @is_queued(table, entry)
    and table.state_of(entry.node).queue_position == at
}

spec fn DijkstraQueue.is_listed(self, table: DijkstraTable, node: Node) -> Bool {
  @entries.get(table.state_of(node).queue_position)?.node == node
}

spec fn parent_of(at: Int) -> Int { (at - 1) / arity }

// Whether no entry is quicker than its parent, leaving out the one at `gap`.
spec fn is_heap(entries: [QueueEntry], gap: Int) -> Bool {
  every at in 1..entries.size {
    at == gap or parent_of(at) == gap or entries[parent_of(at)].time <= entries[at].time
  }
}

spec fn is_above_children(entries: [QueueEntry], parent: Int, time: Int) -> Bool {
  every at in 1..entries.size {
    if parent_of(at) == parent { time <= entries[at].time }
  }
}

pub spec fn DijkstraQueue.has_followed(self, before: DijkstraQueue) -> Bool {
  identical(@times, before.times)
    and @entries.size == before.entries.size
    and every at, entry in before.entries {
      @entries[at] == QueueEntry { ..entry, slot: entry.node }
    }
}

proof fn first_is_least(entries: [QueueEntry]) {
  require is_heap(entries, -1)
  claim every at in 0..entries.size { entries[0].time <= entries[at].time }
}
