// What it means for the heap to be in order, and to agree with the positions in the table.

part of frontier

pub spec fn Frontier.is_empty(self) -> Bool {
  @entries.size == 0 and every junction: Junction { not @times.has(junction) }
}

pub spec fn Frontier.is_sound(self, scratch: ScratchTable) -> Bool {
  opaque

  (every at in 0..@entries.size { @is_recorded(scratch, at) })
    and (every junction: Junction {
      if @times.has(junction) { @is_listed(scratch, junction) }
    })
    and is_heap(@entries, -1)
}

// Whether it's sound, except that `entry` has no position yet, and what's at `gap` means nothing.
spec fn Frontier.has_gap(self, scratch: ScratchTable, gap: Int, entry: Entry) -> Bool {
  0 <= gap < @entries.size
    and @is_queued(scratch, entry)
    and (every at in 0..@entries.size {
      at == gap or (@is_recorded(scratch, at) and @entries[at].junction != entry.junction)
    })
    and (every junction: Junction {
      if @times.has(junction) and junction != entry.junction {
        @is_listed(scratch, junction) and scratch.label_of(junction).queue_position != gap
      }
    })
    and is_heap(@entries, gap)
    and (gap == 0 or is_above_children(@entries, gap, @entries[parent_of(gap)].time))
}

spec fn Frontier.is_queued(self, scratch: ScratchTable, entry: Entry) -> Bool {
  @times.get(entry.junction) == entry.time and scratch.indexes.get(entry.junction) == entry.slot
}

spec fn Frontier.is_recorded(self, scratch: ScratchTable, at: Int) -> Bool {
  @entries.get(at) is some(entry)
    and @is_queued(scratch, entry)
    and scratch.label_of(entry.junction).queue_position == at
}

spec fn Frontier.is_listed(self, scratch: ScratchTable, junction: Junction) -> Bool {
  @entries.get(scratch.label_of(junction).queue_position)?.junction == junction
}

spec fn parent_of(at: Int) -> Int { (at - 1) / arity }

// Whether no entry is quicker than its parent, leaving out the one at `gap`.
spec fn is_heap(entries: [Entry], gap: Int) -> Bool {
  every at in 1..entries.size {
    at == gap or parent_of(at) == gap or entries[parent_of(at)].time <= entries[at].time
  }
}

spec fn is_above_children(entries: [Entry], parent: Int, time: Int) -> Bool {
  every at in 1..entries.size {
    if parent_of(at) == parent { time <= entries[at].time }
  }
}

pub spec fn Frontier.has_followed(self, before: Frontier) -> Bool {
  identical(@times, before.times)
    and @entries.size == before.entries.size
    and every at, entry in before.entries {
      @entries[at] == Entry { ..entry, slot: entry.junction }
    }
}

proof fn first_is_least(entries: [Entry]) {
  require is_heap(entries, -1)
  claim every at in 0..entries.size { entries[0].time <= entries[at].time }
}
