// How the queue's vacant positions are kept, and how far a scan of it has got.

part of wave_queue

spec fn are_free(labels: [Label], free: [Position], count: Int) -> Bool {
  0 <= count <= free.size and every at in 0..count {
    labels.get(free[at]) == vacant and every earlier in 0..at { free[earlier] != free[at] }
  }
}

// Whether the positions from `start` on are vacant, and are the last that `push` will use.
spec fn are_unused(labels: [Label], free: [Position], start: Int) -> Bool {
  start >= 0
    and free.size == labels.size
    and (every position in start..labels.size { labels[position] == vacant })
    and every at in 0..labels.size - start { free[at] == labels.size - 1 - at }
}

// Whether the wave has just the labels below the limit that were at positions before `end`.
spec fn has_taken(before: [Label], now: [Label], wave: [Label], limit: Label, end: Int) -> Bool {
  now.size == before.size
    and end <= now.size
    and (every label in wave { before.has(label) and label < limit })
    and every at, label in before {
      if at < end and label < limit {
        now[at] == vacant and wave.has(label)
      } else {
        now[at] == label
      }
    }
}

spec fn has_moved(
  before: [Label],
  now: [Label],
  old_wave: [Label],
  wave: [Label],
  start: Int,
  due: u64,
  left: u64,
) -> Bool {
  now.size == before.size
    and (every label in old_wave { wave.has(label) })
    and (every label in wave {
      old_wave.has(label) or any at, moved in before { moved == label and has_bit(due, at - start) }
    })
    and every at, label in before {
      is_moved = has_bit(due, at - start) and not has_bit(left, at - start)
      if is_moved { now[at] == vacant and wave.has(label) } else { now[at] == label }
    }
}
