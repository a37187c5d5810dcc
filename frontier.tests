import random

const junction_count = 100

fn expect_sound(frontier: Frontier, scratch: ScratchTable) {
  for position, entry in frontier.entries {
    expect scratch.find(entry.junction) == entry.slot
    expect scratch.label(entry.slot).queue_position == position
    if position > 0 {
      expect frontier.entries[(position - 1) / arity].time <= entry.time
    }
  }
}

test "a cleared queue is empty" {
  var scratch = ScratchTable.new(1), frontier = Frontier.new()
  entry = Entry { time: 5, junction: 7, slot: scratch.find_or_add(7) }
  frontier.push(edit scratch, entry)
  frontier.clear()
  expect frontier.pop(edit scratch) is none
}

// The steps come from a seed, since a generated list is seldom long enough to make a deep heap.
test "it gives the least time first, before and after the table moves" (seed: Int) {
  var rng = random.new(seed), frontier = Frontier.new(), model = Map<Junction, Int>()
  var scratch = ScratchTable.new(rng.below(junction_count))
  for _ in 0..200 {
    if not scratch.has_room(1) {
      scratch.move_to_direct(junction_count)
      frontier.follow_move()
    }

    if rng.chance(0.25) {
      popped = frontier.pop(edit scratch)
      expect popped?.time == model.values().min()
      if popped is some(entry) { expect model.swap_remove(entry.junction) == entry.time }
    } else {
      junction = u32(rng.below(junction_count))
      entry = Entry { time: rng.below(50), junction, slot: scratch.find_or_add(junction) }
      match model.get(junction) {
        none => frontier.push(edit scratch, entry)
        some(time) if entry.time < time => frontier.lower(edit scratch, entry)
        some(_) => continue
      }

      model[junction] = entry.time
    }

    expect frontier.entries.size == model.size
    expect_sound(frontier, scratch)
  }
}
