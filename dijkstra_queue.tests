import random

const node_count = 100

fn expect_sound(queue: DijkstraQueue, table: DijkstraTable) {
  for position, entry in queue.entries {
    expect table.find(entry.node) == entry.slot
    expect table.state(entry.slot).queue_position == position
    if position > 0 {
      expect queue.entries[(position - 1) / arity].time <= entry.time
    }
  }
}

test "a cleared queue is empty" {
  var table = DijkstraTable.new(1), queue = DijkstraQueue.new()
  entry = QueueEntry { time: 5, node: 7, slot: table.find_or_add(7) }
  queue.push(edit table, entry)
  queue.clear()
  expect queue.pop(edit table) is none
}

// The steps come from a seed, since a generated list is seldom long enough to make a deep heap.
test "it gives the least time first, before and after the table moves" (seed: Int) {
  var rng = random.new(seed), queue = DijkstraQueue.new(), model = Map<Node, Int>()
  var table = DijkstraTable.new(rng.below(node_count))
  for _ in 0..200 {
    if not table.has_room(1) {
      table.move_to_direct(node_count)
      queue.follow_move()
    }

    if rng.chance(0.25) {
      popped = queue.pop(edit table)
      expect popped?.time == model.values().min()
      if popped is some(entry) { expect model.swap_remove(entry.node) == entry.time }
    } else {
      node = u32(rng.below(node_count))
      entry = QueueEntry { time: rng.below(50), node, slot: table.find_or_add(node) }
      match model.get(node) {
        none => queue.push(edit table, entry)
        some(time) if entry.time < time => queue.lower(edit table, entry)
        some(_) => continue
      }

      model[node] = entry.time
    }

    expect queue.entries.size == model.size
    expect_sound(queue, table)
  }
}
