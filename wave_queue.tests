import random
import ./wave_labels { new_label, node_in, node_limit }

test "it holds one label for each position, and then refuses more" {
  var queue = WaveQueue.new()
  expect queue.make_room(65_536) and not queue.make_room(65_537)
  queue.clear()
  expect queue.capacity() == 0
}

test "the highest node isn't mistaken for a vacant position" {
  var queue = WaveQueue.new()
  label = new_label(node_limit - 1, 5)
  expect queue.make_room(2)
  position = queue.push(label)
  var taken = List<Label>()
  expect queue.take_below(new_label(0, 6), edit taken) == label
  expect queue.lower(position, label) != queue.push(new_label(1, 9))
}

test "it agrees with a Map of the waiting labels" (seed: Int) {
  var rng = random.new(seed), queue = WaveQueue.new()
  var waiting = Map<u32, Label>(), positions = Map<u32, Position>()
  for _ in 0..8 {
    for _ in 0..rng.below(80) {
      label = new_label(u32(rng.below(200)), rng.below(50))
      expect queue.make_room(1)
      positions[node_in(label)] = match positions.get(node_in(label)) {
        none => queue.push(label)
        some(position) => queue.lower(position, label)
      }

      waiting[node_in(label)] = label
    }

    var taken = List<Label>()
    limit = new_label(0, rng.below(55))
    expect queue.take_below(limit, edit taken) == waiting.values().min()
    expect taken.sorted() == waiting.values().filter(label => label < limit).sorted()
    waiting.retain((_, label) => label >= limit)
  }
}
