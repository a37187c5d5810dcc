import random { Rng }
import ./wave_labels { new_label, time_in }

const node_count = 24

fn WaveTable.put(edit self, label: Label, position: Position = 0) {
  @make_room(1, node_count)
  index = @locate(label)
  if @is_used(index) { @replace(index, label, position) } else { @add(index, label, position) }
}

test "nodes that collide in the last slot carry on from the first" {
  var table = WaveTable.new(4)
  colliding = List.filled_by(100, node => u64(node)).filter(node => table.locate(node) == 7)
  for node in colliding[..4] { table.put(node) }
  expect colliding[..4].map(node => table.locate(node)) == [7, 0, 1, 2]
  expect 3 <= table.locate(colliding[4]) < 7
  expect table.storage is :hashed and table.find(u32(colliding[4])) is none
}

test "a reset empties both storages without writing to them" {
  var table = WaveTable.new(1)
  table.put(new_label(9, 50))
  table.put(new_label(8, 60))
  (array, hashed) = (copy table.slots.words, copy table.spare.words)

  table.reset()
  expect table.find(9) is none and table.slots.words == hashed
  table.make_room(2, node_count)
  expect table.find(each(8, 9)) is none and table.slots.words == array
}

// On a map this large, a search of up to 8 nodes is short.
const large_node_count = 8 * slots_per_short_node

test "after a short search, a reset erases only the array's used slots" {
  var table = WaveTable.new(1)
  table.put(new_label(9, 50))
  table.make_room(1, large_node_count)
  table.put(new_label(8, 60))
  hashed = copy table.spare.words

  // This has no stamp, so its slot is still empty. Clearing the array would remove it.
  marker = new_label(3, 70)
  table.slots.words[3] = marker

  table.reset()
  expect table.find(9) is none and table.slots.words == hashed
  for _ in 0..2 * max_generation + 2 {
    table.make_room(2, large_node_count)
    expect table.find(8) is none and table.find(9) is none and table.slots.words[3] == marker
    table.put(new_label(8, 60))
    table.reset()
  }
}

test "searches of one node don't clear a hash table that has room for a whole map" {
  var table = WaveTable.new(1_000_000)
  marker = new_label(3, 70)
  table.slots.words[3] = marker
  for _ in 0..max_generation + 2 {
    table.put(new_label(8, 60))
    table.reset()
  }

  expect table.slots.words[3] == marker
}

// Resets the table, and says whether that cleared a storage of over half a megabyte.
fn WaveTable.reset_clears_much(edit self) -> Bool {
  marked = Int(@slots.mark_if_large()) + Int(@spare.mark_if_large())
  @reset()
  Int(@slots.words.has(lane_bits)) + Int(@spare.words.has(lane_bits)) < marked
}

// The mark has no stamp, so its slot is still empty.
fn Slots.mark_if_large(edit self) -> Bool {
  if @words.size <= 65_536 { return false }
  index = @words.find_where(word => not @is_current(word)) else panic("a slot is empty")
  @words[index] = lane_bits
  true
}

test "a short search clears nothing large and leaves nothing, whatever the hash limit" (seed: Int) {
  var rng = random.new(seed)
  var table = WaveTable.new((1 << rng.below(19)) + rng.below(3) - 1, 1 + rng.below(2))
  map_size = 1 << 17
  for _ in 0..4 {
    nodes = Set.of(List.filled_by(1 << rng.below(12), _ => u32(rng.below(map_size))))
    for node in nodes {
      table.make_room(1, map_size)
      table.put(new_label(node, 50))
    }

    has_cleared = table.reset_clears_much()
    expect nodes.size > map_size / 256 or not has_cleared
    expect nodes.all(node => table.find(node) is none)
  }
}

test "nothing is left in the array by short and wide searches in turn" {
  var table = WaveTable.new(each(0, 4), each(1, 2, 3))
  for size in [7, 9, 8, 9, 9, 8, 20, 1, 9, 8] {
    for node in u32(0)..u32(size) {
      table.make_room(1, large_node_count)
      table.put(new_label(node, 50))
    }

    table.reset()
    table.make_room(5, large_node_count)
    for node in u32(0)..node_count { expect table.find(node) is none }
    table.reset()
  }
}

test "a node doesn't come back when the generation wraps" {
  var table = WaveTable.new(each(0, 4))
  table.put(new_label(9, 50))
  for _ in 0..2 * max_generation + 2 {
    table.reset()
    table.put(new_label(8, 60))
    expect table.find(9) is none and table.find(0) is none
    expect table.find(8) == new_label(8, 60) and table.size == 1
  }
}

test "searches that stay in the hash table never clear the array" {
  var table = WaveTable.new(1)
  table.put(new_label(9, 50))
  table.put(new_label(8, 60))
  table.slots.words[3] = new_label(3, 70)
  table.reset()
  array = copy table.spare
  for _ in 0..max_generation + 2 {
    table.put(new_label(9, 50))
    table.reset()
  }

  expect table.spare.words == array.words and table.spare.positions == array.positions
  expect table.spare.stamp == array.stamp and array.words[3] == new_label(3, 70)
}

test "a label is ruled out if it's known already or slower, and not if it ties by another lane" {
  var table = WaveTable.new(each(0, 4)), marks = [u8(0)]
  known = new_label(9, 50)
  table.put(known)
  (quicker, slower) = (new_label(9, 49), new_label(9, 51))
  table.mark_promising(
    [known, slower, quicker, known | lane_bits, new_label(8, 99), new_label(0, 0), known, known],
    edit marks,
  )
  expect marks[0] == 0b0011_1100
}

test "a multiplier is kept while it suits the numbering, and replaced if it doesn't" {
  var table = WaveTable.new(1024)
  for node in 0..1000 { table.put(u64(node)) }
  table.reset()
  expect table.slots.multiplier == first_multiplier

  // The golden ratio is at its worst on multiples of a Fibonacci number.
  for row in 0..300 { table.put(u64(row * 46_368)) }
  table.reset()
  expect table.slots.multiplier != first_multiplier and table.find(46_368) is none
}

// The nodes that one search might reach.
type Numbering = in_order | by_rows | evenly_spaced | shuffled

fn Numbering.nodes(self, edit rng: Rng, count: Size) -> Set<Int> {
  (side, gap) = (count.isqrt(), 1 + rng.below(1 << rng.below(14)))
  Set.of(List.filled_by(count, at => match self {
    :in_order => at
    :by_rows => at / side * (side + gap) + at % side
    :evenly_spaced => at * gap
    :shuffled => rng.below(count * gap)
  }))
}

// Earlier searches may leave any odd multiplier. The worst are near a simple fraction of 2^32.
fn random_multiplier(edit rng: Rng) -> u32 {
  parts = 1 + rng.below(1 << rng.below(13))
  u32.wrap((rng.below(parts) << 32) / parts + rng.below(1 << rng.below(33))) | 1
}

fn Slots.count_tries(self, label: Label) -> Int {
  var index = @home(label), tries = 1
  while node_in(@words[index]) != node_in(label) or not @is_current(@words[index]) {
    index = @slot_to_try(label, tries)
    tries += 1
  }

  expect index == @locate(label)
  tries
}

test "nodes are found in a few tries each, with any multiplier and any numbering" (
  seed: Int,
  numbering: Numbering,
) {
  var rng = random.new(seed)
  limit = 64 << rng.below(6)
  var table = WaveTable.new(limit)
  table.slots.multiplier = random_multiplier(edit rng)
  nodes = numbering.nodes(edit rng, limit)
  for node in nodes { table.put(u64(node)) }
  expect table.storage is :hashed
  expect nodes.keys().sum(node => table.slots.count_tries(u64(node))) <= 6 * nodes.size
}

type SmallNode = u8 where it < node_count
type SmallLimit = u8 where it <= 16
type LastGeneration = u8 where 1 <= it <= 4
type Step = put(SmallNode, u8, Position) | reset

test "it agrees with a Map that's cleared" (
  limit: SmallLimit,
  last: LastGeneration,
  is_crowded: Bool,
  steps: List<Step>,
) {
  var table = WaveTable.new(limit, last), model = Map<Node, (Int, Position)>()

  // This one gives every node the same home.
  if is_crowded { table.slots.multiplier = 1 }
  for step in steps {
    match step {
      :put(node, time, position) => {
        table.put(new_label(node, time), position)
        model[node] = (time, position)
      }
      :reset => {
        table.reset()
        model = Map()
      }
    }

    expect table.size == model.size
    for node in u32(0)..node_count {
      found = table.find(node).map(label => (time_in(label), table.position(table.locate(node))))
      expect found == model.get(node)
    }
  }
}
