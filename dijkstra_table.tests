fn DijkstraTable.time_of(self, node: Node) -> Int? { @state(try @find(node)).time }

fn DijkstraTable.set_time(edit self, node: Node, time: Int) {
  index = @find_or_add(node)
  @state(index).time = time
}

test "a node starts as unreached, and keeps its slot" {
  var table = DijkstraTable.new(4)
  expect table.find(0) is none
  index = table.find_or_add(0)
  expect table.state(index).time == unreached
  expect table.find_or_add(0) == index and table.find(0) == index and table.size == 1
}

test "nodes that collide in the last slot carry on from the first" {
  var table = DijkstraTable.new(4), colliding = List<Node>()
  for node in u32(0)..100 {
    if table.locate(node) == table.slots.size - 1 { colliding.push(node) }
  }

  expect colliding[..4].map(node => table.find_or_add(node)) == [7, 0, 1, 2]
  expect table.find(colliding[3]) == 2 and table.find(colliding[4]) is none
  expect table.has_room(0) and not table.has_room(1)
}

test "a reset empties the table without writing to it" {
  var table = DijkstraTable.new(4)
  table.set_time(9, 50)
  before = copy table.slots
  table.reset()
  expect table.find(9) is none and table.size == 0 and table.slots == before
}

test "a move to the array keeps this search's slots, and no others" {
  var table = DijkstraTable.new(2)
  table.set_time(5, 40)
  table.reset()
  index = table.find_or_add(9)
  edit state = table.state(index)
  (state.time, state.lane, state.queue_position) = (50, 3, 7)
  before = copy state

  table.move_to_direct(10)
  expect table.find(9) == 9 and table.state(9) == before and table.find(5) is none
  expect table.size == 1 and table.has_room(1000)
}

test "the array is made on the first move, and is then reused without being cleared" {
  var table = DijkstraTable.new(2)
  expect table.spare.is_empty()
  table.move_to_direct(10)
  table.set_time(9, 50)
  before = copy table.slots

  table.reset()
  expect table.storage is :hashed and table.slots.size == 4
  table.move_to_direct(10)
  expect table.find(9) is none and table.slots == before
}

// No test can wait for four billion searches, so this one skips to the last of them.
test "a node from the first generation doesn't come back when the number wraps" {
  var table = DijkstraTable.new(4)
  table.set_time(9, 50)
  if each(false, true) { table.move_to_direct(10) }
  table.generation = 0xffff_fffe
  table.reset()
  table.set_time(8, 60)
  if each(false, true) { table.move_to_direct(10) }

  table.reset()
  expect table.generation == 1
  if each(false, true) { table.move_to_direct(10) }
  expect table.find(each(0, 8, 9)) is none
}

type SmallNode = u8 where it < 24
type SmallLimit = u8 where it <= 16
type LastGeneration = u8 where 1 <= it <= 4
type Step = set_time(SmallNode, u8) | reset

test "it agrees with a Map that's cleared" (
  limit: SmallLimit,
  last: LastGeneration,
  steps: List<Step>,
) {
  var table = DijkstraTable.new(limit, last), model = Map<Node, Int>()
  for step in steps {
    match step {
      :set_time(node, time) => {
        if not table.has_room(1) { table.move_to_direct(24) }
        table.set_time(node, time)
        model[node] = time
      }
      :reset => {
        table.reset()
        model = Map()
      }
    }

    expect table.size == model.size
    for node in u32(0)..24 { expect table.time_of(node) == model.get(node) }
  }
}
