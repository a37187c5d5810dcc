fn ScratchTable.time_of(self, junction: Junction) -> Int? { @label(try @find(junction)).time }

fn ScratchTable.set_time(edit self, junction: Junction, time: Int) {
  index = @find_or_add(junction)
  @label(index).time = time
}

test "a junction starts as unreached, and keeps its slot" {
  var scratch = ScratchTable.new(4)
  expect scratch.find(0) is none
  index = scratch.find_or_add(0)
  expect scratch.label(index).time == unreached
  expect scratch.find_or_add(0) == index and scratch.find(0) == index and scratch.size == 1
}

test "junctions that collide in the last slot carry on from the first" {
  var scratch = ScratchTable.new(4), colliding = List<Junction>()
  for junction in u32(0)..100 {
    if scratch.locate(junction) == scratch.slots.size - 1 { colliding.push(junction) }
  }

  expect colliding[..4].map(junction => scratch.find_or_add(junction)) == [7, 0, 1, 2]
  expect scratch.find(colliding[3]) == 2 and scratch.find(colliding[4]) is none
  expect scratch.has_room(0) and not scratch.has_room(1)
}

test "a reset empties the table without writing to it" {
  var scratch = ScratchTable.new(4)
  scratch.set_time(9, 50)
  before = copy scratch.slots
  scratch.reset()
  expect scratch.find(9) is none and scratch.size == 0 and scratch.slots == before
}

test "a move to the array keeps this search's slots, and no others" {
  var scratch = ScratchTable.new(2)
  scratch.set_time(5, 40)
  scratch.reset()
  index = scratch.find_or_add(9)
  edit label = scratch.label(index)
  (label.time, label.lane, label.queue_position) = (50, 3, 7)
  before = copy label

  scratch.move_to_direct(10)
  expect scratch.find(9) == 9 and scratch.label(9) == before and scratch.find(5) is none
  expect scratch.size == 1 and scratch.has_room(1000)
}

test "the array is made on the first move, and is then reused without being cleared" {
  var scratch = ScratchTable.new(2)
  expect scratch.spare.is_empty()
  scratch.move_to_direct(10)
  scratch.set_time(9, 50)
  before = copy scratch.slots

  scratch.reset()
  expect scratch.storage is :hashed and scratch.slots.size == 4
  scratch.move_to_direct(10)
  expect scratch.find(9) is none and scratch.slots == before
}

// No test can wait for four billion searches, so this one skips to the last of them.
test "a junction from the first generation doesn't come back when the number wraps" {
  var scratch = ScratchTable.new(4)
  scratch.set_time(9, 50)
  if each(false, true) { scratch.move_to_direct(10) }
  scratch.generation = 0xffff_fffe
  scratch.reset()
  scratch.set_time(8, 60)
  if each(false, true) { scratch.move_to_direct(10) }

  scratch.reset()
  expect scratch.generation == 1
  if each(false, true) { scratch.move_to_direct(10) }
  expect scratch.find(each(0, 8, 9)) is none
}

type SmallJunction = u8 where it < 24
type SmallLimit = u8 where it <= 16
type LastGeneration = u8 where 1 <= it <= 4
type Step = set_time(SmallJunction, u8) | reset

test "it agrees with a Map that's cleared" (
  limit: SmallLimit,
  last: LastGeneration,
  steps: List<Step>,
) {
  var scratch = ScratchTable.new(limit, last), model = Map<Junction, Int>()
  for step in steps {
    match step {
      :set_time(junction, time) => {
        if not scratch.has_room(1) { scratch.move_to_direct(24) }
        scratch.set_time(junction, time)
        model[junction] = time
      }
      :reset => {
        scratch.reset()
        model = Map()
      }
    }

    expect scratch.size == model.size
    for junction in u32(0)..24 { expect scratch.time_of(junction) == model.get(junction) }
  }
}
