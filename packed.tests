import random

test "numbers of every width read back, whatever order they're written in" {
  width = each(0..=63)
  largest = low_bits(u64.max_value(), width)
  var rng = random.new(width), order = List.filled_by(130, index => index)
  numbers = order.map(_ => [0, largest, rng.next() & largest][rng.below(3)])
  rng.shuffle(edit order)

  var packed = PackedNumbers.new(numbers.size, width)
  for index in order { packed.fill_in(index, numbers[index]) }
  for index, number in numbers { expect packed.get(index) == number }
}

test "a number of any width can be flipped to any other, without disturbing the rest" {
  width = each(0..=63)
  largest = low_bits(u64.max_value(), width)
  var rng = random.new(width), numbers = List.filled(70, u64(0))
  var packed = PackedNumbers.new(numbers.size, width)
  for _ in 0..300 {
    index = rng.below(numbers.size)
    numbers[index] = [0, largest, rng.next() & largest][rng.below(3)]
    packed.flip(index, packed.get(index) ^ numbers[index])
    expect List.filled_by(numbers.size, at => packed.get(at)) == numbers
  }
}

expect low_bits(0b1101, 3) == 0b101 and low_bits(0b1101, 0) == 0
