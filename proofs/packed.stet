// Why a packed number reads back, and doesn't disturb the others.

part of packed

spec fn field(low: u64, high: u64, shift: Width, width: Width) -> u64 {
  low_bits((low >> shift) | ((high <<% 1) <<% (63 - shift)), width)
}

// The number that starts at this bit.
spec fn number_at(words: [u64], bit: Int, width: Width) -> u64 {
  if bit < 0 or bit / 64 + 1 >= words.size { return 0 }
  field(words[bit / 64], words[bit / 64 + 1], bit % 64, width)
}

spec fn low_part(value: u64, shift: Width) -> u64 { value <<% shift }

spec fn high_part(value: u64, shift: Width) -> u64 { (value >> 1) >> (63 - shift) }

spec fn is_written(before: [u64], after: [u64], bit: Int, value: u64) -> Bool {
  word = bit / 64
  0 <= bit
    and word + 1 < before.size
    and after == before
      .with_item_at(word, before[word] ^ low_part(value, bit % 64))
      .with_item_at(word + 1, before[word + 1] ^ high_part(value, bit % 64))
}

proof fn parts_join(low: u64, high: u64, value: u64, shift: Width, width: Width) {
  require (value >> width) == 0
  claim field(low ^ low_part(value, shift), high ^ high_part(value, shift), shift, width)
    == (field(low, high, shift, width) ^ value) by bits
}

proof fn reads_back(before: [u64], after: [u64], bit: Int, width: Width, value: u64) {
  require is_written(before, after, bit, value), (value >> width) == 0
  claim number_at(after, bit, width) == (number_at(before, bit, width) ^ value)

  parts_join(before[bit / 64], before[bit / 64 + 1], value, bit % 64, width)
}

proof fn leaves_alone(before: [u64], after: [u64], bit: Int, width: Width, value: u64, other: Int) {
  require is_written(before, after, bit, value), (value >> width) == 0
  require bit + width <= other or other + width <= bit
  claim number_at(after, other, width) == number_at(before, other, width)

  word = other / 64
  if other < 0 or word + 1 >= before.size { return }
  prove every k in 0..64 {
    has_bit(number_at(after, other, width), k) == has_bit(number_at(before, other, width), k)
  }

  same_bits_are_equal(number_at(after, other, width), number_at(before, other, width))
}

proof fn same_bits_are_equal(a: u64, b: u64) {
  require every k in 0..64 { has_bit(a, k) == has_bit(b, k) }
  claim a == b by bits
}
