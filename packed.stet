// A list of numbers that each take only as many bits as the largest needs.

part proofs/packed

pub type Width = Int where 0 <= it <= 63

pub type PackedNumbers { pub readonly width: Width, words: List<u64> }

// Makes `count` zeros.
pub fn PackedNumbers.new(count: Size, width: Width) -> PackedNumbers {
  claim every index: Size { result.value(index) == 0 }

  // A number may straddle two words, and the spare ones let every number be treated as if it did.
  PackedNumbers { width, words: List.filled(count * width / 64 + 2, u64(0)) }
}

pub spec fn PackedNumbers.value(self, index: Int) -> u64 {
  opaque
  number_at(@words, index * @width, @width)
}

pub fn PackedNumbers.get(self, index: Size) -> u64 {
  claim result == @value(index)

  (word, shift) = @locate(index)
  low_bits((@words[word] >> shift) | ((@words[word + 1] <<% 1) <<% (63 - shift)), @width)
}

// Gives a value to a number that's still 0.
pub fn PackedNumbers.fill_in(edit self, index: Size, value: u64) {
  require (value >> @width) == 0
  claim if (old self).value(index) == 0 { @value(index) == value }
  claim every other: Size { other == index or @value(other) == (old self).value(other) }

  @flip(index, value)
}

// Inverts these bits of a number.
pub inline fn PackedNumbers.flip(edit self, index: Size, bits: u64) {
  require (bits >> @width) == 0
  claim @value(index) == ((old self).value(index) ^ bits)
  claim every other: Size { other == index or @value(other) == (old self).value(other) }

  (word, shift) = @locate(index)
  @words[word] ^= bits <<% shift
  @words[word + 1] ^= (bits >> 1) >> (63 - shift)

  proof reads_back(old @words, @words, index * @width, @width, bits)
  prove every other: Size {
    if other != index { @value(other) == (old self).value(other) }
  } by {
    leaves_alone(old @words, @words, index * @width, @width, bits, other * @width)
  }
}

pub fn PackedNumbers.prefetch(self, index: Size) { @words.prefetch(@locate(index).0) }

// Returns the word where a number starts, and its first bit there.
inline fn PackedNumbers.locate(self, index: Size) -> (Int, Int) {
  bit = index * @width
  (bit / 64, bit % 64)
}

pub fn low_bits(number: u64, width: Width) -> u64 { number & ((u64(1) << width) - 1) }
