// Helpers for vector code that works on rows of eight words, with one bit for each in a byte.

import cpu/simd512

pub const row_size = 8

pub type Column = Int where 0 <= it < row_size

pub inline fn bits_where(is_set: fn(Column) -> Bool) -> u8 {
  var bits: u8 = 0
  for k in 0..row_size {
    bits |= if is_set(k) { u8(1) << k } else { 0 }
  }

  bits
}

// For each byte, the columns whose bits are set, and then zeros.
const columns_of: List<[u8; row_size]> = List.filled_by(256, bits => {
  var columns = [u8(0); row_size], count = 0
  for k in 0..row_size {
    if ((bits >> k) & 1) == 0 { continue }
    columns[count] = u8(k)
    count += 1
  }

  columns
})

// Moves the words whose bits are set to the front, in order, and returns how many there are.
pub simd fn keep_marked(edit words: [u64], marks: [u8]) -> Size {
  require words.size == row_size * marks.size

  simd512.enable()
  var kept: Size = 0
  for at, mark in marks {
    var row = [u64(0); row_size], packed = [u64(0); row_size]
    columns = columns_of[mark]
    for k in 0..row_size { row[k] = words[row_size * at + k] }
    for k in 0..row_size { packed[k] = row[columns[k] % row_size] }
    for k in 0..row_size { words[kept + k] = packed[k] }
    kept += mark.count_ones()
  }

  kept
}
