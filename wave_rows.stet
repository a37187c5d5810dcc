// Helpers for the waves' vector code, which works on rows of eight words, with one bit for each in
// a byte.

import cpu/simd512

pub const row_size = 8

pub type Column = Int where 0 <= it < row_size

pub inline fn bits_where(is_set: fn(Column) -> Bool) -> u8 {
  var bits: u8 = 0
  for k in 0..row_size {
    bits |= if is_set(k) { u8(1) << k } else { 0 }
  }

  bits
}

// For each byte, the columns whose bits are set, and then zeros.
const columns_of: List<[u8; row_size]> = List.filled_by(256, bits => {
  var columns = [u8(0); row_size], count = 0
  for k in 0..row_size {
    if ((bits >> k) & 1) == 0 { continue }
    columns[count] = u8(k)
    count += 1
  }

  columns
})

// Moves the words whose bits are set to the front, in order, and returns how many there are.
pub simd fn keep_marked(edit words: [u64], marks: [u8]) -> Size {
  require words.size == row_size * marks.size
  claim result <= words.size and has_kept(words, result, old words, marks, words.size)

  simd512.enable()
  var kept: Size = 0
  for at, mark in marks {
    invariant kept <= row_size * at and has_kept(words, kept, old words, marks, row_size * at)
    invariant every later in row_size * at..words.size { words[later] == (old words)[later] }

    spec before = words
    pack_row(edit words, row_size * at, kept, mark)
    prove every k in 0..row_size {
      if has_bit(mark, k) {
        kept + rank_of(mark, k) < words.size
          and words[kept + rank_of(mark, k)] == (old words)[row_size * at + k]
      }
    }

    kept += mark.count_ones()
  }

  kept
}

// Writes a row at `to` that starts with the marked words of the row at `from`.
inline fn pack_row(edit words: [u64], from: Size, to: Size, mark: u8) {
  proved require to <= from and from + row_size <= words.size
  claim every at in 0..words.size {
    if to <= at < to + row_size { (old words).has(words[at]) } else { words[at] == (old words)[at] }
  }

  claim every at in from..from + row_size {
    if has_bit(mark, at - from) { words[to + rank_of(mark, at - from)] == (old words)[at] }
  }

  var row = [u64(0); row_size], packed = [u64(0); row_size]
  columns = columns_of[mark]
  for k in 0..row_size { row[k] = words[from + k] }
  for k in 0..row_size { packed[k] = row[columns[k] % row_size] }
  for k in 0..row_size { words[to + k] = packed[k] }
  prove every k in 0..row_size {
    if has_bit(mark, k) { columns[rank_of(mark, k)] == k }
  } by {
    column_is_listed(mark, k)
  }
}

pub spec fn is_marked(marks: [u8], at: Int) -> Bool {
  marks.get(at / row_size) is some(mark) and has_bit(mark, at % row_size)
}

// Whether the first `kept` words are all from `before`, and include its marked ones up to `end`.
spec fn has_kept(words: [u64], kept: Int, before: [u64], marks: [u8], end: Int) -> Bool {
  kept <= words.size
    and end <= before.size
    and (every at in 0..kept { before.has(words[at]) })
    and every at in 0..end {
      if is_marked(marks, at) {
        any to in 0..kept { words[to] == before[at] }
      }
    }
}

// How many of the columns before this one are marked.
fn rank_of(mark: u8, column: Column) -> Int {
  claim 0 <= result <= column and (not has_bit(mark, column) or result < mark.count_ones()) by bits

  (mark & ((u8(1) << column) - 1)).count_ones()
}

fn is_listed(mark: u8, column: Column) -> Bool {
  ((mark >> column) & 1) == 0 or columns_of[mark][rank_of(mark, column)] == column
}

proof fn column_is_listed(mark: u8, column: Column) { claim is_listed(mark, column) }
