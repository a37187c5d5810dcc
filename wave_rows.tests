test "it keeps just the marked words, for every pattern of marks" {
  marks = List.filled_by(256, bits => u8(255 - bits))
  var words = List.filled_by(row_size * marks.size, at => u64(at))
  expected = words.filter(at => ((marks[at / row_size] >> (at % row_size)) & 1) == 1)
  kept = keep_marked(edit words, marks)
  expect words[..kept] == expected
}

expect bits_where(k => k == 0 or k > 5) == 0b1100_0001
