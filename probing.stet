// What the proofs of both hash tables need to know about linear probing.

// Whether a probe passes `at` on its way from `start` to `end`, which may be round the table's end.
pub spec fn is_passed(start: Int, at: Int, end: Int) -> Bool {
  if start <= end { start <= at < end } else { start <= at or at < end }
}

pub proof fn next_slot(index: u64, size: u64) {
  require index < size, (size & (size - 1)) == 0
  claim ((index + 1) & (size - 1)) == if index + 1 == size { 0 } else { index + 1 } by bits
}
