// Why sorting the candidates never makes the best of them worse.

part of ranking

// Otherwise `wanted` different vehicles would fit in the places before the last one that's wanted.
pub proof fn still_outranks(
  met: [Candidate],
  sorted: [Candidate],
  wanted: Size,
  arrival: Int,
  number: Int,
) {
  require are_in_order(sorted), are_distinct(sorted)
  require every one in met {
    sorted.has(one) or outranks(sorted, wanted, one.time + one.delay, one.vehicle)
  }

  require outranks(met, wanted, arrival, number)
  claim outranks(sorted, wanted, arrival, number)

  if wanted == 0 or (wanted <= sorted.size and sorted[wanted - 1].is_no_worse(arrival, number)) {
    return
  }

  pigeonhole(met[..wanted], candidate => candidate, sorted[..min(wanted - 1, sorted.size)])
}
