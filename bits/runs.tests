fn plain_runs(bits: [Bool]) -> List<Run> {
  var found = List<Run>()
  for at, is_set in bits {
    if is_set and (at == 0 or not bits[at - 1]) { found.push(Run { start: at, end: at }) }
    if is_set { found[found.size - 1].end += 1 }
  }

  found
}

fn expect_matches(bits: [Bool]) {
  expected = plain_runs(bits)
  var writer = Writer(expected.size, bits.count(bit => bit), bits.size)
  for run in expected { writer.push(run.start, run.end - run.start, proof_only([])) }
  runs = writer.finish(proof_only([]), proof_only(1))

  for position in 0..=bits.size {
    rank = bits[..position].count(bit => bit)
    expect runs.rank(position) == rank
    expect runs.started_before(position) == expected.count(run => run.start < position)
    expect runs.next_start(position) == expected.first_where(run => run.start >= position)?.start
    expect runs.next_one(position) == bits[position..].find(true).map(ahead => position + ahead)
    if bits.get(position) == true { expect runs.select(rank) == position }
  }

  var walk = runs.walk_from(0)
  for number in 0..=expected.size {
    expect runs.get(number) == expected.get(number)
    expect walk.next() == expected.get(number)
  }
}

test "every vector of up to ten bits agrees with a plain list" {
  for size in 0..=10 {
    for bits in 0..1 << size {
      expect_matches(List.filled_by(size, bit => ((bits >> bit) & 1) == 1))
    }
  }
}

test "a vector of many words agrees with a plain list" (seed: u64) {
  expect_matches(
    List.filled_by(600, at => ((seed +% u64(at / 2)) *% 0x9e37_79b9_7f4a_7c15) >> 63 == 1)
  )
}
