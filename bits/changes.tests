fn plain_run_starts(numbers: [Int]) -> List<Int> {
  List.filled_by(numbers.size, at => at).filter(at => at == 0 or numbers[at] != numbers[at - 1])
}

test "runs of any numbers and lengths are found" (runs: List<(Int, u8)>, longest: u8) {
  numbers = runs.flat_map(((number, length)) => List.filled(length % (Int(longest) + 1), number))
  expect run_starts(numbers) == plain_run_starts(numbers)
}

test "one change is found wherever it is, and in whichever bit" {
  for at in 0..200 {
    numbers = List.filled(at, 0) + List.filled(200 - at, 1 <<% (at % 64))
    expect run_starts(numbers) == plain_run_starts(numbers)
  }
}

test "every number can be a change" {
  numbers = List.filled_by(each(0, 1, 64, 65, 66, 129, 3000), at => at % 2)
  expect run_starts(numbers) == plain_run_starts(numbers)
}
