import random

// Searches for each number and both of its neighbors, with and without the directory.
fn expect_matches(steps: [Int]) {
  var rising = Rising(), numbers: List<Int> = [0]
  for step in steps {
    numbers.push(rising.last() + step)
    rising.push(rising.last() + step)
  }

  for _ in 0..2 {
    expect List.filled_by(rising.size(), position => rising.get(position)) == numbers
    for number in numbers {
      for value in [max(number - 1, 0), number, number.saturating_add(1), Int.max_value()] {
        expect rising.find(value) == numbers.partition_point(other => other <= value) - 1
      }
    }

    rising.finish()
  }
}

// A stretch of steps that are each below 2^scale.
data Cluster { count: u8, scale: Int } where 0 <= scale <= 48
type Clusters = List<Cluster> where it.size <= 6

test "clustered numbers agree with a plain list" (clusters: Clusters, seed: u32) {
  var rng = random.new(seed)
  expect_matches(clusters.flat_map(it => List.filled_by(it.count, _ => rng.below(1 << it.scale))))
}

test "lists of about one window, and those that outgrow 32 bits, are searched correctly" {
  for size in 0..40 {
    for step in [0, 1, 1 << 28, (1 << 32) - 1] { expect_matches(List.filled(size, step)) }
  }
}

test "numbers can be as large as an Int" {
  expect_matches([Int.max_value()])
  expect_matches(List.filled(50, 1) + [Int.max_value() - 100] + List.filled(50, 1))
}
