import random

// Searches for each number and the one below it, with and without the directory.
fn expect_matches(steps: [Int]) {
  var counts = Counts(), numbers: List<Int> = [0]
  for step in steps {
    numbers.push(numbers[numbers.size - 1] + step)
    counts.add(step)
  }

  for _ in 0..2 {
    expect List.filled_by(numbers.size, position => counts.get(position)) == numbers
    for number in numbers {
      for value in [max(number - 1, 0), number] {
        position = numbers.partition_point(other => other <= value) - 1
        expect counts.find(value) == (position, value - numbers[position])
      }
    }

    counts.finish()
  }
}

// A stretch of steps that are each at most `largest`.
data Cluster { count: u8, largest: Step }
type Clusters = List<Cluster> where it.size <= 6

test "clustered steps agree with a plain list" (clusters: Clusters, seed: u32) {
  var rng = random.new(seed)
  expect_matches(clusters.flat_map(it => List.filled_by(it.count, _ => rng.below(it.largest + 1))))
}

test "lists of about one window are searched correctly" {
  for size in 0..70 {
    for step in [0, 1, 64] { expect_matches(List.filled(size, step)) }
  }
}

test "the largest steps pass 2^16 several times, on both sides of a pause" {
  steep = List.filled(2100, 64)
  expect_matches(steep + List.filled(each(0, 700), 0) + steep)
}
