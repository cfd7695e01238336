// Terms for claims about lists of numbers that never fall.

pub spec fn never_falls(numbers: [Int]) -> Bool {
  every later in 0..numbers.size {
    every earlier in 0..later { numbers[earlier] <= numbers[later] }
  }
}

pub proof fn neighbors_suffice(numbers: [Int]) {
  require every k in 1..numbers.size { numbers[k - 1] <= numbers[k] }
  claim never_falls(numbers)
}

// This is the position of the last number that's at most `value`.
pub spec fn is_last_within(numbers: [Int], value: Int, position: Int) -> Bool {
  0 <= position < numbers.size
    and numbers[position] <= value
    and (position + 1 == numbers.size or value < numbers[position + 1])
}
