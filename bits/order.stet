// Terms for claims about lists of numbers that never fall.

pub spec fn never_falls(numbers: [Int]) -> Bool {
  every later in 0..numbers.size {
    every earlier in 0..later { numbers[earlier] <= numbers[later] }
  }
}

pub proof fn neighbors_suffice(numbers: [Int]) {
  require every k in 1..numbers.size { numbers[k - 1] <= numbers[k] }
  claim never_falls(numbers)
}
