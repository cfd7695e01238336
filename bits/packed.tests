test "items of every width read back, and leave their neighbors alone" (seeds: List<u64>) {
  for width in 0..=words.max_width {
    largest = Int(words.mask(width))
    values = [largest, 0, largest] + seeds.map(seed => Int(seed & words.mask(width)))
    var packed = Packed(values.size, largest)
    for index, value in reverse values { packed.initialize(index, value) }
    expect List.filled_by(values.size, index => packed.get(index)) == values
  }
}

test "an item takes no more bits than the largest value needs" {
  expect Packed(6400, 7).size_in_bytes() == 6400 * 3 / 8 + 8
  expect Packed(6400, 0).size_in_bytes() == 8
}
