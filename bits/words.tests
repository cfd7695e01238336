fn set_positions(word: u64) -> List<Int> {
  List.filled_by(64, bit => bit).filter(bit => ((word >> bit) & 1) == 1)
}

fn expect_selects(word: u64) {
  for n, position in set_positions(word) { expect select(word, n) == position }
}

test "select finds each set bit of a word" (word: u64) {
  expect_selects(word)
  expect_selects(~word)
  expect_selects(word *% 0x9e37_79b9_7f4a_7c15)
}

test "select finds each set bit of every byte, in every place" {
  for byte in 0..256 {
    for shift in 0..64 by 8 { expect_selects(u64(byte) << shift) }
  }
}

test "a window reads back what was set, at every alignment" (seed: u64) {
  bits = seed & mask(max_width)
  for position in 0..=128 {
    var bytes = zeroed(position + max_width)
    set(edit bytes, position, bits)
    expect window(bytes, position) == bits
    expect window_ending(bytes, position + max_width - 1) == bits << (64 - max_width)
    expect bytes.sum(byte => byte.count_ones()) == bits.count_ones()
  }
}
