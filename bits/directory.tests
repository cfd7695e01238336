// The claims would hold even if a directory had no entries, and every search started from 0.

test "evenly spread numbers are found in the first window" {
  (size, step, window) = (each(40, 1000), each(1, 7, 1 << 40), each(16, 32))
  directory = Directory(size, window, position => position * step, proof_only([]))
  for position in 0..size {
    expect directory.first(position * step) is some(first) and first <= position < first + window
  }
}
