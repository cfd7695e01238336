// Finds where the runs of equal numbers in a list start, 64 numbers at a time.

import masks

// Most words of 64 frames have no more changes than this, so a loop over them isn't mispredicted.
const usual_changes = 4

// The processor's own prefetching stops at each page, so a list that isn't cached needs this.
const read_ahead = 512

// Returns the position of each number that's the first, or differs from the one before it.
pub simd fn run_starts(numbers: [Int]) -> List<Int> {
  if numbers.is_empty() { return [] }
  var starts: List<Int> = [0], found: Size = 1, at: Size = 1
  while at + 64 <= numbers.size {
    if starts.size < found + 64 { starts.grow_to(found + min(numbers.size - at, 1024), 0) }
    for line in 0..8 { numbers.prefetch(at + read_ahead + line * 8) }
    var changed = changes_in(numbers[at - 1..at + 64])
    count = changed.count_ones()

    // What's written beyond `count` is overwritten or cut off later.
    edit room = starts[found..found + 64]
    for slot in 0..usual_changes {
      room[slot] = at + changed.trailing_zeros()
      changed = masks.clear_first_set_bit(changed)
    }

    var slot = usual_changes
    while slot < count {
      room[slot] = at + changed.trailing_zeros()
      changed = masks.clear_first_set_bit(changed)
      slot += 1
    }

    found += count
    at += 64
  }

  starts.truncate(found)
  for position in at..numbers.size {
    if numbers[position] != numbers[position - 1] { starts.push(position) }
  }

  starts
}

// Returns a bit for each number but the last, which is set if the next one differs.
inline fn changes_in(numbers: [Int]) -> u64 {
  require numbers.size == 65

  // A row of eight Ints asks for AVX-512, and a mask for each row is quicker than one for all.
  var changed: u64 = 0
  for part in 0..8 {
    var row = [0; 8], bits: u8 = 0
    for k in 0..8 { row[k] = numbers[part * 8 + k] }
    for k in 0..8 {
      bits |= if row[k] != numbers[part * 8 + k + 1] { u8(1) << k } else { 0 }
    }

    changed |= u64(bits) << (part * 8)
  }

  changed
}
