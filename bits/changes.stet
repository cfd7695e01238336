// Finds where the runs of equal numbers in a list start, 64 numbers at a time.

import masks
import ./words { ones_below }

// Most words of 64 frames have no more changes than this, so a loop over them isn't mispredicted.
const usual_changes = 4

// The processor's own prefetching stops at each page, so a list that isn't cached needs this.
const read_ahead = 512

// The position of each number before `end` that's the first, or differs from the one before it.
spec fn starts_before(numbers: [Int], end: Int) -> [Int] {
  require 0 <= end <= numbers.size
  claim are_run_starts(result, numbers, end)

  if end == 0 { return [] }
  earlier = starts_before(numbers, end - 1)
  if end == 1 or numbers[end - 1] != numbers[end - 2] { earlier + [end - 1] } else { earlier }
}

// These positions cut the numbers before `end` into runs, each as long as it can be.
pub spec fn are_run_starts(starts: [Int], numbers: [Int], end: Int) -> Bool {
  end <= numbers.size
    and (starts.get(0) else end) == 0
    and every run, start in starts { is_run(numbers, start, starts.get(run + 1) else end, end) }
}

pub spec fn is_run(numbers: [Int], start: Int, next: Int, end: Int) -> Bool {
  0 <= start < next <= end <= numbers.size
    and (start == 0 or numbers[start] != numbers[start - 1])
    and every at in start..next { numbers[at] == numbers[start] }
}

// Returns the position of each number that's the first, or differs from the one before it.
pub simd fn run_starts(numbers: [Int]) -> List<Int> {
  claim are_run_starts(result, numbers, numbers.size)

  if numbers.is_empty() { return [] }
  var starts: List<Int> = [0], found: Size = 1, at: Size = 1
  while at + 64 <= numbers.size {
    invariant starts[..found] == starts_before(numbers, at)

    if starts.size < found + 64 { starts.grow_to(found + min(numbers.size - at, 1024), 0) }
    for line in 0..8 { numbers.prefetch(at + read_ahead + line * 8) }
    changed = changes_in(numbers[at - 1..at + 64])
    write_positions(edit starts[found..found + 64], changed, at)
    proof words.counts_all(changed)
    proof adds_starts(numbers, at, changed, starts, found, 64)
    found += changed.count_ones()
    at += 64
  }

  starts.truncate(found)
  for position in at..numbers.size {
    invariant starts == starts_before(numbers, position)

    if numbers[position] != numbers[position - 1] { starts.push(position) }
  }

  starts
}

// Writes `at` plus the position of each set bit. What's written beyond those means nothing.
inline fn write_positions(edit room: [Int], bits: u64, at: Size) {
  require room.size == 64
  claim has_positions(room, bits, at, 64)

  var left = bits
  for slot in 0..usual_changes {
    proof words.drops_one(left, bits, slot)
    room[slot] = at + left.trailing_zeros()
    left = masks.clear_first_set_bit(left)
  }

  var slot = usual_changes
  while slot < bits.count_ones() {
    invariant words.has_dropped(left, bits, slot) and has_positions(room, bits, at, slot)

    proof words.drops_one(left, bits, slot)
    room[slot] = at + left.trailing_zeros()
    left = masks.clear_first_set_bit(left)
    slot += 1
  }

  proof words.counts_all(bits)
  prove every k in 0..64 {
    if has_bit(bits, k) { ones_below(bits, k) < slot }
  } by {
    words.counts_rise(bits, k, 64)
  }
}

spec fn has_positions(room: [Int], bits: u64, at: Int, count: Int) -> Bool {
  room.size == 64 and every k in 0..64 {
    if has_bit(bits, k) and ones_below(bits, k) < count { room[ones_below(bits, k)] == at + k }
  }
}

proof fn adds_starts(numbers: [Int], at: Int, changed: u64, starts: [Int], found: Int, end: Int) {
  require 1 <= at <= numbers.size - 64, 0 <= found <= starts.size - 64, 0 <= end <= 64
  require every k in 0..64 {
    has_bit(changed, k) == (numbers[at + k] != numbers[at + k - 1])
  }

  require starts[..found] == starts_before(numbers, at)
  require has_positions(starts[found..found + 64], changed, at, 64)
  claim starts[..found + ones_below(changed, end)] == starts_before(numbers, at + end)

  if end > 0 { adds_starts(numbers, at, changed, starts, found, end - 1) }
}

// Returns a bit for each number but the last, which is set if the next one differs.
inline fn changes_in(numbers: [Int]) -> u64 {
  require numbers.size == 65
  claim every k in 0..64 { has_bit(result, k) == (numbers[k + 1] != numbers[k]) }

  // A row of eight Ints asks for AVX-512, and a mask for each row is quicker than one for all.
  var changed: u64 = 0
  for part in 0..8 {
    invariant every k in 0..64 {
      has_bit(changed, k) == (k < part * 8 and numbers[k + 1] != numbers[k])
    }

    var row = [0; 8], bits: u8 = 0
    for k in 0..8 { row[k] = numbers[part * 8 + k] }
    for k in 0..8 {
      invariant every j in 0..64 {
        has_bit(bits, j) == (j < k and numbers[part * 8 + j + 1] != numbers[part * 8 + j])
      }

      bits |= if row[k] != numbers[part * 8 + k + 1] { u8(1) << k } else { 0 }
    }

    changed |= u64(bits) << (part * 8)
  }

  changed
}
