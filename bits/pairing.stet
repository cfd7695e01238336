// A pair is two codes in one number: the first labeling's, shifted left, and then the second's.

// How many of a pair's bits are the second code's.
pub type Shift = Int where 0 <= it < 64

// The mask for each shift. Working one out for every pair slows `disagreements` by a tenth or more.
const low_masks: List<Int> = List.filled_by(64, shift => ~(-1 << shift))

pub inline fn pack(first: Int, second: Int, shift: Shift) -> Int {
  proved require first >= 0 and 0 <= second < 1 << shift
  claim result == (first << shift) + second

  proof unpacks(first, second, shift)
  (first << shift) | second
}

pub inline fn unpack(pair: Int, shift: Shift) -> (Int, Int) {
  (pair >> shift, pair & low_masks[shift])
}

// A pair gives back both of its codes.
pub proof fn unpacks(first: Int, second: Int, shift: Shift) {
  require first >= 0, 0 <= second < 1 << shift
  claim ((first << shift) + second) >> shift == first
  claim if (first << shift) + second <= Int.max_value() {
    ((first << shift) + second) & ((1 << shift) - 1) == second
  }

  claim if first << shift <= Int.max_value() {
    (first << shift) | second == (first << shift) + second
  }
}
