// The body of a block: 64 bouts, each as an offset and four bits of its code. Every loop here is a
// few vector instructions, and none has a branch.

import masks

pub const block_size = 64
const half = block_size / 2
pub const bytes_in_each = 2 * (block_size + 1) + half

pub type Slot = Int where 0 <= it < block_size
pub type Nibble = Int where 0 <= it < 16

pub type Body {
  // Where each bout starts, and then where the last one ends.
  pub readonly edges: [u16; block_size + 1],
  // The low bits of each byte are for the block's first half, and the high bits for its second.
  codes: [u8; half],
} where every k in 0..block_size { edges[k] <= edges[k + 1] }

pub inline fn Body.new(edges: [u16; block_size + 1], codes: [Int]) -> Body {
  require codes.size == block_size

  var bytes = [u8(0); half]
  for k in 0..half {
    bytes[k] = u8((codes[k] & 15) | ((codes[k + half] & 15) << 4))
  }

  // allow(slow-guard): the loop is a few vector instructions for each block.
  Body { edges, codes: bytes }
}

pub inline fn Body.code(self, slot: Slot) -> Nibble {
  Int((@codes[slot % half] >> (slot / half * 4)) & 15)
}

pub inline fn Body.all_codes(self) -> [u8; block_size] {
  var codes = [u8(0); block_size]
  for k in 0..half { codes[k] = @codes[k] & 15 }
  for k in 0..half { codes[k + half] = @codes[k] >> 4 }
  codes
}

pub inline fn Body.read_codes(self, edit codes: [Int; block_size]) {
  for k in 0..half { codes[k] = @codes[k] & 15 }
  for k in 0..half { codes[k + half] = @codes[k] >> 4 }
}

// Returns a bit for each bout, which is set if it has this code.
pub inline fn Body.matching(self, code: Nibble) -> u64 {
  low = masks.bitmask_x32(k => (@codes[k] & 15) == u8(code))
  u64(low) | (u64(masks.bitmask_x32(k => (@codes[k] >> 4) == u8(code))) << half)
}

// Returns the bout that an offset is in. There must be one.
pub inline fn Body.slot_at(self, offset: u16) -> Slot {
  // Rows of 64 bytes ask for AVX-512.
  var low = [u16(0); half], high = [u16(0); half]
  for k in 0..half { low[k] = @edges[k + 1] }
  for k in 0..half { high[k] = @edges[k + half + 1] }
  passed = masks.bitmask_x32(k => low[k] <= offset).count_ones()
  passed + masks.bitmask_x32(k => high[k] <= offset).count_ones()
}

// A number for each bout in one half of a block.
type Row = [u16; half]

// Returns how many frames with a code come before an offset.
pub inline fn Body.frames_before(self, code: Nibble, end: u16) -> Int {
  low = lengths(@edges[..half + 1], end, k => (@codes[k] & 15) == u8(code))
  high = lengths(@edges[half..], end, k => (@codes[k] >> 4) == u8(code))
  var both = [u16(0); half], sum = u16(0)
  for k in 0..half { both[k] = add(low[k], high[k]) }
  for k in 0..half {
    invariant Int(sum) + @edges[half] <= Int(@edges[k]) + @edges[k + half]

    sum = add(sum, both[k])
  }

  sum
}

// Returns the offset of the frame with a code that has `number` others before it. There must be
// one.
pub inline fn Body.frame(self, code: Nibble, number: u16) -> Int {
  low = running_lengths(@edges[..half + 1], k => (@codes[k] & 15) == u8(code))
  high = running_lengths(@edges[half..], k => (@codes[k] >> 4) == u8(code))
  var sums = [u16(0); block_size]
  for k in 0..half { sums[k] = low[k] }
  for k in 0..half { sums[k + half] = add(low[half - 1], high[k]) }
  slot = masks.bitmask_x64(k => sums[k] <= number).count_ones()
  Int(@edges[slot + 1]) - sums[slot] + number
}

// For each bout in half a block, returns its frames before `end` if it's chosen, and otherwise 0.
inline fn lengths(edges: [u16], end: u16, is_chosen: fn(masks.Lane32) -> Bool) -> Row {
  proved require edges.size == half + 1 and every k in 0..half { edges[k] <= edges[k + 1] }
  claim fit_their_bouts(result, 1, edges)

  var row = [u16(0); half]
  for k in 0..half {
    length = min(edges[k + 1], end) - min(edges[k], end)
    row[k] = if is_chosen(k) { length } else { 0 }
  }

  row
}

// For each bout in half a block, returns the frames of the chosen bouts up to its end.
inline fn running_lengths(edges: [u16], is_chosen: fn(masks.Lane32) -> Bool) -> Row {
  proved require edges.size == half + 1 and every k in 0..half { edges[k] <= edges[k + 1] }
  claim fit_their_bouts(result, half, edges)

  ones = lengths(edges, u16.max_value(), is_chosen)
  fours = double_sums(double_sums(ones, 1, edges), 2, edges)
  double_sums(double_sums(double_sums(fours, 4, edges), 8, edges), 16, edges)
}

// Turns sums of `count` bouts each into sums of twice as many.
inline fn double_sums(sums: Row, count: Int, edges: [u16]) -> Row {
  proved require 1 <= count <= half and edges.size == half + 1
  proved require fit_their_bouts(sums, count, edges)
  claim fit_their_bouts(result, 2 * count, edges)

  var doubled = [u16(0); half]
  for k in 0..half {
    doubled[k] = add(sums[k], if k >= count { sums[k - count] } else { 0 })
  }

  doubled
}

// Each sum is at most the frames of the `count` bouts up to its own, which is why it fits 16 bits.
spec fn fit_their_bouts(sums: Row, count: Int, edges: [u16]) -> Bool {
  every k in 0..half { Int(sums[k]) + edges[max(k + 1 - count, 0)] <= edges[k + 1] }
}

// Every call is proved not to overflow. A plain `+` would keep its guard, since a build's brief
// search doesn't find that proof.
inline fn add(a: u16, b: u16) -> u16 {
  proved require Int(a) + b <= u16.max_value()
  claim result == Int(a) + b

  a +% b
}
