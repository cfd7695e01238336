// The body of a block: 64 bouts, each as an offset and four bits of its code. Every loop here is a
// few vector instructions, and none has a branch.

import masks
import ./nibbles { Nibble, nibble_bits, nibble_count, nibble_mask }
import ./order { neighbors_suffice }
import ./words

pub const block_size = 64
const half = block_size / 2
pub const bytes_in_each = 2 * (block_size + 1) + half

pub type Slot = Int where 0 <= it < block_size

pub type Body {
  // Where each bout starts, and then where the last one ends.
  pub readonly edges: [u16; block_size + 1],
  // The low bits of each byte are for the block's first half, and the high bits for its second.
  codes: [u8; half],
} where every k in 0..block_size { edges[k] <= edges[k + 1] }

// The code of a bout, for claims.
pub spec fn Body.nibble(self, slot: Int) -> Int {
  opaque

  require 0 <= slot < block_size
  claim 0 <= result < nibble_count

  Int(if slot < half { @codes[slot] & nibble_mask } else { @codes[slot - half] >> nibble_bits })
}

// The frames before `end` of those of the first `count` bouts that have a code. The edges are the
// body's own, or the block's in full.
pub spec fn Body.sum_of(self, edges: [Int], code: Int, end: Int, count: Int) -> Int {
  require edges.size == block_size + 1, 0 <= count <= block_size

  if count == 0 { return 0 }
  length = min(edges[count], end) - min(edges[count - 1], end)
  @sum_of(edges, code, end, count - 1) + if @nibble(count - 1) == code { length } else { 0 }
}

// This frame is in a bout with a code, and has `number` of that code's frames before it.
pub spec fn Body.is_frame(self, edges: [Int], code: Int, number: Int, frame: Int) -> Bool {
  edges.size == block_size + 1 and any slot in 0..block_size {
    @nibble(slot) == code
      and edges[slot] <= frame < edges[slot + 1]
      and @sum_of(edges, code, edges[block_size], slot) + frame - edges[slot] == number
  }
}

pub inline fn Body.new(edges: [u16; block_size + 1], codes: [Int]) -> Body {
  require codes.size == block_size
  claim result.edges == edges
    and every k in 0..block_size { result.nibble(k) == codes[k] & nibble_mask }

  var bytes = [u8(0); half]
  for k in 0..half {
    bytes[k] = u8((codes[k] & nibble_mask) | ((codes[k + half] & nibble_mask) << nibble_bits))
  }

  // allow(slow-guard): the loop is a few vector instructions for each block.
  Body { edges, codes: bytes }
}

pub inline fn Body.code(self, slot: Slot) -> Nibble {
  claim result == @nibble(slot)

  Int((@codes[slot % half] >> (slot / half * nibble_bits)) & nibble_mask)
}

pub inline fn Body.all_codes(self) -> [u8; block_size] {
  claim every k in 0..block_size { result[k] == @nibble(k) }

  var codes = [u8(0); block_size]
  for k in 0..half { codes[k] = @codes[k] & nibble_mask }
  for k in 0..half { codes[k + half] = @codes[k] >> nibble_bits }
  codes
}

pub inline fn Body.read_codes(self, edit codes: [Int; block_size]) {
  claim every k in 0..block_size { codes[k] == @nibble(k) }

  for k in 0..half { codes[k] = @codes[k] & nibble_mask }
  for k in 0..half { codes[k + half] = @codes[k] >> nibble_bits }
}

// Returns a bit for each bout, which is set if it has this code.
pub inline fn Body.matching(self, code: Nibble) -> u64 {
  claim every k in 0..block_size { has_bit(result, k) == (@nibble(k) == code) }

  low = masks.bitmask_x32(k => (@codes[k] & nibble_mask) == u8(code))
  u64(low) | (u64(masks.bitmask_x32(k => (@codes[k] >> nibble_bits) == u8(code))) << half)
}

// Returns the bout that an offset is in. There must be one.
pub inline fn Body.slot_at(self, offset: u16) -> Slot {
  claim if @edges[0] <= offset { @edges[result] <= offset < @edges[result + 1] }

  // Rows of 64 bytes ask for AVX-512.
  var low = [u16(0); half], high = [u16(0); half]
  for k in 0..half { low[k] = @edges[k + 1] }
  for k in 0..half { high[k] = @edges[k + half + 1] }
  low_passed = masks.bitmask_x32(k => low[k] <= offset)
  high_passed = masks.bitmask_x32(k => high[k] <= offset)
  proof words.counts_leading(low_passed)
  proof words.counts_leading(high_passed)
  proof neighbors_suffice(@edges)
  low_passed.count_ones() + high_passed.count_ones()
}

// A number for each bout in one half of a block.
type Row = [u16; half]

// Returns how many frames with a code come before an offset.
pub inline fn Body.frames_before(self, code: Nibble, end: u16) -> Int {
  claim result == @sum_of(@edges, code, end, block_size)

  low = lengths(@edges[..half + 1], end, k => (@codes[k] & nibble_mask) == u8(code))
  high = lengths(@edges[half..], end, k => (@codes[k] >> nibble_bits) == u8(code))
  var both = [u16(0); half], sum = u16(0)
  for k in 0..half { both[k] = add(low[k], high[k]) }
  for k in 0..half {
    invariant Int(sum) + @edges[half] <= Int(@edges[k]) + @edges[k + half]
    invariant sum == total(low, k) + total(high, k)

    sum = add(sum, both[k])
  }

  // Each row adds up to its half of the sum.
  proof {
    half_adds_up(self, code, end, low, 0, half)
    half_adds_up(self, code, end, high, half, half)
  }

  sum
}

// A row of lengths adds up to its half's part of the sum.
proof fn half_adds_up(body: Body, code: Int, end: u16, row: Row, first: Int, count: Int) {
  spec edges = body.edges

  require 0 <= first <= half, 0 <= count <= half
  require every k in 0..half {
    length = Int(min(edges[first + k + 1], end)) - min(edges[first + k], end)
    row[k] == if body.nibble(first + k) == code { length } else { 0 }
  }

  claim body.sum_of(edges, code, end, first + count)
    == body.sum_of(edges, code, end, first) + total(row, count)

  if count > 0 { half_adds_up(body, code, end, row, first, count - 1) }
}

// Returns the offset of the frame with a code that has `number` others before it. There must be
// one.
pub inline fn Body.frame(self, code: Nibble, number: u16) -> Int {
  claim @is_frame(@edges, code, number, result)

  low = running_lengths(@edges[..half + 1], k => (@codes[k] & nibble_mask) == u8(code))
  high = running_lengths(@edges[half..], k => (@codes[k] >> nibble_bits) == u8(code))
  var sums = [u16(0); block_size]
  for k in 0..half { sums[k] = low[k] }
  for k in 0..half { sums[k + half] = add(low[half - 1], high[k]) }
  proof neighbors_suffice(@edges)
  prove every k in 0..block_size {
    Int(sums[k])
      == (if k == 0 { 0 } else { sums[k - 1] })
        + if @nibble(k) == code { Int(@edges[k + 1]) - @edges[k] } else { 0 }
  }

  prove every k in 0..block_size { sums[k] == @sum_of(@edges, code, @edges[block_size], k + 1) }
  passed = masks.bitmask_x64(k => sums[k] <= number)
  proof words.counts_leading(passed)
  slot = passed.count_ones()
  prove if slot < block_size {
    @sum_of(@edges, code, @edges[block_size], slot) <= number < sums[slot] and @nibble(slot) == code
  }

  Int(@edges[slot + 1]) - sums[slot] + number
}

// For each bout in half a block, returns its frames before `end` if it's chosen, and otherwise 0.
inline fn lengths(edges: [u16], end: u16, is_chosen: fn(masks.Lane32) -> Bool) -> Row {
  proved require edges.size == half + 1 and every k in 0..half { edges[k] <= edges[k + 1] }
  claim fit_their_bouts(result, 1, edges)
  claim every k in 0..half {
    result[k] == if is_chosen(k) { Int(min(edges[k + 1], end)) - min(edges[k], end) } else { 0 }
  }

  var row = [u16(0); half]
  for k in 0..half {
    length = min(edges[k + 1], end) - min(edges[k], end)
    row[k] = if is_chosen(k) { length } else { 0 }
  }

  row
}

// For each bout in half a block, returns the frames of the chosen bouts up to its end.
inline fn running_lengths(edges: [u16], is_chosen: fn(masks.Lane32) -> Bool) -> Row {
  proved require edges.size == half + 1 and every k in 0..half { edges[k] <= edges[k + 1] }
  claim fit_their_bouts(result, half, edges)
  claim every k in 0..half {
    Int(result[k])
      == (if k == 0 { 0 } else { result[k - 1] })
        + if is_chosen(k) { Int(edges[k + 1]) - edges[k] } else { 0 }
  }

  ones = lengths(edges, u16.max_value(), is_chosen)
  twos = double_sums(ones, 1, edges)
  fours = double_sums(twos, 2, edges)
  eights = double_sums(fours, 4, edges)
  sixteens = double_sums(eights, 8, edges)
  sums = double_sums(sixteens, 16, edges)

  // Each stage adds up twice as many lengths, so the last has all those up to its own.
  prove are_sums(ones, 1, ones), are_sums(twos, 2, ones), are_sums(fours, 4, ones)
  prove are_sums(eights, 8, ones), are_sums(sixteens, 16, ones), are_sums(sums, 32, ones)
  sums
}

// Turns sums of `count` bouts each into sums of twice as many.
inline fn double_sums(sums: Row, count: Int, edges: [u16]) -> Row {
  proved require 1 <= count <= half and edges.size == half + 1
  proved require fit_their_bouts(sums, count, edges)
  claim fit_their_bouts(result, 2 * count, edges)
  claim every k in 0..half {
    result[k] == Int(sums[k]) + if k >= count { sums[k - count] } else { 0 }
  }

  var doubled = [u16(0); half]
  for k in 0..half {
    doubled[k] = add(sums[k], if k >= count { sums[k - count] } else { 0 })
  }

  doubled
}

// Each is the sum of the `count` lengths up to its own.
spec fn are_sums(sums: Row, count: Int, lengths: Row) -> Bool {
  require count >= 1

  every k in 0..half {
    sums[k] == total(lengths, k + 1) - total(lengths, max(k + 1 - count, 0))
  }
}

spec fn total(row: Row, count: Int) -> Int {
  require 0 <= count <= half

  if count == 0 { 0 } else { total(row, count - 1) + row[count - 1] }
}

// Each sum is at most the frames of the `count` bouts up to its own, which is why it fits 16 bits.
spec fn fit_their_bouts(sums: Row, count: Int, edges: [u16]) -> Bool {
  every k in 0..half { Int(sums[k]) + edges[max(k + 1 - count, 0)] <= edges[k + 1] }
}

// Every call is proved not to overflow. A plain `+` would keep its guard, since a build's brief
// search doesn't find that proof.
inline fn add(a: u16, b: u16) -> u16 {
  proved require Int(a) + b <= u16.max_value()
  claim result == Int(a) + b

  a +% b
}
