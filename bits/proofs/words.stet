// Lemmas about counting a word's set bits.

part of words

// Shifting out the bits above `last` leaves those up to it.
pub proof fn counts_through(word: u64, last: Int) {
  require 0 <= last < 64
  claim (word <<% (63 - last)).count_ones() == ones_below(word, last + 1)

  if last > 0 { counts_through(word, last - 1) }
}

pub proof fn counts_all(word: u64) { claim word.count_ones() == ones_below(word, 64) }

// Two stretches that have the same bits have the same count.
pub proof fn counts_same(a: u64, a_start: Int, b: u64, b_start: Int, size: Int) {
  require a_start >= 0, b_start >= 0, size >= 0
  require every k in a_start..a_start + size { has_bit(a, k) == has_bit(b, b_start + k - a_start) }
  claim ones_below(a, a_start + size) - ones_below(a, a_start)
    == ones_below(b, b_start + size) - ones_below(b, b_start)

  if size > 0 { counts_same(a, a_start, b, b_start, size - 1) }
}

pub proof fn counts_none(word: u64, start: Int, end: Int) {
  require 0 <= start <= end, every k in start..end { not has_bit(word, k) }
  claim ones_below(word, end) == ones_below(word, start)

  if start < end { counts_none(word, start, end - 1) }
}

pub proof fn counts_rise(word: u64, start: Int, end: Int) {
  require 0 <= start <= end
  claim ones_below(word, start) <= ones_below(word, end) <= ones_below(word, start) + end - start
  claim if start < end and has_bit(word, start) { ones_below(word, start) < ones_below(word, end) }

  if start < end { counts_rise(word, start, end - 1) }
}

pub proof fn counts_masked(word: u64, end: Int) {
  require 0 <= end < 64
  claim (word & ((u64(1) << end) - 1)).count_ones() == ones_below(word, end)

  low = word & ((u64(1) << end) - 1)
  prove every k in 0..64 { has_bit(low, k) == (k < end and has_bit(word, k)) }
  counts_all(low)
  counts_same(low, 0, word, 0, end)
  counts_none(low, end, 64)
}

// If the set bits all come first, as they do when a rising row is compared with a value, their
// count says where they stop.
pub proof fn counts_leading(word: u64) {
  require every k in 1..64 {
    if has_bit(word, k) { has_bit(word, k - 1) }
  }

  claim every k in 0..64 { has_bit(word, k) == (k < word.count_ones()) }
}

// The step of a loop over a word's set bits.
pub proof fn drops_one(left: u64, word: u64, count: Int) {
  require count >= 0, has_dropped(left, word, count)
  claim has_dropped(masks.clear_first_set_bit(left), word, count + 1)
  claim every k in 0..64 {
    if has_bit(word, k) and ones_below(word, k) == count { k == left.trailing_zeros() }
  }

  first = masks.first_set_bit(left)
  prove every k in 0..=first { ones_below(word, k) <= count }
  prove every k in first + 1..64 { ones_below(word, k) > count }
}

pub proof fn loads_bits(bytes: [u8], at: Int) {
  require 0 <= at <= bytes.size - 8
  claim every k in 0..64 { has_bit(bytes.load_le64(at), k) == bit_at(bytes, 8 * at + k) }

  word = bytes.load_le64(at)
  prove every byte in 0..8 { (word >> (8 * byte)) & 0xff == bytes[at + byte] }
}

proof fn shifts_down(word: u64, flip: u64, count: Int) {
  require 0 <= count < 64, is_flip(flip)
  claim every k in 0..64 {
    has_bit((word ^ flip) >> count, k)
      == (k + count < 64 and has_bit(word, k + count) == (flip == 0))
  }
}

proof fn shifts_up(word: u64, count: Int) {
  require 0 <= count < 64
  claim every k in 0..64 { has_bit(word <<% count, k) == has_bit(word, k - count) }
}

pub proof fn same_bits(a: u64, b: u64) {
  require every k in 0..64 { has_bit(a, k) == has_bit(b, k) }
  claim a == b by bits
}

// Clearing the bits below `first` takes their count from every later count.
pub proof fn counts_from(rest: u64, word: u64, first: Int) {
  require 0 <= first <= 64,
    every k in 0..64 { has_bit(rest, k) == (k >= first and has_bit(word, k)) }
  claim every k in first..65 {
    ones_below(rest, k) == ones_below(word, k) - ones_below(word, first)
  }

  claim rest.count_ones() == word.count_ones() - ones_below(word, first)

  counts_none(rest, 0, first)

  counts_all(rest)
}

// Storing 16 bits changes just those.
pub proof fn stores_bits(before: [u8], after: [u8], at: Int, bits: u16) {
  require 0 <= at <= before.size - 2, after.size == before.size, after.load_le16(at) == bits
  require every other in 0..before.size { at <= other < at + 2 or after[other] == before[other] }
  claim every k in 0..8 * before.size {
    bit_at(after, k)
      == if 8 * at <= k < 8 * at + 16 { has_bit(bits, k - 8 * at) } else { bit_at(before, k) }
  }

  prove every byte in 0..2 { (u64(bits) >> (8 * byte)) & 0xff == after[at + byte] }
}

// A byte's bits and counts are its word's, from where the byte starts.
proof fn counts_in_byte(word: u64, shift: Int, end: Int) {
  spec byte = (word >> shift) & 0xff

  require 0 <= shift <= 56, 0 <= end <= 8

  claim ones_below(word, shift + end) == ones_below(word, shift) + ones_below(byte, end)
  claim if end < 8 { has_bit(word, shift + end) == has_bit(byte, end) }

  prove every k in 0..8 { has_bit(byte, k) == has_bit(word, shift + k) }
}
