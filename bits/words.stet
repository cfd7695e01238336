// Reads and writes bits in a list of bytes, a word at a time. Bit 0 is the lowest bit of the first
// byte.

part proofs/words

import masks

// One unaligned load of eight bytes has at least this many bits from any position on.
pub const max_width = 56

pub type Width = Int where 0 <= it <= max_width

// Returns how many bytes it takes to hold `bits` bits, and to load a word at any position up to and
// including `bits`.
pub fn bytes_for(bits: Size) -> Size { (bits >> 3) + 8 }

// Whether a bit is set. None is outside the list.
pub spec fn bit_at(bytes: [u8], position: Int) -> Bool {
  opaque

  0 <= position < 8 * bytes.size and has_bit(bytes[position / 8], position % 8)
}

pub fn zeroed(bits: Size) -> List<u8> {
  claim every position: Int { not bit_at(result, position) }

  List.filled(bytes_for(bits), u8(0))
}

// Returns a word whose lowest `width` bits are set.
pub inline fn mask(width: Width) -> u64 { (u64(1) << width) - 1 }

// Returns the bits from `position` up to `window_end(position)`, with zeros above them. Each bit is
// inverted if it's set in `flip`.
pub inline fn window(bytes: [u8], position: Int, flip: u64 = 0) -> u64 {
  claim 0 <= position < 8 * bytes.size
  claim if is_flip(flip) {
    every k in 0..64 {
      has_bit(result, k) == (k < 64 - position % 8 and bit_at(bytes, position + k) == (flip == 0))
    }
  }

  proof if is_flip(flip) and 0 <= position >> 3 <= bytes.size - 8 {
    loads_bits(bytes, position >> 3)
    shifts_down(bytes.load_le64(position >> 3), flip, position & 7)
  }

  (bytes.load_le64(position >> 3) ^ flip) >> (position & 7)
}

pub spec fn is_flip(flip: u64) -> Bool { flip == 0 or flip == u64.max_value() }

pub inline fn window_end(position: Int) -> Int { (position & ~7) + 64 }

// Returns up to 64 bits that end with the one at `last`, which is the highest, with zeros below.
pub inline fn window_ending(bytes: [u8], last: Int) -> u64 {
  claim last >= 0 and every k in 0..64 {
    has_bit(result, k) == (k >= 7 - last % 8 and bit_at(bytes, last - 63 + k))
  }

  at = max((last >> 3) - 7, 0)
  proof if last >= 0 and at <= bytes.size - 8 {
    loads_bits(bytes, at)
    shifts_up(bytes.load_le64(at), 63 - (last - at * 8))
  }

  bytes.load_le64(at) <<% (63 - (last - at * 8))
}

// Sets the bits from `position` on that are set in `bits`, which has at most `max_width` of them.
pub inline fn set(edit bytes: List<u8>, position: Int, bits: u64) {
  proved require bits < 1 << max_width
  claim every other: Int {
    bit_at(bytes, other) == (bit_at(old bytes, other) or has_bit(bits, other - position))
  }

  at = position >> 3
  word = bytes.load_le64(at) | (bits << (position & 7))
  proof loads_bits(bytes, at)
  prove every k in max_width..64 { not has_bit(bits, k) }

  bytes.store_le64(at, word)
  proof loads_bits(bytes, at)
}

// Sets one bit if a condition holds, without a branch.
pub inline fn set_if(edit bytes: [u8], position: Int, is_set: Bool) {
  claim every other in 0..8 * bytes.size {
    bit_at(bytes, other) == (bit_at(old bytes, other) or other == position and is_set)
  }

  bytes[position >> 3] |= u8(Int(is_set)) << (position & 7)
}

// Item `n * 256 + byte` is the position of the byte's set bit number n. The build checks each.
type ByteTable { positions: List<u8> }
  where positions.size == 8 * 256,
    every item, position in positions { selects(u64(item % 256), item / 256, position) }

fn selects(byte: u64, n: Int, position: u8) -> Bool {
  n >= byte.count_ones()
    or position < 8 and ((byte >> position) & 1) == 1 and (byte & mask(position)).count_ones() == n
}

// Select, within a byte.
inline fn ByteTable.select(self, byte: u64, n: Int) -> Int {
  proved require byte < 256 and 0 <= n < ones_below(byte, 8)
  claim result < 8 and has_bit(byte, result) and ones_below(byte, result) == n

  position = @positions[n * 256 + Int(byte)]
  proof {
    counts_all(byte)
    counts_none(byte, 8, 64)
    prove selects(byte, n, position)
    counts_masked(byte, position)
  }

  position
}

const select_in_byte = ByteTable {
  positions: List.filled_by(8 * 256, item => {
    var byte = u8.wrap(item)
    for _ in 0..item / 256 { byte &= byte -% 1 }
    u8(byte.trailing_zeros())
  }),
}

// How many of a word's bits below `end` are set.
pub spec fn ones_below(word: u64, end: Int) -> Int {
  claim 0 <= result <= max(end, 0)

  if end <= 0 { 0 } else { ones_below(word, end - 1) + Int(has_bit(word, end - 1)) }
}

// `left` is `word` without its lowest `count` set bits.
pub spec fn has_dropped(left: u64, word: u64, count: Int) -> Bool {
  every k in 0..64 {
    has_bit(left, k) == (has_bit(word, k) and ones_below(word, k) >= count)
  }
}

// Returns the position of the set bit that has `n` set bits below it, without a branch. It finds
// the byte by halving the word three times.
pub inline fn select(word: u64, n: Int) -> Int {
  require 0 <= n < word.count_ones()
  claim has_bit(word, result) and ones_below(word, result) == n

  shift = byte_with(word, n)
  byte = (word >> shift) & 0xff
  proof counts_masked(word, shift)
  proof counts_in_byte(word, shift, 8)
  position = select_in_byte.select(byte, n - (word & mask(shift)).count_ones())
  proof counts_in_byte(word, shift, position)
  shift + position
}

// Returns the lowest bit of the byte that has set bit number n.
inline fn byte_with(word: u64, n: Int) -> Width {
  proved require 0 <= n < word.count_ones()
  claim ones_below(word, result) <= n < ones_below(word, result + 8)

  quad = if (word & mask(32)).count_ones() <= n { 32 } else { 0 }
  pair = if (word & mask(quad + 16)).count_ones() <= n { quad + 16 } else { quad }
  proof {
    counts_all(word)
    counts_masked(word, 32)
    counts_masked(word, quad + 16)
  }

  if (word & mask(pair + 8)).count_ones() <= n { pair + 8 } else { pair }
}
