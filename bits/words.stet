// Reads and writes bits in a list of bytes, a word at a time. Bit 0 is the lowest bit of the first
// byte.

// One unaligned load of eight bytes has at least this many bits from any position on.
pub const max_width = 56

pub type Width = Int where 0 <= it <= max_width

// Returns how many bytes it takes to hold `bits` bits, and to load a word at any position up to and
// including `bits`.
pub fn bytes_for(bits: Size) -> Size { (bits >> 3) + 8 }

pub fn zeroed(bits: Size) -> List<u8> { List.filled(bytes_for(bits), u8(0)) }

// Returns a word whose lowest `width` bits are set.
pub inline fn mask(width: Width) -> u64 { (u64(1) << width) - 1 }

// Returns the bits from `position` up to `window_end(position)`, with zeros above them. Each bit is
// inverted if it's set in `flip`.
pub inline fn window(bytes: [u8], position: Int, flip: u64 = 0) -> u64 {
  (bytes.load_le64(position >> 3) ^ flip) >> (position & 7)
}

pub inline fn window_end(position: Int) -> Int { (position & ~7) + 64 }

// Returns up to 64 bits that end with the one at `last`, which is the highest, with zeros below.
pub inline fn window_ending(bytes: [u8], last: Int) -> u64 {
  at = max((last >> 3) - 7, 0)
  bytes.load_le64(at) <<% (63 - (last - at * 8))
}

// Sets the bits from `position` on that are set in `bits`, which has at most `max_width` of them.
pub inline fn set(edit bytes: List<u8>, position: Int, bits: u64) {
  at = position >> 3
  bytes.store_le64(at, bytes.load_le64(at) | (bits << (position & 7)))
}

// Item `n * 256 + byte` is the position of the byte's set bit number n.
const select_in_byte: List<u8> = List.filled_by(8 * 256, item => {
  var byte = u8.wrap(item)
  for _ in 0..item / 256 { byte &= byte -% 1 }
  u8(byte.trailing_zeros())
})

// Returns the position of the set bit that has `n` set bits below it, without a branch. It finds
// the byte by halving the word three times.
pub inline fn select(word: u64, n: Int) -> Int {
  require 0 <= n < word.count_ones()
  tested claim ((word >> result) & 1) == 1 and (word & ((u64(1) << result) - 1)).count_ones() == n

  quad = if (word & mask(32)).count_ones() <= n { 32 } else { 0 }
  pair = if (word & mask(quad + 16)).count_ones() <= n { quad + 16 } else { quad }
  shift = if (word & mask(pair + 8)).count_ones() <= n { pair + 8 } else { pair }
  left = n - (word & mask(shift)).count_ones()
  shift + Int(select_in_byte[left * 256 + Int((word >> shift) & 0xff)])
}
