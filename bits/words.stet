// Reads and writes bits in a list of 64-bit words. Bit 0 is the lowest bit of the first word.

pub type Width = Int where 0 <= it < 64

// Returns enough zeroed words to hold `bits` bits, and to read a window at any position up to and
// including `bits`.
pub fn zeroed(bits: Size) -> List<u64> { List.filled((bits >> 6) + 2, u64(0)) }

// Returns a word whose lowest `width` bits are set.
pub inline fn mask(width: Width) -> u64 { (u64(1) << width) - 1 }

// Returns the 64 bits that start at `position`.
pub inline fn window(words: [u64], position: Int) -> u64 {
  at = position >> 6
  shift = position & 63

  // The second word is shifted in two steps, since one shift can't move it by 64.
  (words[at] >> shift) | ((words[at + 1] <<% 1) <<% (63 - shift))
}

// Sets the bits from `position` on that are set in `bits`.
pub inline fn set(edit words: [u64], position: Int, bits: u64) {
  at = position >> 6
  shift = position & 63
  words[at] |= bits <<% shift
  words[at + 1] |= (bits >> 1) >> (63 - shift)
}

const each_byte: u64 = 0x0101_0101_0101_0101
const top_of_each_byte: u64 = 0x8080_8080_8080_8080

// Item `n * 256 + byte` is the position of the byte's set bit number n.
const select_in_byte: List<u8> = List.filled_by(8 * 256, item => {
  var byte = u8.wrap(item)
  for _ in 0..item / 256 { byte &= byte -% 1 }
  u8(byte.trailing_zeros())
})

// Returns the position of the set bit that has `n` set bits below it, without a branch. This is
// Vigna's broadword selection: it finds the byte by comparing all eight running counts at once.
pub inline fn select(word: u64, n: Int) -> Int {
  require 0 <= n < word.count_ones()

  pairs = word -% ((word >> 1) & 0x5555_5555_5555_5555)
  nibbles = (pairs & 0x3333_3333_3333_3333) +% ((pairs >> 2) & 0x3333_3333_3333_3333)
  running = ((nibbles +% (nibbles >> 4)) & 0x0f0f_0f0f_0f0f_0f0f) *% each_byte
  passed = (((u64(n) *% each_byte) | top_of_each_byte) -% running) & top_of_each_byte
  shift = passed.count_ones() * 8
  left = n - Int(((running <<% 8) >> shift) & 0xff)
  shift + Int(select_in_byte[left * 256 + Int((word >> shift) & 0xff)])
}
