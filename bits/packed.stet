// A list of integers that each take the same number of bits, which is at most 56.

import ./words { Width }

pub type Packed { bits: List<u8>, width: Width, mask: u64 }

// Returns `size` zeros, each of which has room for any number from 0 to `largest`.
pub fn Packed.new(size: Size, largest: Int) -> Packed {
  require 0 <= largest < 1 << words.max_width

  width = largest.bit_width()
  Packed { bits: words.zeroed(size * width), width, mask: words.mask(width) }
}

pub inline fn Packed.get(self, index: Int) -> Int {
  Int(words.window(@bits, index * @width) & @mask)
}

pub inline fn Packed.prefetch(self, index: Int) { @bits.prefetch((index * @width) >> 3) }

// Gives an item its value. The item must still be zero.
pub inline fn Packed.initialize(edit self, index: Int, value: Int) {
  require 0 <= value <= @mask

  words.set(edit @bits, index * @width, u64(value))
}

// Adds zeros, until there are `size` items.
pub fn Packed.grow_to(edit self, size: Size) { @bits.grow_to(words.bytes_for(size * @width), 0) }

pub fn Packed.size_in_bytes(self) -> Int { @bits.size }
