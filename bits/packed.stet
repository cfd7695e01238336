// A list of integers that each take the same number of bits, which is at most 56.

import ./words { Width, bit_at }

pub type Packed { pub readonly bits: List<u8>, pub readonly width: Width }

// A packed list that's only read, and whose bits are kept somewhere else.
pub data View { bits: [u8], width: Width }

// An item, for claims. Those past the end are 0.
pub spec fn View.item(self, index: Int) -> Int {
  opaque

  claim result >= 0

  Int(field(@bits, index * @width, @width))
}

pub spec fn Packed.item(self, index: Int) -> Int { @view().item(index) }

// No item from this one on has been given a value.
pub spec fn Packed.is_blank_from(self, first: Int) -> Bool {
  opaque

  every index in first..Int.max_value() { @item(index) == 0 }
}

// The number that `width` bits from a position on make.
spec fn field(bytes: [u8], position: Int, width: Int) -> u64 {
  require 0 <= width <= words.max_width
  claim every k in 0..64 {
    has_bit(result, k) == (k < width and bit_at(bytes, position + k))
  }

  if width == 0 { return 0 }
  top = if bit_at(bytes, position + width - 1) { u64(1) <<% (width - 1) } else { 0 }
  field(bytes, position, width - 1) | top
}

// Returns `size` zeros, each of which has room for any number from 0 to `largest`.
pub fn Packed.new(size: Size, largest: Int) -> Packed {
  require 0 <= largest < 1 << words.max_width
  claim result.is_blank_from(0)

  width = largest.bit_width()
  packed = Packed { bits: words.zeroed(size * width), width }
  prove every index in 0..Int.max_value() { packed.item(index) == 0 } by {
    words.same_bits(field(packed.bits, index * width, width), 0)
  }

  packed
}

pub inline fn Packed.view(self) -> View { View { bits: @bits, width: @width } }

pub inline fn Packed.get(self, index: Int) -> Int {
  claim result == @item(index)

  @view().get(index)
}

pub inline fn View.get(self, index: Int) -> Int {
  claim result == @item(index)

  word = words.window(@bits, index * @width)

  proof words.same_bits(word & words.mask(@width), field(@bits, index * @width, @width))
  Int(word & words.mask(@width))
}

pub inline fn View.prefetch(self, index: Int) { @bits.prefetch((index * @width) >> 3) }

// Gives an item its value. The item must still be zero.
pub inline fn Packed.initialize(edit self, index: Int, value: Int) {
  require 0 <= value <= words.mask(@width)
  claim if (old self).item(index) == 0 { @item(index) == value }
  claim every other in 0..Int.max_value() {
    other == index or @item(other) == (old self).item(other)
  }

  spec (before, start) = (@bits, index * @width)
  words.set(edit @bits, index * @width, u64(value))
  prove every k in @width..64 { not has_bit(u64(value), k) }
  prove if (old self).item(index) == 0 { @item(index) == value } by {
    prove every k in 0..@width {
      not has_bit(field(before, start, @width), k) and not bit_at(before, start + k)
    }

    words.same_bits(field(@bits, start, @width), u64(value))
  }

  prove every other in 0..Int.max_value() {
    other == index or @item(other) == (old self).item(other)
  } by {
    if other != index {
      prove other * @width + @width <= start or other * @width >= start + @width
      words.same_bits(field(@bits, other * @width, @width), field(before, other * @width, @width))
    }
  }
}

// Adds zeros, until there are `size` items.
pub fn Packed.grow_to(edit self, size: Size) {
  claim every index in 0..Int.max_value() { @item(index) == (old self).item(index) }

  spec before = @bits
  @bits.grow_to(words.bytes_for(size * @width), 0)
  prove every index in 0..Int.max_value() { @item(index) == (old self).item(index) } by {
    words.same_bits(field(@bits, index * @width, @width), field(before, index * @width, @width))
  }
}

pub fn Packed.shrink_to_fit(edit self) {
  claim identical(self, old self)

  @bits.shrink_to_fit()
}

pub fn Packed.size_in_bytes(self) -> Int { @bits.size }
