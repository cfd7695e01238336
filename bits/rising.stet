// A list of numbers that starts at 0 and never falls, such as running totals. It can be searched by
// value, usually with two reads of memory and no branch that depends on them.

import masks
import ./directory { Directory }

// How many numbers a search compares at once.
const window = 16

pub type Rising {
  // The numbers that fit in 32 bits come first.
  narrow: List<u32> = [0],
  wide: List<Int> = [],
  directory: Directory = Directory.empty(),
}

// Returns a list of just 0, with room for `more` numbers.
pub fn Rising.new(more: Size = 0) -> Rising {
  var rising = Rising {}
  rising.narrow.reserve_exact(more)
  rising
}

pub inline fn Rising.size(self) -> Int { @narrow.size + @wide.size }

pub inline fn Rising.get(self, position: Size) -> Int {
  if position < @narrow.size { @narrow[position] } else { @wide[position - @narrow.size] }
}

// Returns a number and the next, if both fit in 32 bits.
pub inline fn Rising.narrow_pair(self, position: Size) -> (u32, u32)? {
  if position + 1 < @narrow.size { (@narrow[position], @narrow[position + 1]) } else { none }
}

pub inline fn Rising.last(self) -> Int { @get(@size() - 1) }

// Adds a number, which mustn't be below the last.
pub inline fn Rising.push(edit self, number: Int) {
  if u32.of(number) is some(narrow) { @narrow.push(narrow) } else { @wide.push(number) }
}

// Makes searches quick. They give the same answers without it.
pub fn Rising.finish(edit self) {
  @directory = Directory(@size(), window, position => @get(position))
}

// Returns the position of the last number that's at most `value`.
pub inline fn Rising.find(self, value: Int) -> Size {
  require value >= 0

  first = @directory.first(value) else 0
  if first + window <= @narrow.size and u32.of(value) is some(wanted) {
    passed = masks.bitmask_x16(k => @narrow[first + k] <= wanted).count_ones()
    if 0 < passed < window { return first + passed - 1 }
  }

  @find_far(first, value)
}

fn Rising.find_far(self, first: Size, value: Int) -> Size {
  directory.find_far(first, @size(), value, position => @get(position))
}

pub fn Rising.size_in_bytes(self) -> Int {
  4 * @narrow.size + 8 * @wide.size + @directory.size_in_bytes()
}
