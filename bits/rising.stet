// A list of numbers that starts at 0 and never falls, such as running totals. It can be searched by
// value, usually with two reads of memory and no branch that depends on them.

import hint
import masks

// How many numbers a search compares at once.
const window = 16

// On average, the directory has an entry for at most this many numbers, and at least half as many.
const numbers_per_entry = 8

pub type Rising {
  // The numbers that fit in 32 bits come first.
  narrow: List<u32> = [0],
  wide: List<Int> = [],
  // For each `value >> shift`, a position at or before the one that a search will find.
  directory: List<u32> = [],
  shift: Int where 0 <= it < 64 = 0,
}

// Returns a list of just 0, with room for `more` numbers.
pub fn Rising.new(more: Size = 0) -> Rising {
  var rising = Rising {}
  rising.narrow.reserve_exact(more)
  rising
}

pub inline fn Rising.size(self) -> Int { @narrow.size + @wide.size }

pub inline fn Rising.get(self, position: Size) -> Int {
  if position < @narrow.size { @narrow[position] } else { @wide[position - @narrow.size] }
}

// Returns a number and the next, if both fit in 32 bits.
pub inline fn Rising.narrow_pair(self, position: Size) -> (u32, u32)? {
  if position + 1 < @narrow.size { (@narrow[position], @narrow[position + 1]) } else { none }
}

pub inline fn Rising.last(self) -> Int { @get(@size() - 1) }

// Adds a number, which mustn't be below the last.
pub inline fn Rising.push(edit self, number: Int) {
  if u32.of(number) is some(narrow) { @narrow.push(narrow) } else { @wide.push(number) }
}

// Makes searches quick. They give the same answers without it.
pub fn Rising.finish(edit self) {
  if @size() <= window { return }
  last = @last()
  shift = (last / (@size() / numbers_per_entry + 1)).bit_width().clamp(1, 64) - 1
  var directory = List.filled((last >> shift) + 2, u32(0))

  // No entry is so late that a window from it would leave the list.
  for position in 0..=min(@size() - window, Int(u32.max_value())) {
    directory[(@get(position) >> shift) + 1] = u32(position)
  }

  var latest = u32(0)
  for edit entry in directory {
    latest = max(latest, entry)
    entry = latest
  }

  (@directory, @shift) = (directory, shift)
}

// Returns the position of the last number that's at most `value`.
pub inline fn Rising.find(self, value: Int) -> Size {
  require value >= 0

  first = Int(@directory.get(value >> @shift) else 0)
  if first + window <= @narrow.size and u32.of(value) is some(wanted) {
    passed = masks.bitmask_x16(k => @narrow[first + k] <= wanted).count_ones()
    if 0 < passed < window { return first + passed - 1 }
  }

  @find_far(first, value)
}

// The same, for a search that may end far from `first`. It widens from there.
fn Rising.find_far(self, first: Size, value: Int) -> Size {
  hint.no_inline()
  var low = first, reach = window
  while low + reach < @size() and @get(low + reach) <= value {
    low += reach
    reach *= 2
  }

  var count = min(reach, @size() - low)
  while count > 1 {
    half = count >> 1
    low += Int(@get(low + half) <= value) * half
    count -= half
  }

  low
}

pub fn Rising.size_in_bytes(self) -> Int { 4 * (@narrow.size + @directory.size) + 8 * @wide.size }
