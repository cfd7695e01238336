// A running count that starts at 0 and rises by at most 64 at a time, in about two bytes a number.
// It can be searched by value, as a Rising can.

import masks
import ./directory { Directory }

// How many numbers a search compares at once.
const window = 32

// A group rises by less than 2^16, so its first number and the low bits give the rest.
const group_size = 512

pub type Step = Int where 0 <= it <= 64

pub type Counts {
  pub readonly last: Int = 0,
  // Each number, modulo 2^16.
  lows: List<u16> = [0],
  // The first number of each group, in full.
  marks: List<Int> = [0],
  directory: Directory = Directory.empty(),
}

// Returns a list of just 0, with room for `more` numbers.
pub fn Counts.new(more: Size = 0) -> Counts {
  var counts = Counts {}
  counts.lows.reserve_exact(more)
  counts
}

pub inline fn Counts.get(self, position: Size) -> Int {
  mark = @marks[position / group_size]
  mark + (@lows[position] -% u16.wrap(mark))
}

// Adds a number that's `step` above the last.
pub inline fn Counts.add(edit self, step: Step) {
  @last += step
  if @lows.size % group_size == 0 { @marks.push(@last) }
  @lows.push(u16.wrap(@last))
}

// Makes searches quick. They give the same answers without it.
pub fn Counts.finish(edit self) {
  @directory = Directory(@lows.size, window, position => @get(position))
}

// Returns the position of the last number that's at most `value`, and how far below it that is.
pub inline fn Counts.find(self, value: Int) -> (Size, Int) {
  require value >= 0

  first = @directory.first(value) else return @find_far(0, value)

  // An entry and a window each span a few thousand at most, so a difference's low bits give its
  // sign.
  lows = @lows[first..first + window]
  passed = masks.bitmask_x32(k => i16.wrap(u16.wrap(value) -% lows[k]) >= 0).count_ones()
  if not 0 < passed < window { return @find_far(first, value) }
  (first + passed - 1, u16.wrap(value) -% lows[passed - 1])
}

fn Counts.find_far(self, first: Size, value: Int) -> (Size, Int) {
  position = directory.find_far(first, @lows.size, value, at => @get(at))
  (position, value - @get(position))
}

pub fn Counts.size_in_bytes(self) -> Int {
  2 * @lows.size + 8 * @marks.size + @directory.size_in_bytes()
}
