// A running count that starts at 0 and rises by at most 64 at a time, in about two bytes a number.
// It can be searched by value, as a Rising can.

import masks
import ./directory { Directory }
import ./order { is_last_within, never_falls }
import ./words

// How many numbers a search compares at once.
const window = 32

// A group rises by less than 2^16, so its first number and the low bits give the rest.
const group_size = 512

pub type Step = Int where 0 <= it <= 64

pub type Counts {
  pub readonly last: Int = 0,
  // Each number, modulo 2^16.
  lows: List<u16> = [0],
  // The first number of each group, in full.
  marks: List<Int> = [0],
  directory: Directory = Directory.empty(),
  pub readonly numbers: ProofOnly<List<Int>> = proof_only([0]),
}
  claim @numbers.size == @lows.size > 0 and @numbers[0] == 0 and @last == @numbers[@lows.size - 1]
  claim never_falls(@numbers) and rises_slowly(@numbers)
  claim every position, low in @lows { low == u16.wrap(@numbers[position]) }
  claim @marks.size == (@lows.size - 1) / group_size + 1
  claim every group, mark in @marks { mark == @numbers[group * group_size] }
  claim @directory.fits(@numbers, window) and @directory.shift <= 10

spec fn rises_slowly(numbers: [Int]) -> Bool {
  every later in 0..numbers.size {
    every earlier in 0..later { numbers[later] - numbers[earlier] <= 64 * (later - earlier) }
  }
}

// Returns a list of just 0, with room for `more` numbers.
pub fn Counts.new(more: Size = 0) -> Counts {
  claim result.numbers == [0]

  var counts = Counts {}
  counts.lows.reserve_exact(more)
  counts
}

pub inline fn Counts.get(self, position: Size) -> Int {
  claim position < @numbers.size and result == @numbers[position]

  mark = @marks[position / group_size]
  mark + (@lows[position] -% u16.wrap(mark))
}

// Adds a number that's `step` above the last.
pub inline fn Counts.add(edit self, step: Step) {
  claim @numbers == old @numbers + [old @last + step]

  @last += step
  @numbers = proof_only(@numbers + [@last])
  if @lows.size % group_size == 0 { @marks.push(@last) }
  @lows.push(u16.wrap(@last))
}

// Frees spare room and makes searches quick. They give the same answers without it.
pub fn Counts.finish(edit self) {
  claim @numbers == old @numbers

  @lows.shrink_to_fit()
  @marks.shrink_to_fit()
  @directory = Directory(@lows.size, window, position => @get(position), @numbers)
}

// Returns the position of the last number that's at most `value`, and how far below it that is.
pub inline fn Counts.find(self, value: Int) -> (Size, Int) {
  require value >= 0
  claim is_last_within(@numbers, value, result.0) and result.1 == value - @numbers[result.0]

  proof directory.first_is_near(@directory, @numbers, window, value)
  first = @directory.first(value) else return @find_far(0, value)

  // An entry and a window each span a few thousand at most, so a difference's low bits give its
  // sign.
  lows = @lows[first..first + window]
  prove 2 << @directory.shift <= 2048
  prove every k in 0..window { -5000 < value - @numbers[first + k] < 5000 }
  prove every k in 0..window {
    i16.wrap(u16.wrap(value) -% lows[k]) == value - @numbers[first + k]
  }

  within = masks.bitmask_x32(k => i16.wrap(u16.wrap(value) -% lows[k]) >= 0)
  prove every k in 0..64 {
    has_bit(within, k) == (k < window and @numbers[first + k] <= value)
  }

  proof words.counts_leading(within)
  passed = within.count_ones()
  if not 0 < passed < window { return @find_far(first, value) }
  (first + passed - 1, u16.wrap(value) -% lows[passed - 1])
}

fn Counts.find_far(self, first: Size, value: Int) -> (Size, Int) {
  proved require first < @numbers.size and @numbers[first] <= value
  claim is_last_within(@numbers, value, result.0) and result.1 == value - @numbers[result.0]

  position = directory.find_far(first, @lows.size, value, at => @get(at), @numbers)
  (position, value - @get(position))
}

pub fn Counts.size_in_bytes(self) -> Int {
  2 * @lows.size + 8 * @marks.size + @directory.size_in_bytes()
}
