// A list of numbers that starts at 0 and never falls, such as running totals. It can be searched by
// value, usually with two reads of memory and no branch that depends on them.

import masks
import ./directory { Directory }
import ./order { is_last_within, never_falls }
import ./words

// How many numbers a search compares at once.
const window = 16

pub type Rising {
  // The numbers that fit in 32 bits come first.
  narrow: List<u32> = [0],
  wide: List<Int> = [],
  directory: Directory = Directory.empty(),
  pub readonly numbers: ProofOnly<List<Int>> = proof_only([0]),
}
  claim @numbers.size == @narrow.size + @wide.size and @narrow.size > 0 and @numbers[0] == 0
  claim never_falls(@numbers)
  claim every position, number in @narrow { @numbers[position] == number }
  claim every position, number in @wide {
    @numbers[@narrow.size + position] == number and number > u32.max_value()
  }
  claim @directory.fits(@numbers, window)

// Returns a list of just 0, with room for `more` numbers.
pub fn Rising.new(more: Size = 0) -> Rising {
  claim result.numbers == [0]

  var rising = Rising {}
  rising.narrow.reserve_exact(more)
  rising
}

pub inline fn Rising.size(self) -> Int { @narrow.size + @wide.size }

pub inline fn Rising.get(self, position: Size) -> Int {
  claim position < @numbers.size and result == @numbers[position]

  if position < @narrow.size { @narrow[position] } else { @wide[position - @narrow.size] }
}

// Returns a number and the next, if both fit in 32 bits.
pub inline fn Rising.narrow_pair(self, position: Size) -> (u32, u32)? {
  claim if result is some((number, next)) {
    position + 1 < @numbers.size and number == @numbers[position] and next == @numbers[position + 1]
  }

  if position + 1 < @narrow.size { (@narrow[position], @narrow[position + 1]) } else { none }
}

pub inline fn Rising.last(self) -> Int { @get(@size() - 1) }

// Adds a number, which mustn't be below the last.
pub inline fn Rising.push(edit self, number: Int) {
  proved require number >= @numbers[@numbers.size - 1]
  claim @numbers == old @numbers + [number]

  if u32.of(number) is some(narrow) { @narrow.push(narrow) } else { @wide.push(number) }
  @numbers = proof_only(@numbers + [number])
}

// Frees spare room and makes searches quick. They give the same answers without it.
pub fn Rising.finish(edit self) {
  claim @numbers == old @numbers

  @narrow.shrink_to_fit()
  @wide.shrink_to_fit()
  @directory = Directory(@size(), window, position => @get(position), @numbers)
}

// Returns the position of the last number that's at most `value`.
pub inline fn Rising.find(self, value: Int) -> Size {
  require value >= 0
  claim is_last_within(@numbers, value, result)

  first = @directory.first(value) else 0
  if first + window <= @narrow.size and u32.of(value) is some(wanted) {
    passed = masks.bitmask_x16(k => @narrow[first + k] <= wanted).count_ones()
    if 0 < passed < window { return first + passed - 1 }
  }

  @find_far(first, value)
}

fn Rising.find_far(self, first: Size, value: Int) -> Size {
  proved require first < @numbers.size and @numbers[first] <= value
  claim is_last_within(@numbers, value, result)

  directory.find_far(first, @size(), value, position => @get(position), @numbers)
}

pub fn Rising.size_in_bytes(self) -> Int {
  4 * @narrow.size + 8 * @wide.size + @directory.size_in_bytes()
}
