// Says where to start searching a list of numbers that starts at 0 and never falls, so that one
// window of them usually has the answer. The list is given by its size, and a function that reads
// it.

import ./order { is_last_within, never_falls }

pub type Directory {
  // For each `value >> shift`, the last position whose number is below all such values, or 0.
  entries: List<u32> = [],
  pub readonly shift: Int where 0 <= it < 64 = 0,
}

// Each entry starts a window of the list. That begins at or below the entry's values, and ends near
// or above them.
pub spec fn Directory.fits(self, numbers: [Int], window: Int) -> Bool {
  window >= 2 and every bucket, entry in @entries {
    entry + window <= numbers.size
      and (entry == 0 or numbers[entry] >> @shift < bucket)
      and bucket - 1 <= numbers[entry + window - 1] >> @shift
  }
}

pub proof fn first_is_near(directory: Directory, numbers: [Int], window: Int, value: Int) {
  require directory.fits(numbers, window), numbers.size > 0, numbers[0] == 0
  require 0 <= value <= Int.max_value()
  claim if directory.first(value) is some(first) {
    first + window <= numbers.size
      and numbers[first] <= value < numbers[first + window - 1] + (2 << directory.shift)
  }
}

// Returns a directory that has no advice.
pub fn Directory.empty() -> Directory { Directory {} }

// On average, an entry covers from a quarter to a half of a window. A list that's tiny, or too long
// for 32-bit positions, gets no entries.
pub inline fn Directory.new(
  size: Size,
  window: Size,
  get: fn(Size) -> Int,
  numbers: ProofOnly<List<Int>>,
) -> Directory {
  proved require window >= 2 and size == numbers.size and never_falls(numbers)
  proved require every position, number in numbers { get(position) == number and number >= 0 }
  claim result.fits(numbers, window)
  claim result.shift == 0
    or size > window and 1 << result.shift <= numbers[size - 1] / (2 * size / window)

  if not window < size <= u32.max_value() { return Directory {} }
  last = get(size - 1)
  shift = max((last / (2 * size / window)).bit_width() - 1, 0)
  var entries = List.filled((last >> shift) + 2, u32(0))

  // An entry is moved back if a window from it would leave the list.
  for position in 0..size - window + 1 {
    invariant every bucket, entry in entries {
      entry == 0 or entry < position and (numbers[entry] >> shift) + 1 == bucket
    }

    invariant every done in 0..position {
      0 <= (numbers[done] >> shift) + 1 < entries.size
        and done <= entries[(numbers[done] >> shift) + 1]
    }

    entries[(get(position) >> shift) + 1] = u32(position)
  }

  var latest = u32(0)
  for bucket, edit entry in entries {
    invariant latest + window <= size and (latest == 0 or numbers[latest] >> shift < bucket)
    invariant every done in 0..bucket {
      entries[done] + window <= size
        and (entries[done] == 0 or numbers[entries[done]] >> shift < done)
        and done - 1 <= numbers[entries[done] + window - 1] >> shift
    }

    latest = max(latest, entry)
    prove if latest + window < size { bucket <= numbers[latest + 1] >> shift }
    entry = latest
  }

  Directory { entries, shift }
}

// Returns a position whose number is at most `value`.
pub inline fn Directory.first(self, value: Int) -> Size? { Int(try @entries.get(value >> @shift)) }

pub fn Directory.size_in_bytes(self) -> Int { 4 * @entries.size }

// Returns the position of the last number that's at most `value`, which may be far beyond `first`.
// The search widens from there.
pub inline fn find_far(
  first: Size,
  size: Size,
  value: Int,
  get: fn(Size) -> Int,
  numbers: ProofOnly<List<Int>>,
) -> Size {
  proved require size == numbers.size and never_falls(numbers)
  proved require every position, number in numbers { get(position) == number }
  proved require first < size and numbers[first] <= value
  claim is_last_within(numbers, value, result)

  var low = first, reach = 16
  while low + reach < size and get(low + reach) <= value {
    low += reach
    reach *= 2
  }

  var count = min(reach, size - low)
  while count > 1 {
    invariant low >= 0 and count >= 1 and low + count <= size and numbers[low] <= value
    invariant low + count == size or value < numbers[low + count]

    half = count >> 1
    low += Int(get(low + half) <= value) * half
    count -= half
  }

  low
}
