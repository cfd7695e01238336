// Says where to start searching a list of numbers that starts at 0 and never falls, so that one
// window of them usually has the answer. The list is given by its size, and a function that reads
// it.

pub type Directory {
  // For each `value >> shift`, the last position whose number is below all such values, or 0.
  entries: List<u32> = [],
  shift: Int where 0 <= it < 64 = 0,
}

// Returns a directory that has no advice.
pub fn Directory.empty() -> Directory { Directory {} }

// On average, an entry covers from a quarter to a half of a window. A list that's tiny, or too long
// for 32-bit positions, gets no entries.
pub inline fn Directory.new(size: Size, window: Size, get: fn(Size) -> Int) -> Directory {
  if not window < size <= u32.max_value() { return Directory {} }
  last = get(size - 1)
  shift = max((last / (2 * size / window)).bit_width() - 1, 0)
  var entries = List.filled((last >> shift) + 2, u32(0))

  // An entry is moved back if a window from it would leave the list.
  for position in 0..=size - window { entries[(get(position) >> shift) + 1] = u32(position) }

  var latest = u32(0)
  for edit entry in entries {
    latest = max(latest, entry)
    entry = latest
  }

  Directory { entries, shift }
}

// Returns a position whose number is at most `value`.
pub inline fn Directory.first(self, value: Int) -> Size? { Int(try @entries.get(value >> @shift)) }

pub fn Directory.size_in_bytes(self) -> Int { 4 * @entries.size }

// Returns the position of the last number that's at most `value`, which may be far beyond `first`.
// The search widens from there.
pub inline fn find_far(first: Size, size: Size, value: Int, get: fn(Size) -> Int) -> Size {
  var low = first, reach = 16
  while low + reach < size and get(low + reach) <= value {
    low += reach
    reach *= 2
  }

  var count = min(reach, size - low)
  while count > 1 {
    half = count >> 1
    low += Int(get(low + half) <= value) * half
    count -= half
  }

  low
}
