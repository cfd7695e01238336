// A sparse bit vector with rank and select, in the Elias-Fano encoding. The positions of its set
// bits are called its members. Each takes about 3 + log2(largest / size) bits.
//
// A member's low bits are stored as they are, and its high bits choose a bucket. `highs` has a 0 at
// the start of each bucket, a 1 for each member in it, and a last 0 after all the buckets.

import ./packed { Packed }
import ./words { Width }

// The position of every 64th one and every 64th zero in `highs` is kept, so a search starts nearby.
const sample_shift = 6
const sample_step = 1 << sample_shift

// How many words a search reads before it takes the run that it's in for a long one.
const short_scan = 6

// An exclusive-or with one of these turns the bits that a search is for into ones.
const ones: u64 = 0
const zeros: u64 = 0xffff_ffff_ffff_ffff

pub type Sparse {
  pub readonly size: Size,
  largest: Int,
  low_width: Width,
  lows: Packed,
  highs: List<u8>,
  zeros_before_ones: Packed,
  ones_before_zeros: Packed,
}

// A place between two members. Both `rank` members and `rank` ones of `highs` come before it.
pub type Cursor { pub readonly rank: Int, bit: Int }

// Collects a known number of members, in rising order.
pub type Writer {
  size: Size,
  largest: Int,
  low_width: Width,
  lows: Packed,
  highs: List<u8>,
  written: Size = 0,
  last: Int = -1,
}

pub fn Writer.new(size: Size, largest: Int) -> Writer {
  require largest >= 0

  // Any width gives the right answers, and holding it to the widest costs at most 128 buckets.
  low_width = ((largest / max(size, 1)).bit_width() - 1).clamp(0, words.max_width)
  lows = Packed(size, Int(words.mask(low_width)))
  highs = words.zeroed(size + zero_count(largest, low_width))
  Writer { size, largest, low_width, lows, highs }
}

pub inline fn Writer.push(edit self, member: Int) {
  require @last < member <= @largest, @written < @size

  @lows.initialize(@written, Int(u64(member) & words.mask(@low_width)))
  bit = (member >> @low_width) + 1 + @written
  @highs[bit >> 3] |= u8(1) << (bit & 7)
  @written += 1
  @last = member
}

pub fn Writer.finish(take self) -> Sparse {
  require @written == @size

  Writer { size, largest, low_width, lows, highs, .. } = take self
  zero_total = zero_count(largest, low_width)
  zeros_before_ones = sample(highs, ones, size, zero_total)
  ones_before_zeros = sample(highs, zeros, zero_total, size)
  Sparse { size, largest, low_width, lows, highs, zeros_before_ones, ones_before_zeros }
}

fn zero_count(largest: Int, low_width: Width) -> Size { (largest >> low_width) + 2 }

// Returns how many bits of the other kind come before each sampled bit of this kind.
fn sample(highs: [u8], kind: u64, count: Size, other_count: Size) -> Packed {
  var samples = Packed(count.ceil_div(sample_step), other_count), wanted = 0, seen = 0
  for start in 0..count + other_count by 64 {
    word = words.window(highs, start, kind)
    while wanted < min(seen + word.count_ones(), count) {
      position = start + words.select(word, wanted - seen)
      samples.initialize(wanted >> sample_shift, position - wanted)
      wanted += sample_step
    }

    seen += word.count_ones()
  }

  samples
}

// Returns the member that has `rank` members below it.
pub inline fn Sparse.select(self, rank: Int) -> Int { @member(rank, @cursor_at(rank).bit) }

// Returns a cursor just before the member that has `rank` members below it.
pub inline fn Sparse.cursor_at(self, rank: Int) -> Cursor {
  require 0 <= rank < @size

  @lows.prefetch(rank)
  Cursor { rank, bit: @find(ones, rank) }
}

// Returns a cursor after all the members that are below `position`, so its rank is their number.
pub inline fn Sparse.seek(self, position: Int) -> Cursor {
  require 0 <= position <= @largest

  bucket = position >> @low_width

  // The sample says about where the low bits are, so they can load while `highs` does.
  @lows.prefetch(
    @ones_before_zeros.get(bucket >> sample_shift) + ((bucket & (sample_step - 1)) >> 1)
  )
  bit = @find(zeros, bucket) + 1
  ahead = words.window(@highs, bit, zeros)
  var count = if ahead != 0 { ahead.trailing_zeros() } else { @find_far(zeros, bucket + 1) - bit }
  var rank = bit - bucket - 1

  // Most buckets hold a member or two, but one long gap can crowd all the members into a few.
  low = Int(u64(position) & words.mask(@low_width))
  while count > 0 {
    half = count >> 1
    is_below = Int(@lows.get(rank + half) < low)
    rank += is_below * (half + 1)
    count = (count - is_below) >> 1
  }

  Cursor { rank, bit: rank + bucket + 1 }
}

// Returns the member after the cursor, and moves the cursor past it.
pub inline fn Sparse.next(self, edit cursor: Cursor) -> Int {
  require cursor.rank < @size

  ahead = words.window(@highs, cursor.bit)
  bit = if ahead != 0 { cursor.bit + ahead.trailing_zeros() } else { @find_far(ones, cursor.rank) }
  cursor = Cursor { rank: cursor.rank + 1, bit: bit + 1 }
  @member(cursor.rank - 1, bit)
}

// Returns the member before the cursor.
pub inline fn Sparse.before(self, cursor: Cursor) -> Int {
  require cursor.rank > 0

  last = cursor.bit - 1
  behind = words.window_ending(@highs, last)
  bit = if behind != 0 { last - behind.leading_zeros() } else { @find_far(ones, cursor.rank - 1) }
  @member(cursor.rank - 1, bit)
}

pub fn Sparse.size_in_bytes(self) -> Int {
  samples = @zeros_before_ones.size_in_bytes() + @ones_before_zeros.size_in_bytes()
  @lows.size_in_bytes() + @highs.size + samples
}

inline fn Sparse.member(self, rank: Int, bit: Int) -> Int {
  ((bit - rank - 1) << @low_width) | @lows.get(rank)
}

// Returns the position in `highs` of the bit of this kind that has `n` others before it.
inline fn Sparse.find(self, kind: u64, n: Int) -> Int {
  samples = if kind == ones { @zeros_before_ones } else { @ones_before_zeros }
  skipped = n & (sample_step - 1)
  @scan(kind, samples.get(n >> sample_shift) + n - skipped, skipped) else @find_far(kind, n)
}

// The same, for a bit that may follow a long run of the other kind, as the first bout after a week
// with the camera off does. A binary search of the other kind's samples jumps over the run.
fn Sparse.find_far(self, kind: u64, n: Int) -> Int {
  own = if kind == ones { @zeros_before_ones } else { @ones_before_zeros }
  other = if kind == ones { @ones_before_zeros } else { @zeros_before_ones }
  other_count = if kind == ones { zero_count(@largest, @low_width) } else { @size }
  var passed = n & ~(sample_step - 1), others_passed = own.get(n >> sample_shift)
  var low = others_passed.ceil_div(sample_step), high = other_count.ceil_div(sample_step)

  // Short runs are the commonest, so the search widens from the near end.
  var reach = 0
  while low < high {
    probe = low + min(reach, (high - low) >> 1)
    if other.get(probe) <= n {
      (passed, others_passed) = (other.get(probe), probe << sample_shift)
      low = probe + 1
      reach = min(2 * reach + 1, high)
    } else {
      high = probe
    }
  }

  @scan(kind, passed + others_passed, n - passed)
    else panic("less than one sample step of each kind is left")
}

// Returns the position of the first bit of this kind from `start` on, after skipping some of them.
// Returns none if that's more than a short scan away.
inline fn Sparse.scan(self, kind: u64, start: Int, skipped: Int) -> Int? {
  var at = start, left = skipped
  for _ in 0..short_scan {
    word = words.window(@highs, at, kind)
    if left < word.count_ones() { return at + words.select(word, left) }
    left -= word.count_ones()
    at = words.window_end(at)
  }

  none
}
