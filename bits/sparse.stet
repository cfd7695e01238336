// A sparse bit vector with rank and select, in the Elias-Fano encoding. The positions of its set
// bits are called its members. Each takes about 3 + log2(largest / size) bits.
//
// A member's low bits are stored as they are, and its high bits choose a bucket. `highs` has a 0 at
// the start of each bucket, a 1 for each member in it, and a last 0 after all the buckets.

part proofs/sparse

import ./order { never_falls }
import ./packed { Packed, View }
import ./pooled { Lists, Pooled }
import ./words { Width, bit_at }

// The position of every 64th one and every 64th zero in `highs` is kept, so a search starts nearby.
const sample_shift = 6
const sample_step = 1 << sample_shift

// How many words a search reads before it takes the run that it's in for a long one.
const short_scan = 6

// An exclusive-or with one of these turns the bits that a search is for into ones.
const ones: u64 = 0
const zeros: u64 = 0xffff_ffff_ffff_ffff

pub type Sparse {
  pub readonly size: Size,
  largest: Int,
  stored: Pooled,
  pub readonly members: ProofOnly<List<Int>>,
}
  claim @members.size == @size and never_falls(@members) and @largest >= 0
  claim every member in @members { 0 <= member <= @largest }
  claim is_encoded(@members, @lows().width, @lows(), @highs())
  claim are_samples(@samples(ones), @highs(), ones, @size)
  claim are_samples(@samples(zeros), @highs(), zeros, (@largest >> @lows().width) + 2)

inline fn Sparse.lows(self) -> View { @stored.lists().lows }

inline fn Sparse.highs(self) -> [u8] { @stored.lists().highs }

// For each sampled bit of this kind, how many bits of the other kind come before it.
inline fn Sparse.samples(self, kind: u64) -> View {
  if kind == ones { @stored.lists().zeros_before_ones } else { @stored.lists().ones_before_zeros }
}

// A place between two members. Both `rank` members and `rank` ones of `highs` come before it.
pub type Cursor { pub readonly rank: Int, bit: Int }

pub spec fn Sparse.has_cursor(self, cursor: Cursor) -> Bool {
  cursor.bit >= 0 and cursor.rank <= @size and count_of(@highs(), ones, cursor.bit) == cursor.rank
}

// There's a bit of this kind in the encoding that has `n` others before it.
spec fn Sparse.has_nth(self, kind: u64, n: Int) -> Bool {
  if kind == ones {
    0 <= n < @size
  } else {
    kind == zeros and 0 <= n < (@largest >> @lows().width) + 2
  }
}

// Collects a known number of members, in rising order.
pub type Writer {
  size: Size,
  largest: Int where it >= 0,
  low_width: Width,
  lows: Packed,
  highs: List<u8>,
  written: Size = 0,
  last: Int = -1,
  pub readonly members: ProofOnly<List<Int>> = proof_only([]),
}

// As claims on the type, these were proved here but not in a program that imports the package.
pub spec fn Writer.is_valid(self) -> Bool {
  @members.size == @written
    and never_falls(@members)
    and @last >= -1
    and (every member in @members { 0 <= member <= @last <= @largest })
    and is_encoded(@members, @low_width, @lows.view(), @highs)
    and @lows.width == @low_width
    and @lows.is_blank_from(@written)
}

pub fn Writer.new(size: Size, largest: Int) -> Writer {
  require largest >= 0
  claim result.is_valid() and result.members.is_empty()

  low_width = low_width_for(size, largest)
  lows = Packed(size, Int(words.mask(low_width)))
  highs = words.zeroed(size + zero_count(largest, low_width))
  Writer { size, largest, low_width, lows, highs }
}

// Any width gives the right answers, and holding it to the widest costs at most 128 buckets.
fn low_width_for(size: Size, largest: Int) -> Width {
  ((largest / max(size, 1)).bit_width() - 1).clamp(0, words.max_width)
}

pub inline fn Writer.push(edit self, member: Int) {
  require @last < member <= @largest, @written < @size
  proved require @is_valid()
  claim @is_valid() and @members == old @members + [member]

  @lows.initialize(@written, Int(u64(member) & words.mask(@low_width)))
  bit = (member >> @low_width) + 1 + @written
  @highs[bit >> 3] |= u8(1) << (bit & 7)
  prove every other in 0..8 * @highs.size {
    other == bit or bit_at(@highs, other) == bit_at(old @highs, other)
  }

  spec (old_lows, lows) = ((old @lows).view(), @lows.view())
  proof encodes_one_more(@members, @low_width, old_lows, old @highs, member, lows, @highs)
  @members = proof_only(@members + [member])
  @written += 1
  @last = member
}

pub fn Writer.finish(take self) -> Sparse {
  require @written == @size
  proved require @is_valid()
  claim result.members == @members

  Writer { size, largest, low_width, lows, highs, members, .. } = take self
  zero_total = zero_count(largest, low_width)
  proof counts_members(members, low_width, lows.view(), highs, size + zero_total)
  proof kinds_add_up(highs, size + zero_total)
  zeros_before_ones = sample(highs, ones, size, zero_total)
  ones_before_zeros = sample(highs, zeros, zero_total, size)
  lists = Lists {
    lows: lows.view(),
    highs,
    zeros_before_ones: zeros_before_ones.view(),
    ones_before_zeros: ones_before_zeros.view(),
  }

  Sparse { size, largest, stored: Pooled(lists), members }
}

fn zero_count(largest: Int, low_width: Width) -> Size { (largest >> low_width) + 2 }

// Returns how many bits of the other kind come before each sampled bit of this kind.
fn sample(highs: [u8], kind: u64, count: Size, other_count: Size) -> Packed {
  proved require words.is_flip(kind) and count_of(highs, kind, count + other_count) == count
  claim are_samples(result.view(), highs, kind, count)

  var samples = Packed(count.ceil_div(sample_step), other_count), wanted = 0, seen = 0, start = 0
  while start < count + other_count {
    invariant start >= 0 and start % 64 == 0 and seen == count_of(highs, kind, start)
    invariant wanted >= min(seen, count) and has_sampled(samples, highs, kind, wanted)

    word = words.window(highs, start, kind)
    proof counts_word(word, highs, kind, start)
    while wanted < min(seen + word.count_ones(), count) {
      invariant wanted >= min(seen, count) and has_sampled(samples, highs, kind, wanted)

      offset = words.select(word, wanted - seen)
      proof counts_in_word(word, highs, kind, start, offset)
      samples.initialize(wanted >> sample_shift, start + offset - wanted)
      wanted += sample_step
    }

    seen += word.count_ones()
    start += 64
  }

  samples
}

// Returns the member that has `rank` members below it.
pub inline fn Sparse.select(self, rank: Int) -> Int {
  claim 0 <= rank < @size and result == @members[rank]

  @member(rank, @cursor_at(rank).bit)
}

// Returns a cursor just before the member that has `rank` members below it.
pub inline fn Sparse.cursor_at(self, rank: Int) -> Cursor {
  require 0 <= rank < @size
  claim result.rank == rank and @has_cursor(result) and bit_at(@highs(), result.bit)

  @lows().prefetch(rank)
  Cursor { rank, bit: @find(ones, rank) }
}

// Returns a cursor after all the members that are below `position`, so its rank is their number.
pub inline fn Sparse.seek(self, position: Int) -> Cursor {
  require 0 <= position <= @largest
  claim @has_cursor(result)
  claim if result.rank > 0 { @members[result.rank - 1] < position }
  claim if result.rank < @size { position <= @members[result.rank] }

  bucket = position >> @lows().width

  // The sample says about where the low bits are, so they can load while `highs` does.
  sampled_rank = @samples(zeros).get(bucket >> sample_shift)
  @lows().prefetch(sampled_rank + ((bucket & (sample_step - 1)) >> 1))
  bit = @find(zeros, bucket) + 1
  ahead = words.window(@highs(), bit, zeros)
  var count = if ahead != 0 { ahead.trailing_zeros() } else { @find_far(zeros, bucket + 1) - bit }
  var rank = bit - bucket - 1
  spec (first, last) = (rank, rank + count)
  proof {
    if ahead != 0 { finds_first(ahead, @highs(), zeros, bit) }
    starts_bucket(self, bucket, bit - 1)
    starts_bucket(self, bucket + 1, bit + count)
  }

  // Most buckets hold a member or two, but one long gap can crowd all the members into a few.
  low = Int(u64(position) & words.mask(@lows().width))
  while count > 0 {
    invariant first <= rank and count >= 0 and rank + count <= last
    invariant rank == 0 or @members[rank - 1] < position
    invariant rank + count == @size or position <= @members[rank + count]

    half = count >> 1
    prove @lows().item(rank + half) == low_part(@members[rank + half], @lows().width)
    proof lows_decide(@members[rank + half], position, @lows().width)
    is_below = Int(@lows().get(rank + half) < low)
    rank += is_below * (half + 1)
    count = (count - is_below) >> 1
  }

  proof {
    counts_rise(@highs(), zeros, bit, rank + bucket + 1)
    counts_rise(@highs(), zeros, rank + bucket + 1, last + bucket + 1)
    kinds_add_up(@highs(), rank + bucket + 1)
  }

  Cursor { rank, bit: rank + bucket + 1 }
}

// Returns the member after the cursor, and moves the cursor past it.
pub inline fn Sparse.next(self, edit cursor: Cursor) -> Int {
  require cursor.rank < @size
  proved require @has_cursor(cursor)
  claim @has_cursor(cursor) and cursor.rank == old cursor.rank + 1
  claim result == @members[old cursor.rank]

  ahead = words.window(@highs(), cursor.bit)
  proof if ahead != 0 { finds_first(ahead, @highs(), ones, cursor.bit) }
  bit = if ahead != 0 { cursor.bit + ahead.trailing_zeros() } else { @find_far(ones, cursor.rank) }
  cursor = Cursor { rank: cursor.rank + 1, bit: bit + 1 }
  @member(cursor.rank - 1, bit)
}

// Returns the member before the cursor.
pub inline fn Sparse.before(self, cursor: Cursor) -> Int {
  require cursor.rank > 0
  proved require @has_cursor(cursor)
  claim result == @members[cursor.rank - 1]

  last = cursor.bit - 1
  behind = words.window_ending(@highs(), last)
  proof if behind != 0 {
    top = 63 - behind.leading_zeros()
    prove has_bit(behind, top) and every k in top + 1..64 { not has_bit(behind, k) }

    counts_none(@highs(), ones, last - 62 + top, last + 1)
  }

  bit = if behind != 0 { last - behind.leading_zeros() } else { @find_far(ones, cursor.rank - 1) }
  @member(cursor.rank - 1, bit)
}

pub fn Sparse.size_in_bytes(self) -> Int { @stored.size_in_bytes() }

// Takes its turn in a `pooled.gather`.
pub fn Sparse.join(edit self, edit gathering: pooled.Gathering) {
  claim @members == old @members

  @stored.join(edit gathering)
}

inline fn Sparse.member(self, rank: Int, bit: Int) -> Int {
  proved require 0 <= rank < @size and is_nth(@highs(), ones, rank, bit)
  claim result == @members[rank]

  proof compares(@highs(), ones, rank, (@members[rank] >> @lows().width) + 1 + rank, bit)
  proof splits(@members[rank], @lows().width)
  ((bit - rank - 1) << @lows().width) | @lows().get(rank)
}

// Returns the position in `highs` of the bit of this kind that has `n` others before it.
inline fn Sparse.find(self, kind: u64, n: Int) -> Int {
  proved require @has_nth(kind, n)
  claim is_nth(@highs(), kind, n, result)

  skipped = n & (sample_step - 1)
  prove is_nth(@highs(), kind, n - skipped, @samples(kind).item(n >> sample_shift) + n - skipped)
  @scan(kind, @samples(kind).get(n >> sample_shift) + n - skipped, skipped) else @find_far(kind, n)
}

// The same, for a bit that may follow a long run of the other kind, as the first bout after a week
// with the camera off does. A binary search of the other kind's samples jumps over the run.
fn Sparse.find_far(self, kind: u64, n: Int) -> Int {
  proved require @has_nth(kind, n)
  claim is_nth(@highs(), kind, n, result)

  other_count = if kind == ones { zero_count(@largest, @lows().width) } else { @size }
  var passed = n & ~(sample_step - 1), others_passed = @samples(kind).get(n >> sample_shift)
  var low = others_passed.ceil_div(sample_step), high = other_count.ceil_div(sample_step)

  // Short runs are the commonest, so the search widens from the near end.
  var reach = 0
  while low < high {
    invariant low >= 0 and reach >= 0 and high <= (other_count + sample_step - 1) / sample_step
    invariant count_of(@highs(), kind, passed + others_passed) == passed

    probe = low + min(reach, (high - low) >> 1)
    proof kinds_add_up(@highs(), probe * sample_step + @samples(~kind).item(probe))
    if @samples(~kind).get(probe) <= n {
      (passed, others_passed) = (@samples(~kind).get(probe), probe << sample_shift)
      low = probe + 1
      reach = min(2 * reach + 1, high)
    } else {
      high = probe
    }
  }

  @scan(kind, passed + others_passed, n - passed)
    else panic("less than one sample step of each kind is left")
}

// Returns the position of the first bit of this kind from `start` on, after skipping some of them.
// Returns none if that's more than a short scan away.
inline fn Sparse.scan(self, kind: u64, start: Int, skipped: Int) -> Int? {
  proved require words.is_flip(kind)
  claim if result is some(bit) {
    is_nth(@highs(), kind, count_of(@highs(), kind, start) + skipped, bit)
  }

  var at = start, left = skipped
  for _ in 0..short_scan {
    invariant count_of(@highs(), kind, at) + left == count_of(@highs(), kind, start) + skipped

    word = words.window(@highs(), at, kind)
    if left < word.count_ones() {
      offset = words.select(word, left)
      proof counts_in_word(word, @highs(), kind, at, offset)
      return at + offset
    }

    proof counts_word(word, @highs(), kind, at)
    left -= word.count_ones()
    at = words.window_end(at)
  }

  none
}
