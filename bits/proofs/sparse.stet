// What the bits of the encoding mean, and lemmas about counting them.

part of sparse

// How many bits of a kind come before `end`.
spec fn count_of(highs: [u8], kind: u64, end: Int) -> Int {
  claim 0 <= result <= max(end, 0)

  if end <= 0 { return 0 }
  count_of(highs, kind, end - 1) + Int(bit_at(highs, end - 1) == (kind == ones))
}

// This bit is of a kind, and so are `n` before it.
spec fn is_nth(highs: [u8], kind: u64, n: Int, bit: Int) -> Bool {
  bit >= 0 and bit_at(highs, bit) == (kind == ones) and count_of(highs, kind, bit) == n
}

spec fn low_part(member: Int, width: Width) -> Int { member - ((member >> width) << width) }

// The bit after the last member's.
spec fn end_of_ones(members: [Int], width: Width) -> Int {
  if members.is_empty() { 0 } else { (members[members.size - 1] >> width) + 1 + members.size }
}

spec fn is_encoded(members: [Int], width: Width, lows: View, highs: [u8]) -> Bool {
  opaque

  (every rank, member in members {
    lows.item(rank) == low_part(member, width)
      and is_nth(highs, ones, rank, (member >> width) + 1 + rank)
  })
    and count_of(highs, ones, end_of_ones(members, width)) == members.size
    and every bit in end_of_ones(members, width)..8 * highs.size { not bit_at(highs, bit) }
}

// Each sample leads to its bit, for the first `count` bits of a kind.
spec fn are_samples(samples: View, highs: [u8], kind: u64, count: Int) -> Bool {
  opaque

  every at in 0..(count + sample_step - 1) / sample_step {
    is_nth(highs, kind, at * sample_step, at * sample_step + samples.item(at))
  }
}

proof fn splits(member: Int, width: Width) {
  require 0 <= member <= Int.max_value()
  claim Int(u64(member) & words.mask(width)) == low_part(member, width)
  claim ((member >> width) << width) | low_part(member, width) == member
}

// In one bucket, the low bits settle which of two positions comes first.
proof fn lows_decide(member: Int, position: Int, width: Width) {
  require member >> width == position >> width, 0 <= position <= Int.max_value()
  claim (low_part(member, width) < Int(u64(position) & words.mask(width))) == (member < position)
}

proof fn kinds_add_up(highs: [u8], end: Int) {
  require end >= 0
  claim count_of(highs, ones, end) + count_of(highs, zeros, end) == end

  if end > 0 { kinds_add_up(highs, end - 1) }
}

proof fn counts_rise(highs: [u8], kind: u64, start: Int, end: Int) {
  require 0 <= start <= end
  claim count_of(highs, kind, start) <= count_of(highs, kind, end)
  claim if start < end and bit_at(highs, start) == (kind == ones) {
    count_of(highs, kind, start) < count_of(highs, kind, end)
  }

  if start < end { counts_rise(highs, kind, start, end - 1) }
}

proof fn counts_none(highs: [u8], kind: u64, start: Int, end: Int) {
  require 0 <= start <= end, every bit in start..end { bit_at(highs, bit) != (kind == ones) }
  claim count_of(highs, kind, end) == count_of(highs, kind, start)

  if start < end { counts_none(highs, kind, start, end - 1) }
}

// Which side of the nth bit of a kind a position is on, by its count.
proof fn compares(highs: [u8], kind: u64, n: Int, bit: Int, other: Int) {
  require is_nth(highs, kind, n, bit), other >= 0
  claim (other <= bit) == (count_of(highs, kind, other) <= n)
  claim if is_nth(highs, kind, n, other) { other == bit }
}

spec fn is_window(word: u64, highs: [u8], kind: u64, at: Int) -> Bool {
  at >= 0 and every k in 0..64 {
    has_bit(word, k) == (k < 64 - at % 8 and bit_at(highs, at + k) == (kind == ones))
  }
}

proof fn counts_in_word(word: u64, highs: [u8], kind: u64, at: Int, size: Int) {
  require is_window(word, highs, kind, at), 0 <= size <= 64 - at % 8
  claim count_of(highs, kind, at + size) == count_of(highs, kind, at) + words.ones_below(word, size)

  if size > 0 { counts_in_word(word, highs, kind, at, size - 1) }
}

proof fn counts_word(word: u64, highs: [u8], kind: u64, at: Int) {
  require is_window(word, highs, kind, at)
  claim count_of(highs, kind, at + 64 - at % 8) == count_of(highs, kind, at) + word.count_ones()

  counts_in_word(word, highs, kind, at, 64 - at % 8)
  words.counts_all(word)
}

proof fn finds_first(word: u64, highs: [u8], kind: u64, at: Int) {
  require is_window(word, highs, kind, at), word != 0
  claim is_nth(highs, kind, count_of(highs, kind, at), at + word.trailing_zeros())

  first = word.trailing_zeros()
  prove has_bit(word, first) and every k in 0..first { not has_bit(word, k) }
  counts_in_word(word, highs, kind, at, first)
}

// All of the ones are the members'.
proof fn counts_members(members: [Int], width: Width, lows: View, highs: [u8], end: Int) {
  require is_encoded(members, width, lows, highs), end >= 0, end_of_ones(members, width) >= 0
  claim count_of(highs, ones, end) <= members.size
  claim if end >= end_of_ones(members, width) { count_of(highs, ones, end) == members.size }
}

// The ones before a bucket's zero are the members of the earlier buckets.
proof fn starts_bucket(sparse: Sparse, bucket: Int, bit: Int) {
  require is_nth(sparse.highs(), zeros, bucket, bit)

  spec rank = bit - bucket
  claim 0 <= rank <= sparse.size and count_of(sparse.highs(), ones, bit + 1) == rank
  claim if rank > 0 { sparse.members[rank - 1] >> sparse.lows().width < bucket }
  claim if rank < sparse.size { sparse.members[rank] >> sparse.lows().width >= bucket }

  (members, width, highs) = (sparse.members, sparse.lows().width, sparse.highs())
  kinds_add_up(highs, bit)

  if rank < sparse.size {
    compares(highs, ones, rank, (members[rank] >> width) + 1 + rank, bit + 1)
  }
}

// A new last member leaves the others' bits as they were.
proof fn encodes_one_more(
  members: [Int],
  width: Width,
  old_lows: View,
  old_highs: [u8],
  member: Int,
  lows: View,
  highs: [u8],
) {
  spec bit = (member >> width) + 1 + members.size

  require is_encoded(members, width, old_lows, old_highs), never_falls(members + [member])
  require member >= 0, end_of_ones(members, width) >= 0, highs.size == old_highs.size
  require every rank in 0..members.size { lows.item(rank) == old_lows.item(rank) }
  require lows.item(members.size) == low_part(member, width), bit_at(highs, bit)
  require every other in 0..8 * highs.size {
    other == bit or bit_at(highs, other) == bit_at(old_highs, other)
  }

  claim is_encoded(members + [member], width, lows, highs)

  prove every rank, earlier in members {
    earlier <= member and earlier >> width <= member >> width
  } by {
    prove (members + [member])[rank] <= (members + [member])[members.size]
  }

  counts_members(members, width, old_lows, old_highs, bit)
}

// The samples before the `wanted` bit are there, and the rest are still 0.
spec fn has_sampled(samples: Packed, highs: [u8], kind: u64, wanted: Int) -> Bool {
  wanted >= 0
    and wanted % sample_step == 0
    and are_samples(samples.view(), highs, kind, wanted)
    and every at in wanted / sample_step..Int.max_value() { samples.item(at) == 0 }
}
