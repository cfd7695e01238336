// A plain merge of two lists of keys, and why 16 keys at a time give the same.

part of pieces

// The keys of both labelings, without the rows that follow them.
spec data Lists { first: List<Int>, second: List<Int> }

spec fn Lists.size(self) -> Int { @first.size + @second.size }

spec fn Lists.are_rising(self) -> Bool { is_rising(@first) and is_rising(@second) }

spec fn is_rising(keys: [Int]) -> Bool {
  never_falls(keys) and every key in keys { 0 <= key < 1 << 28 }
}

spec fn key_at(keys: [Int], position: Int) -> Int { keys.get(position) else Key.max_value() }

// These are the keys, and then two rows that are above any other.
spec fn is_padded(padded: [Key], keys: [Int]) -> Bool {
  padded.size >= keys.size + 2 * lanes
    and every position in 0..keys.size + 2 * lanes { padded[position] == key_at(keys, position) }
}

// How many of the `count` least keys are the first list's. It wins ties.
spec fn Lists.taken(self, count: Int) -> Int {
  claim 0 <= result <= max(count, 0)

  if count <= 0 { return 0 }
  i = @taken(count - 1)
  i + Int(key_at(@first, i) <= key_at(@second, count - 1 - i))
}

spec fn Lists.merged(self, position: Int) -> Int {
  min(key_at(@first, @taken(position)), key_at(@second, position - @taken(position)))
}

spec fn low_byte(key: Int) -> u8 {
  if key >= 0 { u8(key % 256) } else { 0 }
}

// The exclusive-or of the low bytes of the `count` least keys.
spec fn Lists.pair_after(self, count: Int) -> u8 {
  if count <= 0 { 0 } else { @pair_after(count - 1) ^ low_byte(@merged(count - 1)) }
}

// No key that has been taken is above one that's left, and the lists run out together.
proof fn splits(lists: Lists, count: Int) {
  require lists.are_rising(), count >= 0

  spec i = lists.taken(count)
  spec j = count - i
  claim i == 0
    or key_at(lists.first, i - 1) <= min(key_at(lists.second, j), lists.merged(count - 1))
  claim j == 0 or key_at(lists.second, j - 1) < key_at(lists.first, i)
  claim j == 0 or key_at(lists.second, j - 1) <= lists.merged(count - 1)
  claim count == 0 or lists.merged(count - 1) <= lists.merged(count)
  claim j <= lists.second.size
    and if count <= lists.size() { i <= lists.first.size } else { j == lists.second.size }

  if count > 0 { splits(lists, count - 1) }
}

proof fn takes_more(lists: Lists, count: Int, later: Int) {
  require 0 <= count <= later
  claim 0 <= lists.taken(later) - lists.taken(count) <= later - count

  if count < later { takes_more(lists, count, later - 1) }
}

// These are the next rows of both lists, once `count` keys have been taken.
spec fn Lists.has_next(self, count: Int, these: [Key], those: [Key]) -> Bool {
  count >= 0 and these.size == lanes and those.size == lanes and every k in 0..lanes {
    these[k] == key_at(@first, @taken(count) + k)
      and those[k] == key_at(@second, count - @taken(count) + k)
  }
}

// The first row's keys that are among the next 16 are those that aren't above their opposites.
proof fn takes_row(lists: Lists, count: Int, these: [Key], those: [Key]) {
  require lists.are_rising(), lists.has_next(count, these, those)

  spec taken = lists.taken(count + lanes) - lists.taken(count)
  claim 0 <= taken <= lanes
    and every k in 0..lanes { (these[k] <= those[lanes - 1 - k]) == (k < taken) }

  takes_more(lists, count, count + lanes)
  splits(lists, count + lanes)
}

// A sorted row's kth key is bounded by any k + 1 keys at the row's ends, and by those between any
// k.
spec fn is_bounded(sorted: Row, row: Row, k: Int, left: Int, bound: Int) -> Bool {
  opaque

  0 <= k < lanes
    and (if 0 <= left <= k + 1
        and (every at in 0..lanes { left <= at < left + lanes - 1 - k or row[at] <= bound }) {
          sorted[k] <= bound
        })
    and (if 0 <= left <= k
        and (every at in 0..lanes { not left <= at < left + lanes - k or row[at] >= bound }) {
          sorted[k] >= bound
        })
}

// This is one step of the sort.
spec fn is_ordered(ordered: Row, row: Row, distance: Int) -> Bool {
  require 0 < distance < lanes

  every k in 0..lanes {
    other = row[k ^ distance]
    ordered[k] == if (k & distance) == 0 { min(row[k], other) } else { max(row[k], other) }
  }
}

proof fn row_is_merged(
  lists: Lists,
  count: Int,
  these: [Key],
  those: [Key],
  least: Row,
  sorted: Row,
  k: Int,
) {
  require lists.are_rising(), lists.has_next(count, these, those), 0 <= k < lanes
  require every at in 0..lanes { least[at] == min(these[at], those[lanes - 1 - at]) }
  require is_sort_of(sorted, least)
  claim sorted[k] == lists.merged(count + k)

  key = lists.merged(count + k)
  (before, after) =
    (lists.taken(count + k) - lists.taken(count), lists.taken(count + k + 1) - lists.taken(count))
  takes_more(lists, count, count + k)
  splits(lists, count + k + 1)
  prove every at in 0..lanes { after <= at < after + lanes - 1 - k or least[at] <= key }
  prove is_bounded(sorted, least, k, before, key) and is_bounded(sorted, least, k, after, key)
}

spec fn is_sort_of(sorted: Row, row: Row) -> Bool {
  every k in 0..lanes {
    every left in 0..lanes + 1 {
      every bound in 0..1 << 32 { is_bounded(sorted, row, k, left, bound) }
    }
  }
}

// The piece that this merged key starts has frames, and its codes don't match.
spec fn Lists.differs(self, matching: Matching, piece: Int) -> Bool {
  matching.is_mismatch(@pair_after(piece + 1)) and @merged(piece) / 256 != @merged(piece + 1) / 256
}

// The first `count` pieces are those of the merged keys, and no later one is marked.
spec fn Pieces.has_merged(self, lists: Lists, base: Int, matching: Matching, count: Int) -> Bool {
  count <= most_pieces
    and (every k in 0..count {
      @edges[k] == base + lists.merged(k) / 256 and @pairs[k] == lists.pair_after(k + 1)
    })
    and every k in 0..most_pieces {
      bit_at(@differing, k) == (k < count and lists.differs(matching, k))
    }
}

proof fn pairs_follow(lists: Lists, count: Int, keys: Row, before: Key, pairs: Row, k: Int) {
  require count >= 0, 0 <= k < lanes, before == lists.pair_after(count)
  require every at in 0..lanes { keys[at] == lists.merged(count + at) }
  require every at in 0..lanes {
    pairs[at] == ((if at == 0 { before } else { pairs[at - 1] }) ^ keys[at]) & 0xff
  }

  claim pairs[k] == lists.pair_after(count + k + 1)

  if k > 0 { pairs_follow(lists, count, keys, before, pairs, k - 1) }
  flips_low_byte(if k == 0 { before } else { pairs[k - 1] }, keys[k])
}

proof fn flips_low_byte(pair: Key, key: Key) {
  require pair < 256
  claim (pair ^ key) & 0xff == u8(pair) ^ low_byte(key)
}

proof fn starts_differ(a: Key, b: Key) { claim ((a ^ b) > 0xff) == (a / 256 != b / 256) }
