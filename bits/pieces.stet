// Cuts two labelings of a video into pieces, each of which ends where either of them changes. It
// makes a batch at a time, and if both have few labels, it merges their bouts 16 at a time.

part proofs/merging, proofs/pieces

import masks
import ./blocks { Blocks, Edges, is_slot }
import ./bodies { Body, block_size }
import ./nibbles { Nibble, nibble_bits, nibble_count, nibble_mask }
import ./order { never_falls }
import ./pairing { Shift }
import ./running { has_codes }
import ./video { changes_at, is_bout }
import ./words { bit_at }

const lanes = 16

// How many blocks of each labeling go into a batch, which should fit in the nearest cache.
const most_blocks = 4

// A bout's start above its lowest byte, and in that byte, the bits of the pair that change there.
// So sorting keys merges bouts, and a running exclusive-or of them gives each piece's pair.
type Key = u32
type Row = [Key; lanes]

// How far a block starts from the first one of its batch.
type Distance = Int where 0 <= it <= most_blocks << 16

pub const most_pieces = 2 * most_blocks * block_size

// Piece k has the frames `edges[k]..edges[k + 1]`, and may have none. Its pair has the code
// that each labeling gave it, as pairing.stet packs them.
//
// These are arrays, since callers couldn't loop twice over an iterator that owned a List.
pub data Pieces {
  count: Int where 0 <= it <= most_pieces = 0,
  edges: [Int; most_pieces + 1] = [0; most_pieces + 1],
  pairs: [Int; most_pieces] = [0; most_pieces],
  // A bit for each piece that the two gave different behaviors.
  differing: [u8; most_pieces / 8] = [0; most_pieces / 8],
}

// The batch cuts two videos into pieces, from `start` to a frame that isn't past `end`.
pub spec fn Pieces.cuts(
  self,
  first: [Int],
  second: [Int],
  shift: Shift,
  start: Int,
  end: Int,
) -> Bool {
  @edges[0] == start and start <= @edges[@count] <= end and every k in 0..@count {
    start <= @edges[k] and is_piece(first, second, shift, @pairs[k], @edges[k], @edges[k + 1], end)
  }
}

// These frames all have a pair. If there are any, the next one doesn't, or ends the window.
pub spec fn is_piece(
  first: [Int],
  second: [Int],
  shift: Shift,
  pair: Int,
  from: Int,
  to: Int,
  end: Int,
) -> Bool {
  0 <= from <= to <= end <= min(first.size, second.size)
    and if from < to {
      pair == (first[from] << shift) + second[from]
        and (every frame in from..to {
          first[frame] == first[from] and second[frame] == second[from]
        })
        and (to == end or changes_at(first, to) or changes_at(second, to))
    }
}

// The bits in `differing` are those of the pieces that have frames, and whose codes don't match.
pub spec fn Pieces.marks(self, matching: Matching) -> Bool {
  every k in 0..most_pieces {
    bit_at(@differing, k)
      == (k < @count and @edges[k] < @edges[k + 1] and matching.is_mismatch(@pairs[k]))
  }
}

pub spec fn Matching.is_mismatch(self, pair: Int) -> Bool {
  pair >= 0
    and pair / nibble_count != @first_unscored
    and pair % nibble_count != @second_unscored
    and pair / nibble_count != @first_codes[pair % nibble_count]
}

// The keys of one labeling's part of a batch, with room for two rows after them.
type Keys = [Key; most_blocks * block_size + 2 * lanes]

// How two lists of few labels correspond.
pub data Matching {
  first_unscored: Nibble,
  second_unscored: Nibble,
  // For each of the second's codes, the first's code for that name, or one that it doesn't use.
  first_codes: [u32; nibble_count],
}

// Replaces the batch with pieces from `start` on, with codes of four bits. They stop at `end`, or
// earlier at the end of a bout. Returns false if either labeling's block at `start` isn't narrow.
pub simd fn Pieces.merge(
  edit self,
  first: Blocks,
  second: Blocks,
  matching: Matching,
  start: Int,
  end: Int,
  first_shown: ProofOnly<List<Int>>,
  second_shown: ProofOnly<List<Int>>,
) -> Bool {
  require 0 <= start < end
  proved require has_codes(first, first_shown) and has_codes(second, second_shown)
  proved require end <= min(first_shown.size, second_shown.size)
  claim if result {
    @cuts(first_shown, second_shown, nibble_bits, start, end) and @marks(matching)
  }

  (first_block, second_block) = (first.block_at(start), second.block_at(start))
  first_start = first.narrow_start(first_block) else return false
  second_start = second.narrow_start(second_block) else return false
  base = min(first_start, second_start)
  first_stop = reach(first, first_block, end, first_shown)
  stop = reach(second, second_block, first_stop, second_shown)
  spec one = Side { shown: first_shown, base, start, stop, shift: nibble_bits }
  spec other = Side { shown: second_shown, base, start, stop, shift: 0 }
  var these: Keys = [0; most_blocks * block_size + 2 * lanes], those = copy these
  (i, first_count) =
    write_keys(edit these, first, first_block, base, start, stop, nibble_bits, first_shown)
  (j, second_count) =
    write_keys(edit those, second, second_block, base, start, stop, 0, second_shown)
  spec lists = Lists { first: these[i..i + first_count], second: those[j..j + second_count] }
  proof keys_can_merge(one, lists.first)
  @count = first_count + second_count
  @differing.fill(0)
  @merge_keys(these[i..], those[j..], base, matching, proof_only(lists))
  @edges[@count] = stop
  prove every k in 0..@count {
    start <= @edges[k]
      and is_piece(first_shown, second_shown, nibble_bits, @pairs[k], @edges[k], @edges[k + 1], end)
      and (@edges[k] < @edges[k + 1]) == (lists.merged(k) / 256 != lists.merged(k + 1) / 256)
  } by {
    piece_is_right(lists, one, other, k)
  }

  proof piece_is_right(lists, one, other, 0)
  true
}

// Returns how far a batch can go from a narrow block on, without passing `end`.
inline fn reach(blocks: Blocks, first: Size, end: Int, shown: ProofOnly<List<Int>>) -> Int {
  proved require blocks.shows_all(shown) and end <= shown.size and first < blocks.bodies.size
  claim min(blocks.start_of(first + 1), end) <= result <= end
  claim result == end or changes_at(shown, result) or result == 0

  var last = first
  while last + 1 < first + most_blocks and blocks.end(last) < end {
    if blocks.narrow_start(last + 1) is none { break }
    last += 1
  }

  proof if last < blocks.bodies.size {
    (from, to) = (blocks.edges[last][block_size - 1], blocks.edges[last][block_size])
    prove is_slot(shown, from, to, blocks.bodies[last].nibble(block_size - 1))
  }

  min(blocks.end(last), end)
}

// Writes the keys of the bouts in `start..stop`, and then two rows of keys that are above any
// other. Returns where the first key is, and how many there are.
inline fn write_keys(
  edit keys: Keys,
  blocks: Blocks,
  first: Size,
  base: u32,
  start: Int,
  stop: Int,
  shift: Int,
  shown: ProofOnly<List<Int>>,
) -> (Size, Size) {
  proved require has_codes(blocks, shown) and blocks.has_frame(first, start)
  proved require start < stop <= shown.size and (shift == 0 or shift == nibble_bits)
  proved require start - base < 1 << 20
  spec side = Side { shown, base, start, stop, shift }
  claim result.0 + result.1 + 2 * lanes <= keys.size
  claim side.are_keys(keys[result.0..result.0 + result.1])
  claim is_padded(keys[result.0..], keys[result.0..result.0 + result.1])

  last = blocks.block_at(stop - 1)
  var previous: Nibble = 0
  for block in first..last + 1 {
    invariant block == first
      or previous == side.code(blocks.start_of(block) - 1)
      or blocks.start_of(block) >= stop
    invariant every done in first..block {
      side.has_block(keys, (done - first) * block_size, blocks.edges[done])
    }

    blocks.bodies.prefetch(block + most_blocks)
    block_start = blocks.narrow_start(block) else panic("a batch stops before any other block")
    write_block(
      edit keys.chunk(block - first, block_size),
      blocks.bodies[block],
      Int(block_start) - base,
      previous,
      shift,
    )
    spec (edges, body, at) =
      (blocks.edges[block], blocks.bodies[block], (block - first) * block_size)
    prove every k in 0..block_size {
      if at + k > 0 and edges[k] < stop {
        side.is_key(keys[at + k], edges[k], side.code(edges[k] - 1))
      }
    } by {
      slot_has_code(side, blocks, block, k)
      if k > 0 { slot_has_code(side, blocks, block, k - 1) }
      packs_key(side, u32(edges[k] - base), side.code(edges[k] - 1), edges[k])
    }

    proof if edges[block_size] < stop { slot_has_code(side, blocks, block, block_size - 1) }
    previous = blocks.bodies[block].code(block_size - 1)
  }

  // The first bout is cut to `start`, and changes the pair from 0.
  spec written = keys
  slot = blocks.place_at(first, start).slot
  keys[slot] = (u32(start - base) << 8) | (u32(blocks.bodies[first].code(slot)) << shift)
  after = (last - first) * block_size + blocks.place_at(last, stop - 1).slot + 1
  keys[after..after + 2 * lanes].fill(Key.max_value())
  proof {
    slot_has_code(side, blocks, first, slot)
    packs_key(side, u32(start - base), 0, start)
    edges_rise(blocks, first, after - 1, after - 1)
    prove slot < after
    prove every bout in slot + 1..after {
      frame = edge_of(blocks, first, bout)
      side.is_key(keys[bout], frame, side.code(frame - 1))
    } by {
      block = first + bout / block_size
      edges_rise(blocks, first, bout - 1, after - 1)
      prove side.has_block(written, (block - first) * block_size, blocks.edges[block])
      prove keys[bout] == written[(block - first) * block_size + bout % block_size]
    }

    prove every position in 0..after - slot { side.has_key(keys[slot..after], position) } by {
      key_is_right(side, blocks, first, keys[slot..after], slot, position)
    }
  }

  (slot, after - slot)
}

// Writes a key for each of a block's bouts, given the code of the bout before them.
inline fn write_block(
  edit room: [Key],
  body: Body,
  distance: Distance,
  previous: Nibble,
  shift: Int,
) {
  require room.size == block_size
  proved require shift == 0 or shift == nibble_bits
  claim every k in 0..block_size {
    change = u8(body.nibble(k)) ^ u8(if k == 0 { previous } else { body.nibble(k - 1) })
    room[k] == (u32(distance + body.edges[k]) << 8) | (u32(change) << shift)
  }

  codes = body.all_codes()
  for k in 0..block_size {
    change = codes[k] ^ (if k == 0 { u8(previous) } else { codes[k - 1] })
    room[k] = ((u32(distance) + body.edges[k]) << 8) | (u32(change) << shift)
  }
}

// Merges the first `count` keys of two rising lists.
inline fn Pieces.merge_keys(
  edit self,
  first: [Key],
  second: [Key],
  base: u32,
  matching: Matching,
  lists: ProofOnly<Lists>,
) {
  proved require lists.are_rising() and @count == lists.size()
  proved require is_padded(first, lists.first) and is_padded(second, lists.second)
  proved require every byte in @differing { byte == 0 }
  claim @count == old @count and @has_merged(lists, base, matching, @count)

  var i: Size = 0, j: Size = 0, carried = [Key(0); lanes], at: Size = 0
  while at < @count {
    invariant at % lanes == 0 and i == lists.taken(at) and j == at - i
    invariant carried[lanes - 1] == lists.pair_after(at)
      and @has_merged(lists, base, matching, min(at, @count))

    proof splits(lists, at + lanes)
    (keys, taken) = merge_row(first[i..i + lanes], second[j..j + lanes], lists, proof_only(at))
    (i, j) = (i + taken, j + lanes - taken)
    pairs = running_pairs(keys, carried)
    prove every k in 0..lanes { pairs[k] == lists.pair_after(at + k + 1) } by {
      pairs_follow(lists, at, keys, carried[lanes - 1], pairs, k)
    }

    carried = pairs

    edit edge_room = @edges[at..at + lanes]
    for k in 0..lanes { edge_room[k] = Int(base) + (keys[k] >> 8) }
    edit pair_room = @pairs[at..at + lanes]
    for k in 0..lanes { pair_room[k] = pairs[k] }

    differing = mark_differing(keys, min(first[i], second[j]), pairs, matching)
    prove every k in at..at + lanes {
      has_bit(differing, k - at) == (k < @count and lists.differs(matching, k))
    } by {
      splits(lists, k)
      splits(lists, k + 1)
    }

    spec earlier = @differing
    @differing.store_le16(at >> 3, differing)
    proof words.stores_bits(earlier, @differing, at >> 3, differing)
    at += lanes
  }
}

// Returns the least keys of two rising rows in order, and how many of them are the first row's.
inline fn merge_row(
  these: [Key],
  those: [Key],
  lists: ProofOnly<Lists>,
  at: ProofOnly<Int>,
) -> (Row, Size) {
  require these.size == lanes, those.size == lanes
  proved require lists.are_rising() and lists.has_next(at, these, those)
  claim every k in 0..lanes { result.0[k] == lists.merged(at + k) }
  claim result.1 == lists.taken(at + lanes) - lists.taken(at)

  // The least keys of both rows are those that are below their opposite in the other, reversed.
  var least = [Key(0); lanes], opposite = [Key(0); lanes]
  for k in 0..lanes { opposite[k] = those[lanes - 1 - k] }
  for k in 0..lanes { least[k] = min(these[k], opposite[k]) }
  taken = masks.bitmask_x16(k => these[k] <= opposite[k])
  proof takes_row(lists, at, these, those)
  keys = sort_bitonic(least)
  prove every k in 0..lanes { keys[k] == lists.merged(at + k) } by {
    row_is_merged(lists, at, these, those, least, keys, k)
  }

  (keys, taken.count_ones())
}

// Returns the pair after each key, given those of the row before.
inline fn running_pairs(keys: Row, carried: Row) -> Row {
  claim every k in 0..lanes {
    result[k] == ((if k == 0 { carried[lanes - 1] } else { result[k - 1] }) ^ keys[k]) & 0xff
  }

  var pairs = xor_earlier(xor_earlier(xor_earlier(xor_earlier(keys, 1), 2), 4), 8)
  for k in 0..lanes { pairs[k] = (pairs[k] ^ carried[lanes - 1]) & 0xff }
  pairs
}

// Returns a bit for each of a row's pieces that the two gave different behaviors.
inline fn mark_differing(keys: Row, next: Key, pairs: Row, matching: Matching) -> u16 {
  claim every k in 0..lanes {
    end = if k + 1 < lanes { keys[k + 1] } else { next }
    has_bit(result, k) == (matching.is_mismatch(pairs[k]) and keys[k] / 256 != end / 256)
  }

  // Two bouts that start together make a piece of no frames, as do the keys after the last.
  var ends = [Key(0); lanes]
  for k in 0..lanes {
    ends[k] = if k + 1 < lanes { keys[k + 1] } else { next }
  }

  // Two keys differ above their low bytes just when their starts do.
  prove every k in 0..lanes {
    ((keys[k] ^ ends[k]) > 0xff) == (keys[k] / 256 != ends[k] / 256)
  } by {
    starts_differ(keys[k], ends[k])
  }

  masks.bitmask_x16(k => matching.differs(pairs[k]) & ((keys[k] ^ ends[k]) > 0xff))
}

inline fn Matching.differs(self, pair: u32) -> Bool {
  claim result == @is_mismatch(pair)

  // This is `pairing.unpack`, kept to 32 bits so that a row of pairs fits in one vector.
  (first, second) = (pair >> nibble_bits, pair & nibble_mask)
  (first != u32(@first_unscored))
    & (second != u32(@second_unscored))
    & (first != @first_codes[second])
}

// Sorts a row that rises and then falls.
inline fn sort_bitonic(row: Row) -> Row {
  claim is_sort_of(result, row)

  halves = order_apart(row, 8)
  quarters = order_apart(halves, 4)
  eighths = order_apart(quarters, 2)
  sorted = order_apart(eighths, 1)
  prove every k in 0..lanes {
    every left in 0..lanes + 1 {
      every bound in 0..1 << 32 { is_bounded(sorted, row, k, left, bound) }
    }
  }

  sorted
}

// Puts each two keys that are `distance` apart in order.
inline fn order_apart(row: Row, distance: Int) -> Row {
  proved require 0 < distance < lanes
  claim is_ordered(result, row, distance)

  var ordered = [Key(0); lanes]
  for k in 0..lanes {
    other = row[k ^ distance]
    ordered[k] = if (k & distance) == 0 { min(row[k], other) } else { max(row[k], other) }
  }

  ordered
}

inline fn xor_earlier(row: Row, distance: Int) -> Row {
  var mixed = [Key(0); lanes]
  for k in 0..lanes {
    mixed[k] = row[k] ^ (if k >= distance { row[k - distance] } else { 0 })
  }

  mixed
}
