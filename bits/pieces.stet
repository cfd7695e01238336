// Cuts two labelings of a video into pieces, each of which ends where either of them changes. It
// makes a batch at a time, and if both have few labels, it merges their bouts 16 at a time.

import masks
import ./blocks { Blocks }
import ./bodies { Nibble, block_size }

const lanes = 16

// How many blocks of each labeling go into a batch, which should fit in the nearest cache.
const most_blocks = 4

// A bout's start above its lowest byte, and in that byte, the bits of the pair that change there.
// So sorting keys merges bouts, and a running exclusive-or of them gives each piece's pair.
type Key = u32
type Row = [Key; lanes]

// How far a block starts from the first one of its batch.
type Distance = Int where 0 <= it <= most_blocks << 16

const most_pieces = 2 * most_blocks * block_size

// Piece k has the frames `edges[k]..edges[k + 1]`, and may have none. Its pair is the first
// labeling's code, shifted left, and then the second's.
//
// These are arrays, since callers couldn't loop twice over an iterator that owned a List.
pub data Pieces {
  count: Int where 0 <= it <= most_pieces = 0,
  edges: [Int; most_pieces + 1] = [0; most_pieces + 1],
  pairs: [Int; most_pieces] = [0; most_pieces],
  // A bit for each piece that the two gave different behaviors.
  differing: [u8; most_pieces / 8] = [0; most_pieces / 8],
}

// The keys of one labeling's part of a batch, with room for two rows after them.
type Keys = [Key; most_blocks * block_size + 2 * lanes]

// How two lists of few labels correspond.
pub data Matching {
  first_unscored: Nibble,
  second_unscored: Nibble,
  // For each of the second's codes, the first's code for that name, or one that it doesn't use.
  first_codes: [u32; 16],
}

// Replaces the batch with pieces from `start` on, with codes of four bits. They stop at `end`, or
// earlier at the end of a bout. Returns false if either labeling's block at `start` isn't narrow.
pub simd fn Pieces.merge(
  edit self,
  first: Blocks,
  second: Blocks,
  matching: Matching,
  start: Int,
  end: Int,
) -> Bool {
  require 0 <= start < end

  (first_block, second_block) = (first.block_at(start), second.block_at(start))
  first_start = first.narrow_start(first_block) else return false
  second_start = second.narrow_start(second_block) else return false
  base = min(first_start, second_start)
  stop = reach(second, second_block, reach(first, first_block, end))
  var these: Keys = [0; most_blocks * block_size + 2 * lanes], those = copy these
  (i, first_count) = write_keys(edit these, first, first_block, base, start, stop, 4)
  (j, second_count) = write_keys(edit those, second, second_block, base, start, stop, 0)
  @count = first_count + second_count
  @differing.fill(0)
  @merge_keys(these[i..], those[j..], base, matching)
  @edges[@count] = stop
  true
}

// Returns how far a batch can go from a narrow block on, without passing `end`.
inline fn reach(blocks: Blocks, first: Size, end: Int) -> Int {
  var last = first
  while last + 1 < first + most_blocks and blocks.end(last) < end {
    if blocks.narrow_start(last + 1) is none { break }
    last += 1
  }

  min(blocks.end(last), end)
}

// Writes the keys of the bouts in `start..stop`, and then two rows of keys that are above any
// other. Returns where the first key is, and how many there are.
inline fn write_keys(
  edit keys: Keys,
  blocks: Blocks,
  first: Size,
  base: u32,
  start: Int,
  stop: Int,
  shift: Int,
) -> (Size, Size) {
  last = blocks.block_at(stop - 1)
  var previous: Nibble = 0
  for block in first..=last {
    blocks.bodies.prefetch(block + most_blocks)
    body = blocks.bodies[block]
    block_start = blocks.narrow_start(block) else panic("a batch stops before any other block")
    distance: Distance = Int(block_start) - base
    codes = body.all_codes()
    edit room = keys.chunk(block - first, block_size)
    for k in 0..block_size {
      change = codes[k] ^ (if k == 0 { u8(previous) } else { codes[k - 1] })
      room[k] = ((u32(distance) + body.edges[k]) << 8) | (u32(change) << shift)
    }

    previous = body.code(block_size - 1)
  }

  // The first bout is cut to `start`, and changes the pair from 0.
  slot = blocks.place_at(first, start).slot
  keys[slot] = (u32(start - base) << 8) | (u32(blocks.bodies[first].code(slot)) << shift)
  after = (last - first) * block_size + blocks.place_at(last, stop - 1).slot + 1
  keys[after..after + 2 * lanes].fill(Key.max_value())
  (slot, after - slot)
}

// Merges the first `count` keys of two rising lists.
inline fn Pieces.merge_keys(edit self, first: [Key], second: [Key], base: u32, matching: Matching) {
  var i: Size = 0, j: Size = 0, carried = [Key(0); lanes]
  for at in 0..@count by lanes {
    // The least keys of both rows are those that are below their opposite in the other, reversed.
    (these, those) = (first[i..i + lanes], second[j..j + lanes])
    var least = [Key(0); lanes], opposite = [Key(0); lanes]
    for k in 0..lanes { opposite[k] = those[lanes - 1 - k] }
    for k in 0..lanes { least[k] = min(these[k], opposite[k]) }
    taken = masks.bitmask_x16(k => these[k] <= opposite[k]).count_ones()
    (i, j) = (i + taken, j + lanes - taken)

    keys = sort_bitonic(least)
    var pairs = xor_earlier(xor_earlier(xor_earlier(xor_earlier(keys, 1), 2), 4), 8)
    for k in 0..lanes { pairs[k] = (pairs[k] ^ carried[lanes - 1]) & 0xff }
    carried = pairs

    edit edge_room = @edges[at..at + lanes]
    for k in 0..lanes { edge_room[k] = Int(base) + (keys[k] >> 8) }
    edit pair_room = @pairs[at..at + lanes]
    for k in 0..lanes { pair_room[k] = pairs[k] }

    // Two bouts that start together make a piece of no frames, as do the keys after the last.
    next = min(first[i], second[j])
    var ends = [Key(0); lanes]
    for k in 0..lanes {
      ends[k] = if k + 1 < lanes { keys[k + 1] } else { next }
    }

    differing = masks.bitmask_x16(k => matching.differs(pairs[k]) & ((keys[k] ^ ends[k]) > 0xff))
    @differing.store_le16(at >> 3, differing)
  }
}

inline fn Matching.differs(self, pair: u32) -> Bool {
  (first, second) = (pair >> 4, pair & 15)
  (first != u32(@first_unscored))
    & (second != u32(@second_unscored))
    & (first != @first_codes[second])
}

// Sorts a row that rises and then falls.
inline fn sort_bitonic(row: Row) -> Row { order(order(order(order(row, 8), 4), 2), 1) }

// Puts each two keys that are `distance` apart in order.
inline fn order(row: Row, distance: Int) -> Row {
  var ordered = [Key(0); lanes]
  for k in 0..lanes {
    other = row[k ^ distance]
    ordered[k] = if (k & distance) == 0 { min(row[k], other) } else { max(row[k], other) }
  }

  ordered
}

inline fn xor_earlier(row: Row, distance: Int) -> Row {
  var mixed = [Key(0); lanes]
  for k in 0..lanes {
    mixed[k] = row[k] ^ (if k >= distance { row[k - distance] } else { 0 })
  }

  mixed
}
