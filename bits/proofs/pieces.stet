// What a labeling's keys say about its video, and why merging them gives the pieces.

part of pieces

// One labeling's part of a batch. Its codes go `shift` bits up in a pair.
spec data Side { shown: List<Int>, base: Int, start: Int, stop: Int, shift: Int }
  where shift == 0 or shift == nibble_bits

spec fn Side.code(self, frame: Int) -> u8 {
  if 0 <= frame < @shown.size and 0 <= @shown[frame] < nibble_count { u8(@shown[frame]) } else { 0 }
}

// The key of a bout that starts at a frame, and changes the code from `before`.
spec fn Side.is_key(self, key: Int, frame: Int, before: u8) -> Bool {
  opaque

  0 <= key < 1 << 28
    and @base + key / 256 == frame
    and key % 256 == (@code(frame) ^ before) <<% @shift
}

spec fn Side.frame_of(self, keys: [Int], position: Int) -> Int {
  if 0 <= position < keys.size { @base + keys[position] / 256 } else { @stop }
}

// This key starts a stretch of one code, which lasts until the next key's.
spec fn Side.has_key(self, keys: [Int], position: Int) -> Bool {
  opaque

  require 0 <= position < keys.size

  (from, to) = (@frame_of(keys, position), @frame_of(keys, position + 1))
  0 <= @start <= from < to <= @stop <= @shown.size
    and (every frame in from..to { @shown[frame] == @shown[from] })
    and (if position == 0 { from == @start } else { changes_at(@shown, from) })
    and @is_key(keys[position], from, if position == 0 { 0 } else { @code(from - 1) })
}

spec fn Side.are_keys(self, keys: [Int]) -> Bool {
  keys.size > 0 and every position in 0..keys.size { @has_key(keys, position) }
}

// Each bout of a block has its key, except that the first of all may change the code from anything.
spec fn Side.has_block(self, keys: [Key], at: Int, edges: Edges) -> Bool {
  opaque

  0 <= at <= keys.size - block_size and every k in 0..block_size {
    if at + k > 0 and edges[k] < @stop { @is_key(keys[at + k], edges[k], @code(edges[k] - 1)) }
  }
}

proof fn packs_key(side: Side, offset: u32, before: u8, frame: Int) {
  require offset < 1 << 20, before < nibble_count, side.base + offset == frame
  claim side.is_key((offset << 8) | (u32(side.code(frame) ^ before) << side.shift), frame, before)
}

// A slot that starts inside the video has its bout's code, from its first frame to its last.
proof fn slot_has_code(side: Side, blocks: Blocks, block: Int, slot: Int) {
  require has_codes(blocks, side.shown), 0 <= block < blocks.bodies.size, 0 <= slot < block_size

  spec (from, to) = (blocks.edges[block][slot], blocks.edges[block][slot + 1])

  require from < side.shown.size

  claim 0 <= from < to <= side.shown.size and (to == side.shown.size or changes_at(side.shown, to))
  claim from == 0 or changes_at(side.shown, from)
  claim every frame in from..to { side.shown[frame] == blocks.bodies[block].nibble(slot) }

  prove blocks.shows(block, side.shown)
  prove is_slot(side.shown, from, to, blocks.bodies[block].nibble(slot))
}

// Where one of the bouts from a block on starts.
spec fn edge_of(blocks: Blocks, first: Int, bout: Int) -> Int {
  block = first + bout / block_size
  if bout >= 0 and 0 <= block < blocks.edges.size {
    blocks.edges[block][bout % block_size]
  } else {
    blocks.start_of(block)
  }
}

proof fn edges_rise(blocks: Blocks, first: Int, bout: Int, later: Int) {
  require first >= 0, 0 <= bout <= later, first + later / block_size < blocks.edges.size

  spec (block, slot) = (first + bout / block_size, bout % block_size)
  claim edge_of(blocks, first, bout + 1) == blocks.edges[block][slot + 1]
  claim if bout < later {
    edge_of(blocks, first, bout + 1) <= edge_of(blocks, first, later)
  }
}

proof fn key_is_right(
  side: Side,
  blocks: Blocks,
  first: Int,
  keys: [Int],
  skipped: Int,
  position: Int,
) {
  spec last = skipped + keys.size - 1

  require has_codes(blocks, side.shown), first >= 0, skipped >= 0, 0 <= position < keys.size
  require first + last / block_size < blocks.edges.size, side.stop <= side.shown.size
  require edge_of(blocks, first, skipped) <= side.start < edge_of(blocks, first, skipped + 1)
  require edge_of(blocks, first, last) < side.stop <= edge_of(blocks, first, last + 1)
  require side.start < side.stop, side.is_key(keys[0], side.start, 0)
  require every later in 1..keys.size {
    frame = edge_of(blocks, first, skipped + later)
    side.is_key(keys[later], frame, side.code(frame - 1))
  }

  claim side.has_key(keys, position)

  bout = skipped + position
  edges_rise(blocks, first, bout, last)
  edges_rise(blocks, first, skipped, bout)
  slot_has_code(side, blocks, first + bout / block_size, bout % block_size)
}

proof fn keys_can_merge(side: Side, keys: [Int]) {
  require side.are_keys(keys)
  claim is_rising(keys) and side.flips_bits(keys)

  prove every position in 0..keys.size { 0 <= keys[position] < 1 << 28 }

  prove every position in 1..keys.size { keys[position - 1] <= keys[position] }

  prove every position in 0..keys.size {
    side.bits_after(keys, position + 1)
      == side.bits_after(keys, position) ^ low_byte(keys[position])
  } by {
    key_flips_bits(side, keys, position)
  }
}

// This side's bits of the pair, once `count` of its keys have been taken.
spec fn Side.bits_after(self, keys: [Int], count: Int) -> u8 {
  if count == 0 { 0 } else { @code(@frame_of(keys, count - 1)) <<% @shift }
}

// Each key's low byte turns the bits before it into those after it.
spec fn Side.flips_bits(self, keys: [Int]) -> Bool {
  every position, key in keys {
    @bits_after(keys, position + 1) == @bits_after(keys, position) ^ low_byte(key)
  }
}

proof fn key_flips_bits(side: Side, keys: [Int], position: Int) {
  require side.are_keys(keys), 0 <= position < keys.size
  claim side.bits_after(keys, position + 1)
    == side.bits_after(keys, position) ^ low_byte(keys[position])

  prove side.has_key(keys, position)

  if position > 0 {
    prove side.has_key(keys, position - 1)
    prove side.code(side.frame_of(keys, position) - 1)
      == side.code(side.frame_of(keys, position - 1))
  }

  // The key's low byte is the change of code, shifted as the codes are.
  frame = side.frame_of(keys, position)
  before = if position == 0 { u8(0) } else { side.code(frame - 1) }
  prove low_byte(keys[position]) == (side.code(frame) ^ before) <<% side.shift
  prove side.bits_after(keys, position) == before <<% side.shift
  shifts_flip(before, side.code(frame), side.shift)
}

proof fn shifts_flip(before: u8, code: u8, shift: Int) {
  require shift == 0 or shift == nibble_bits

  claim code <<% shift == (before <<% shift) ^ ((code ^ before) <<% shift)
}

spec fn Lists.are_of(self, first: Side, second: Side) -> Bool {
  first.are_keys(@first)
    and second.are_keys(@second)
    and @are_rising()
    and first.flips_bits(@first)
    and second.flips_bits(@second)
    and (first.base, first.start, first.stop, first.shift)
      == (second.base, second.start, second.stop, nibble_bits)
    and second.shift == 0
}

proof fn pair_is_codes(lists: Lists, first: Side, second: Side, count: Int) {
  require lists.are_rising(), first.flips_bits(lists.first), second.flips_bits(lists.second)
  require 0 <= count <= lists.size()

  spec i = lists.taken(count)
  claim lists.pair_after(count)
    == first.bits_after(lists.first, i) ^ second.bits_after(lists.second, count - i)

  if count > 0 {
    pair_is_codes(lists, first, second, count - 1)
    earlier = lists.taken(count - 1)
    flips_either(
      first.bits_after(lists.first, earlier),
      second.bits_after(lists.second, count - 1 - earlier),
      low_byte(lists.merged(count - 1)),
      first.bits_after(lists.first, i),
      second.bits_after(lists.second, count - i),
    )
  }
}

// The frames from one merged key to the next have its pair, and end where a labeling changes.
proof fn piece_is_right(lists: Lists, first: Side, second: Side, piece: Int) {
  require lists.are_of(first, second), 0 <= piece < lists.size()
  require every code in first.shown + second.shown { 0 <= code < nibble_count }

  spec from = first.base + lists.merged(piece) / 256
  spec to = if piece + 1 < lists.size() {
    first.base + lists.merged(piece + 1) / 256
  } else {
    first.stop
  }

  claim first.start <= from <= to <= first.stop and (piece > 0 or from == first.start)
  claim (from < to) == (lists.merged(piece) / 256 != lists.merged(piece + 1) / 256)
  claim is_piece(
    first.shown,
    second.shown,
    nibble_bits,
    lists.pair_after(piece + 1),
    from,
    to,
    first.stop,
  )

  (i, j) = (lists.taken(piece + 1), piece + 1 - lists.taken(piece + 1))
  splits(lists, piece + 1)
  prove first.has_key(lists.first, 0) and second.has_key(lists.second, 0)
  if i > 0 { prove first.has_key(lists.first, i - 1) }
  if j > 0 { prove second.has_key(lists.second, j - 1) }
  if i < lists.first.size { prove first.has_key(lists.first, i) }
  if j < lists.second.size { prove second.has_key(lists.second, j) }
  prove to == min(first.frame_of(lists.first, i), second.frame_of(lists.second, j))
  if from < to {
    pair_is_codes(lists, first, second, piece + 1)
    joins_codes(first.code(from), second.code(from))
  }
}

proof fn flips_either(a: u8, b: u8, flip: u8, next_a: u8, next_b: u8) {
  require next_a == a ^ flip and next_b == b or next_a == a and next_b == b ^ flip
  claim (a ^ b) ^ flip == next_a ^ next_b
}

proof fn joins_codes(first: u8, second: u8) {
  require first < nibble_count, second < nibble_count
  claim (first <<% nibble_bits) ^ (second <<% 0) == Int(first) * nibble_count + second
}
