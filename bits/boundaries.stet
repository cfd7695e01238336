// A sparse bit vector with rank and select, which marks where each bout starts.
//
// Its members come in blocks of 64. A block keeps its first member in full, and the others as
// offsets of 16 bits from that one, so a query compares them all at once. A block that spans more
// than that is *wide*. Its offsets are cut to their top 16 bits, and the bytes below go in `tails`.

import hint
import masks
import ./rising { Rising }

pub const block_size = 64

const half = block_size / 2

pub type Slot = Int where 0 <= it < block_size

// Where each of a block's bouts starts, and then where the last one ends.
pub type Edges = [Int; block_size + 1]

// The code of each of a block's bouts.
pub type Codes = [Int; block_size]

type Offsets { edges: [u16; block_size + 1] }
  where every k in 0..block_size { edges[k] <= edges[k + 1] }

const widest_offset = 0xffff

pub type Boundaries {
  // The start of each block, and then the end of the last.
  starts: Rising = Rising(),
  offsets: List<Offsets> = [],
  // A wide block has one of these for each byte that's cut from its offsets, lowest first.
  tails: List<[u8; block_size]> = [],
  // A 0, and then the block that each tail belongs to.
  tail_blocks: Rising = Rising(),
}

pub fn Boundaries.new() -> Boundaries { Boundaries {} }

pub inline fn Boundaries.block_count(self) -> Size { @offsets.size }

// Adds a block that starts where the last one ended. One that isn't full repeats its end.
pub inline fn Boundaries.push(edit self, edges: Edges) {
  require edges[0] == @starts.last()

  cut = tail_count(edges[block_size] - edges[0])
  var offsets = [u16(0); block_size + 1]
  for k in 0..block_size { offsets[k + 1] = u16((edges[k + 1] - edges[0]) >> (8 * cut)) }
  for byte in 0..cut {
    var tail = [u8(0); block_size]
    for k in 0..block_size { tail[k] = u8.wrap((edges[k + 1] - edges[0]) >> (8 * byte)) }
    @tails.push(tail)
    @tail_blocks.push(@offsets.size)
  }

  @offsets.push(Offsets { edges: offsets })
  @starts.push(edges[block_size])
}

inline fn tail_count(span: Int) -> Int { max(span.bit_width() - 9, 0) >> 3 }

// Makes searches quick, once the last block has been added.
pub fn Boundaries.finish(edit self) {
  @starts.finish()
  @tail_blocks.finish()
}

// A block, with the frames that it covers.
pub data Block { number: Size, start: Int, end: Int } where 0 <= start <= end

inline fn Block.is_wide(self) -> Bool { @end - @start > widest_offset }

pub inline fn Boundaries.block(self, number: Size) -> Block {
  Block { number, start: @starts.get(number), end: @starts.get(number + 1) }
}

// Returns the block that a frame is in.
pub inline fn Boundaries.block_at(self, frame: Int) -> Block { @block(@starts.find(frame)) }

// Select, for a whole block.
pub inline fn Boundaries.read_edges(self, block: Block, edit edges: Edges) {
  if block.is_wide() { return @read_wide_edges(block, edit edges) }
  offsets = @offsets[block.number]
  edges[0] = block.start
  for k in 0..block_size { edges[k + 1] = block.start + offsets.edges[k + 1] }
}

simd fn Boundaries.read_wide_edges(self, block: Block, edit edges: Edges) {
  hint.no_inline()
  offsets = @offsets[block.number]
  var ends = [0; block_size]
  for k in 0..block_size { ends[k] = offsets.edges[k + 1] }
  last = @tail_blocks.find(block.number)
  for tail in reverse @tails[last - tail_count(block.end - block.start)..last] {
    for k in 0..block_size { ends[k] = (ends[k] << 8) | Int(tail[k]) }
  }

  edges[0] = block.start
  for k in 0..block_size { edges[k + 1] = block.start + ends[k] }
}

inline fn Boundaries.wide_edges(self, block: Block) -> Edges {
  var edges = [0; block_size + 1]
  @read_wide_edges(block, edit edges)
  edges
}

// One of a block's bouts.
pub data Place { slot: Slot, start: Int, end: Int }

// Rank: returns the bout that a frame of this block is in.
pub inline fn Boundaries.place_at(self, block: Block, frame: Int) -> Place {
  require block.start <= frame < block.end

  if block.is_wide() { return @wide_place_at(block, frame) }
  offsets = @offsets[block.number]
  offset = u16(frame - block.start)
  offsets.place(block, masks.bitmask_x64(k => offsets.edges[k + 1] <= offset).count_ones())
}

inline fn Offsets.place(self, block: Block, slot: Slot) -> Place {
  Place { slot, start: block.start + @edges[slot], end: block.start + @edges[slot + 1] }
}

simd fn Boundaries.wide_place_at(self, block: Block, frame: Int) -> Place {
  hint.no_inline()
  edges = @wide_edges(block)
  slot = masks.bitmask_x64(k => edges[k + 1] <= frame).count_ones()
  Place { slot, start: edges[slot], end: edges[slot + 1] }
}

// Select: returns one of a block's bouts.
pub inline fn Boundaries.place(self, block: Block, slot: Slot) -> Place {
  if block.is_wide() { @wide_place(block, slot) } else { @offsets[block.number].place(block, slot) }
}

simd fn Boundaries.wide_place(self, block: Block, slot: Slot) -> Place {
  hint.no_inline()
  edges = @wide_edges(block)
  Place { slot, start: edges[slot], end: edges[slot + 1] }
}

// The calls below are about some of a block's bouts, which are chosen by a bit for each slot.
inline fn is_chosen(chosen: u64, slot: Slot) -> Bool { ((chosen >> slot) & 1) == 1 }

// Returns how many frames of the chosen bouts come before `end`, which is in the block or ends it.
pub inline fn Boundaries.frames_before(self, block: Block, chosen: u64, end: Int) -> Int {
  require block.start <= end <= block.end

  if block.is_wide() { return @wide_frames_before(block, chosen, end) }
  @offsets[block.number].frames_before(chosen, u16(end - block.start))
}

// The same, for `count` choices. It calls `visit` with the number of each and its frames.
pub inline fn Boundaries.tally(
  self,
  block: Block,
  end: Int,
  count: Size,
  choose: fn(Int) -> u64,
  visit: fn(Int, Int),
) {
  require block.start <= end <= block.end

  if block.is_wide() {
    edges = @wide_edges(block)
    for choice in 0..count { visit(choice, sum_before(edges, choose(choice), end)) }
  } else {
    offsets = @offsets[block.number]
    for choice in 0..count {
      visit(choice, offsets.frames_before(choose(choice), u16(end - block.start)))
    }
  }
}

inline fn Offsets.frames_before(self, chosen: u64, end: u16) -> Int {
  var low = [u16(0); half], high = [u16(0); half], sum = u32(0)
  for k in 0..half {
    length = min(@edges[k + 1], end) - min(@edges[k], end)
    low[k] = if is_chosen(chosen, k) { length } else { 0 }
  }

  for k in 0..half {
    length = min(@edges[k + half + 1], end) - min(@edges[k + half], end)
    high[k] = if is_chosen(chosen, k + half) { length } else { 0 }
  }

  for k in 0..half { sum += u32(low[k] + high[k]) }
  sum
}

simd fn Boundaries.wide_frames_before(self, block: Block, chosen: u64, end: Int) -> Int {
  hint.no_inline()
  sum_before(@wide_edges(block), chosen, end)
}

fn sum_before(edges: Edges, chosen: u64, end: Int) -> Int {
  var sum = 0, left = chosen
  while left != 0 {
    slot = left.trailing_zeros()
    sum += min(edges[slot + 1], end) - min(edges[slot], end)
    left = masks.clear_first_set_bit(left)
  }

  sum
}

// Returns the frame of the chosen bouts that has `number` others before it. There must be one.
pub inline fn Boundaries.frame(self, block: Block, chosen: u64, number: Int) -> Int {
  if block.is_wide() { return @wide_frame(block, chosen, number) }
  block.start + @offsets[block.number].frame(chosen, u16(number))
}

inline fn Offsets.frame(self, chosen: u64, number: u16) -> Int {
  var low = [u16(0); half], high = [u16(0); half]
  for k in 0..half {
    low[k] = if is_chosen(chosen, k) { @edges[k + 1] - @edges[k] } else { 0 }
  }

  for k in 0..half {
    length = @edges[k + half + 1] - @edges[k + half]
    high[k] = if is_chosen(chosen, k + half) { length } else { 0 }
  }

  (low, high) = (running_sums(low), running_sums(high))
  for k in 0..half { high[k] += low[half - 1] }

  // The frame is `number` plus the frames that aren't chosen before it. Those only grow, so they're
  // the least of any bout that ends after it.
  var skipped = u16.max_value()
  for k in 0..half {
    by_low = if low[k] > number { @edges[k + 1] - low[k] } else { u16.max_value() }
    by_high = if high[k] > number { @edges[k + half + 1] - high[k] } else { u16.max_value() }
    skipped = min(skipped, min(by_low, by_high))
  }

  Int(number) + skipped
}

inline fn running_sums(row: [u16; half]) -> [u16; half] {
  add_earlier(add_earlier(add_earlier(add_earlier(add_earlier(row, 1), 2), 4), 8), 16)
}

inline fn add_earlier(row: [u16; half], distance: Int) -> [u16; half] {
  var sums = [u16(0); half]
  for k in 0..half {
    sums[k] = row[k] + (if k >= distance { row[k - distance] } else { 0 })
  }

  sums
}

simd fn Boundaries.wide_frame(self, block: Block, chosen: u64, number: Int) -> Int {
  hint.no_inline()
  edges = @wide_edges(block)
  var ahead = number, left = chosen
  loop {
    slot = left.trailing_zeros()
    length = edges[slot + 1] - edges[slot]
    if ahead < length { return edges[slot] + ahead }
    ahead -= length
    left = masks.clear_first_set_bit(left)
  }
}

pub fn Boundaries.size_in_bytes(self) -> Int {
  wide = @tails.size * block_size + @tail_blocks.size_in_bytes()
  @starts.size_in_bytes() + @offsets.size * 2 * (block_size + 1) + wide
}
