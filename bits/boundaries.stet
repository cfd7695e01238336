// A sparse bit vector with rank and select, which marks where each bout starts.
//
// Its members come in blocks of 64. A block keeps its first member in full, and the others as
// offsets of 16 bits from that one, so a query compares them all at once. A block that spans more
// than that is *wide*. Its offsets are cut to their top 16 bits, and the bytes below go in `tails`.

import hint
import masks
import ./rising { Rising }

pub const block_size = 64

pub type Slot = Int where 0 <= it < block_size

// Where each of a block's bouts starts, and then where the last one ends.
pub type Edges = [Int; block_size + 1]

type Offsets { edges: [u16; block_size + 1] }
  where every k in 0..block_size { edges[k] <= edges[k + 1] }

const widest_offset = 0xffff

pub type Boundaries {
  // The start of each block, and then the end of the last.
  starts: Rising = Rising(),
  offsets: List<Offsets> = [],
  // A wide block has one of these for each byte that's cut from its offsets, lowest first.
  tails: List<[u8; block_size]> = [],
  // A 0, and then the block that each tail belongs to.
  tail_blocks: Rising = Rising(),
}

pub fn Boundaries.new() -> Boundaries { Boundaries {} }

pub inline fn Boundaries.block_count(self) -> Size { @offsets.size }

// Adds a block that starts where the last one ended. One that isn't full repeats its end.
pub inline fn Boundaries.push(edit self, edges: Edges) {
  require edges[0] == @starts.last()

  cut = tail_count(edges[block_size] - edges[0])
  var offsets = [u16(0); block_size + 1]
  for k in 0..block_size { offsets[k + 1] = u16((edges[k + 1] - edges[0]) >> (8 * cut)) }
  for byte in 0..cut {
    var tail = [u8(0); block_size]
    for k in 0..block_size { tail[k] = u8.wrap((edges[k + 1] - edges[0]) >> (8 * byte)) }
    @tails.push(tail)
    @tail_blocks.push(@offsets.size)
  }

  @offsets.push(Offsets { edges: offsets })
  @starts.push(edges[block_size])
}

inline fn tail_count(span: Int) -> Int { max(span.bit_width() - 9, 0) >> 3 }

// Makes searches quick, once the last block has been added.
pub fn Boundaries.finish(edit self) {
  @starts.finish()
  @tail_blocks.finish()
}

// A block, with the frames that it covers.
pub data Block { number: Size, start: Int, end: Int } where 0 <= start <= end

inline fn Block.is_wide(self) -> Bool { @end - @start > widest_offset }

pub inline fn Boundaries.block(self, number: Size) -> Block {
  Block { number, start: @starts.get(number), end: @starts.get(number + 1) }
}

// Returns the block that a frame is in.
pub inline fn Boundaries.block_at(self, frame: Int) -> Block { @block(@starts.find(frame)) }

// Select, for a whole block.
pub inline fn Boundaries.read_edges(self, block: Block, edit edges: Edges) {
  if block.is_wide() { return @read_wide_edges(block, edit edges) }
  offsets = @offsets[block.number]
  edges[0] = block.start
  for k in 0..block_size { edges[k + 1] = block.start + offsets.edges[k + 1] }
}

simd fn Boundaries.read_wide_edges(self, block: Block, edit edges: Edges) {
  hint.no_inline()
  offsets = @offsets[block.number]
  var ends = [0; block_size]
  for k in 0..block_size { ends[k] = offsets.edges[k + 1] }
  last = @tail_blocks.find(block.number)
  for tail in reverse @tails[last - tail_count(block.end - block.start)..last] {
    for k in 0..block_size { ends[k] = (ends[k] << 8) | Int(tail[k]) }
  }

  edges[0] = block.start
  for k in 0..block_size { edges[k + 1] = block.start + ends[k] }
}

inline fn Boundaries.wide_edges(self, block: Block) -> Edges {
  var edges = [0; block_size + 1]
  @read_wide_edges(block, edit edges)
  edges
}

// One of a block's bouts.
pub data Place { slot: Slot, start: Int, end: Int }

// Rank: returns the bout that a frame of this block is in.
pub inline fn Boundaries.place_at(self, block: Block, frame: Int) -> Place {
  require block.start <= frame < block.end

  if block.is_wide() { return @wide_place_at(block, frame) }
  offsets = @offsets[block.number]
  offset = u16(frame - block.start)
  offsets.place(block, masks.bitmask_x64(k => offsets.edges[k + 1] <= offset).count_ones())
}

inline fn Offsets.place(self, block: Block, slot: Slot) -> Place {
  Place { slot, start: block.start + @edges[slot], end: block.start + @edges[slot + 1] }
}

simd fn Boundaries.wide_place_at(self, block: Block, frame: Int) -> Place {
  hint.no_inline()
  edges = @wide_edges(block)
  slot = masks.bitmask_x64(k => edges[k + 1] <= frame).count_ones()
  Place { slot, start: edges[slot], end: edges[slot + 1] }
}

pub fn Boundaries.size_in_bytes(self) -> Int {
  wide = @tails.size * block_size + @tail_blocks.size_in_bytes()
  @starts.size_in_bytes() + @offsets.size * 2 * (block_size + 1) + wide
}
