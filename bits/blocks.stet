// A sparse bit vector with rank and select, which marks where each bout starts, and has four bits
// of each bout's code beside it.
//
// Bouts come in blocks of 64. A block's start is kept in full, and its boundaries as offsets of 16
// bits from there, so a query compares them all at once. If a block spans more than that, its
// offsets are cut to their top 16 bits, and the bytes below those go in `tails`.

import masks
import ./bodies { Body, Nibble, Slot, block_size }
import ./rising { Rising }

// Where each of a block's bouts starts, and then where the last one ends.
pub type Edges = [Int; block_size + 1]

// The code of each of a block's bouts.
pub type Codes = [Int; block_size]

pub type Blocks {
  // The start of each block, and then the end of the last.
  starts: Rising = Rising(),
  pub readonly bodies: List<Body> = [],
  // A block has one of these for each byte that's cut from its offsets, lowest first.
  tails: List<[u8; block_size]> = [],
  // A 0, and then the block that each tail belongs to.
  tail_blocks: Rising = Rising(),
}

pub fn Blocks.new() -> Blocks { Blocks {} }

// Adds a block that starts where the last one ended. One that isn't full repeats its end.
pub inline fn Blocks.push(edit self, edges: Edges, codes: [Int]) {
  require codes.size == block_size, edges[0] == @starts.last()

  cut = tail_count(edges[block_size] - edges[0])
  var offsets = [u16(0); block_size + 1]
  for k in 0..block_size { offsets[k + 1] = u16((edges[k + 1] - edges[0]) >> (8 * cut)) }
  for byte in 0..cut {
    var tail = [u8(0); block_size]
    for k in 0..block_size { tail[k] = u8.wrap((edges[k + 1] - edges[0]) >> (8 * byte)) }
    @tails.push(tail)
    @tail_blocks.push(@bodies.size)
  }

  @bodies.push(Body(offsets, codes))
  @starts.push(edges[block_size])
}

inline fn tail_count(span: Int) -> Int { max(span.bit_width() - 9, 0) >> 3 }

// Makes searches quick, once the last block has been added.
pub fn Blocks.finish(edit self) {
  @starts.finish()
  @tail_blocks.finish()
}

// Returns the block that a frame is in, and starts to load its body.
pub inline fn Blocks.block_at(self, frame: Int) -> Size {
  block = @starts.find(frame)
  @bodies.prefetch(block)
  block
}

pub inline fn Blocks.end(self, block: Size) -> Int { @starts.get(block + 1) }

// Returns the start of a block that's *narrow*: its body has its whole offsets, and its frames fit
// in 32 bits. Each query below leaves the other blocks to a slower function.
pub inline fn Blocks.narrow_start(self, block: Size) -> u32? {
  (start, end) = try @starts.narrow_pair(block)
  if Int(end) - start <= u16.max_value() { start } else { none }
}

// Select, for a whole block.
pub inline fn Blocks.read_edges(self, block: Size, edit edges: Edges) {
  start = @narrow_start(block) else return @read_wide_edges(block, edit edges)
  body = @bodies[block]
  edges[0] = start
  for k in 0..block_size { edges[k + 1] = Int(start) + body.edges[k + 1] }
}

simd fn Blocks.read_wide_edges(self, block: Size, edit edges: Edges) {
  (start, body) = (@starts.get(block), @bodies[block])
  var ends = [0; block_size]
  for k in 0..block_size { ends[k] = body.edges[k + 1] }
  for tail in reverse @tails_of(block) {
    for k in 0..block_size { ends[k] = (ends[k] << 8) | Int(tail[k]) }
  }

  edges[0] = start
  for k in 0..block_size { edges[k + 1] = start + ends[k] }
}

inline fn Blocks.tails_of(self, block: Size) -> [[u8; block_size]] {
  last = @tail_blocks.find(block)
  @tails[last - tail_count(@end(block) - @starts.get(block))..last]
}

inline fn Blocks.wide_edges(self, block: Size) -> Edges {
  var edges = [0; block_size + 1]
  @read_wide_edges(block, edit edges)
  edges
}

// One of a block's bouts.
pub data Place { slot: Slot, start: Int, end: Int }

// Select: returns one of a block's bouts.
pub inline fn Blocks.place(self, block: Size, slot: Slot) -> Place {
  start = @narrow_start(block) else return @wide_place(block, slot)
  narrow_place(@bodies[block], start, slot)
}

inline fn narrow_place(body: Body, start: u32, slot: Slot) -> Place {
  Place { slot, start: Int(start) + body.edges[slot], end: Int(start) + body.edges[slot + 1] }
}

fn Blocks.wide_place(self, block: Size, slot: Slot) -> Place {
  (first, body) = (@starts.get(block), @bodies[block])
  var start: Int = body.edges[slot], end: Int = body.edges[slot + 1]
  for tail in reverse @tails_of(block) {
    start = (start << 8) | Int(if slot > 0 { tail[slot - 1] } else { 0 })
    end = (end << 8) | Int(tail[slot])
  }

  Place { slot, start: first + start, end: first + end }
}

// Rank: returns the bout that a frame of this block is in.
pub inline fn Blocks.place_at(self, block: Size, frame: Int) -> Place {
  start = @narrow_start(block) else return @wide_place_at(block, frame)
  body = @bodies[block]
  narrow_place(body, start, body.slot_at(u16(frame - start)))
}

simd fn Blocks.wide_place_at(self, block: Size, frame: Int) -> Place {
  edges = @wide_edges(block)
  slot = masks.bitmask_x64(k => edges[k + 1] <= frame).count_ones()
  Place { slot, start: edges[slot], end: edges[slot + 1] }
}

// Returns how many of a block's frames with a code come before `end`, which is in it or ends it.
pub inline fn Blocks.frames_before(self, block: Size, code: Nibble, end: Int) -> Int {
  start = @narrow_start(block) else return @wide_frames_before(block, code, end)
  @bodies[block].frames_before(code, u16(end - start))
}

simd fn Blocks.wide_frames_before(self, block: Size, code: Nibble, end: Int) -> Int {
  sum_before(@wide_edges(block), @bodies[block].matching(code), end)
}

// Calls `visit` with each of the first `count` codes, and its `frames_before`.
pub inline fn Blocks.tally(self, block: Size, end: Int, count: Size, visit: fn(Nibble, Int)) {
  require count <= 16

  body = @bodies[block]
  if @narrow_start(block) is some(start) {
    offset = u16(end - start)
    for code in 0..count { visit(code, body.frames_before(code, offset)) }
  } else {
    edges = @wide_edges(block)
    for code in 0..count { visit(code, sum_before(edges, body.matching(code), end)) }
  }
}

// Adds up the bouts that have a bit in `chosen`.
inline fn sum_before(edges: Edges, chosen: u64, end: Int) -> Int {
  var sum = 0, left = chosen
  while left != 0 {
    slot = left.trailing_zeros()
    sum += min(edges[slot + 1], end) - min(edges[slot], end)
    left = masks.clear_first_set_bit(left)
  }

  sum
}

// Returns the frame with a code that has `number` others before it in a block. There must be one.
pub inline fn Blocks.frame(self, block: Size, code: Nibble, number: Int) -> Int {
  start = @narrow_start(block) else return @wide_frame(block, code, number)
  start + @bodies[block].frame(code, u16(number))
}

simd fn Blocks.wide_frame(self, block: Size, code: Nibble, number: Int) -> Int {
  edges = @wide_edges(block)
  var ahead = number, left = @bodies[block].matching(code)
  loop {
    slot = left.trailing_zeros()
    length = edges[slot + 1] - edges[slot]
    if ahead < length { return edges[slot] + ahead }
    ahead -= length
    left = masks.clear_first_set_bit(left)
  }
}

pub fn Blocks.size_in_bytes(self) -> Int {
  wide = @tails.size * block_size + @tail_blocks.size_in_bytes()
  @starts.size_in_bytes() + @bodies.size * bodies.bytes_in_each + wide
}
