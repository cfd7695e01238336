// A sparse bit vector with rank and select, which marks where each bout starts, and has four bits
// of each bout's code beside it.
//
// Bouts come in blocks of 64. A block's start is kept in full, and its boundaries as offsets of 16
// bits from there, so a query compares them all at once. If a block spans more than that, its
// offsets are cut to their top 16 bits, and the bytes below those go in `tails`.

part proofs/blocks

import masks
import ./bodies { Body, Slot, block_size }
import ./nibbles { Nibble, nibble_count, nibble_mask, no_bout }
import ./order { is_last_within, never_falls }
import ./rising { Rising }
import ./video { is_bout }
import ./words

// Where each of a block's bouts starts, and then where the last one ends.
pub type Edges = [Int; block_size + 1]

// The code of each of a block's bouts.
pub type Codes = [Int; block_size]

pub type Blocks {
  // The start of each block, and then the end of the last.
  starts: Rising = Rising(),
  pub readonly bodies: List<Body> = [],
  // A block has one of these for each byte that's cut from its offsets, lowest first.
  tails: List<[u8; block_size]> = [],
  // A 0, and then the block that each tail belongs to.
  tail_blocks: Rising = Rising(),
  // Each block's edges, as they were given.
  pub readonly edges: ProofOnly<List<Edges>> = proof_only([]),
  // Where each block's tails start, and then where the last one's end.
  tail_starts: ProofOnly<List<Int>> = proof_only([0]),
}
  claim @edges.size == @bodies.size and @starts.numbers.size == @bodies.size + 1
  claim every block, edges in @edges {
    edges[0] == @start_of(block)
      and edges[block_size] == @start_of(block + 1)
      and never_falls(edges)
  }
  claim @tail_starts.size == @bodies.size + 1 and @tail_starts[@bodies.size] == @tails.size
  claim @tail_blocks.numbers.size == @tails.size + 1
    and @tail_blocks.numbers[@tails.size] <= @bodies.size
  claim every block, edges in @edges {
    (first, last) = (@tail_starts[block], @tail_starts[block + 1])
    0 <= first <= last <= @tails.size
      and last - first == tail_count(edges[block_size] - edges[0])
      and is_last_within(@tail_blocks.numbers, block, last)
      and is_stored(edges, @bodies[block], @tails[first..last])
  }

// The frame at which a block starts. The one after the last starts where that ends.
pub spec fn Blocks.start_of(self, block: Int) -> Int { @starts.numbers.get(block) else 0 }

pub spec fn Blocks.has_frame(self, block: Int, frame: Int) -> Bool {
  0 <= block < @bodies.size and @start_of(block) <= frame < @start_of(block + 1)
}

// How many of a block's frames with a code come before `end`.
pub spec fn Blocks.sum_of(self, block: Int, code: Int, end: Int) -> Int {
  require 0 <= block < @bodies.size

  @bodies[block].sum_of(@edges[block], code, end, block_size)
}

pub spec fn Blocks.is_place(self, block: Int, place: Place) -> Bool {
  0 <= block < @edges.size
    and place.start == @edges[block][place.slot]
    and place.end == @edges[block][place.slot + 1]
}

// The blocks have all of a video's bouts.
pub spec fn Blocks.shows_all(self, video: [Int]) -> Bool {
  @start_of(@bodies.size) == video.size and every block in 0..@bodies.size { @shows(block, video) }
}

pub spec fn Blocks.shows(self, block: Int, video: [Int]) -> Bool {
  0 <= block < @bodies.size and are_slots(video, @edges[block], @bodies[block])
}

pub spec fn are_slots(video: [Int], edges: Edges, body: Body) -> Bool {
  opaque

  every k in 0..block_size { is_slot(video, edges[k], edges[k + 1], body.nibble(k)) }
}

// A slot has a whole bout and the low bits of its code, unless it comes after the last one.
pub spec fn is_slot(video: [Int], start: Int, end: Int, nibble: Int) -> Bool {
  if start == video.size {
    end == start and nibble == no_bout
  } else {
    is_bout(video, start, end) and nibble == video[start] & nibble_mask
  }
}

pub fn Blocks.new() -> Blocks {
  claim result.bodies.is_empty()

  Blocks {}
}

// Adds a block that starts where the last one ended. One that isn't full repeats its end.
pub inline fn Blocks.push(edit self, edges: Edges, codes: [Int]) {
  require codes.size == block_size, edges[0] == @starts.last()
  proved require every k in 0..block_size { edges[k] <= edges[k + 1] }
  claim @edges == old @edges + [edges] and @bodies[..@bodies.size - 1] == old @bodies
  claim every k in 0..block_size {
    @bodies[@bodies.size - 1].nibble(k) == codes[k] & nibble_mask
  }

  proof order.neighbors_suffice(edges)
  cut = tail_count(edges[block_size] - edges[0])
  var offsets = [u16(0); block_size + 1]
  for k in 0..block_size { offsets[k + 1] = u16((edges[k + 1] - edges[0]) >> (8 * cut)) }
  spec first = @tails.size
  for byte in 0..cut {
    invariant @tails.size == first + byte and @tails[..first] == old @tails
    invariant @tail_blocks.numbers.size == @tails.size + 1
    invariant @tail_blocks.numbers[..first + 1] == old @tail_blocks.numbers
    invariant every at in first + 1..@tails.size + 1 { @tail_blocks.numbers[at] == @bodies.size }

    var tail = [u8(0); block_size]
    for k in 0..block_size { tail[k] = u8.wrap((edges[k + 1] - edges[0]) >> (8 * byte)) }
    make_room(edit @tails)
    @tails.push(tail)
    @tail_blocks.push(@bodies.size)
  }

  make_room(edit @bodies)
  @bodies.push(Body(offsets, codes))
  @starts.push(edges[block_size])
  @edges = proof_only(@edges + [edges])
  @tail_starts = proof_only(@tail_starts + [@tails.size])
  prove is_stored(edges, @bodies[@bodies.size - 1], @tails[first..@tails.size])
}

// A list that's shorter than this is left to double, which wastes under 170 KB. Starting the small
// steps sooner, at 512, raised the peak memory of builders that grow side by side.
const long_list_size = 2048

// Keeps a long list's spare room between a 32nd and an eighth. `push` would double it, and a
// program may have hundreds of recordings open at once. With less to spare, finishing left holes in
// the heap.
inline fn make_room<T>(edit items: List<T>) {
  claim identical(items, old items)

  if items.size < long_list_size { return }
  step = 1 << (items.size.bit_width() - 5)
  if (items.size & (step - 1)) == 0 { items.reserve_exact(2 * step) }
}

inline fn tail_count(span: Int) -> Int {
  require span >= 0
  claim 0 <= result <= 6 and (result == 0) == (span <= u16.max_value())

  max(span.bit_width() - 9, 0) >> 3
}

// Frees spare room and makes searches quick, once the last block has been added.
pub fn Blocks.finish(edit self) {
  claim @edges == old @edges and @bodies == old @bodies

  @bodies.shrink_to_fit()
  @tails.shrink_to_fit()
  @starts.finish()
  @tail_blocks.finish()
}

// Returns the block that a frame is in, and starts to load its body.
pub inline fn Blocks.block_at(self, frame: Int) -> Size {
  claim if frame < @start_of(@bodies.size) { @has_frame(result, frame) }

  block = @starts.find(frame)
  @bodies.prefetch(block)
  block
}

// Returns how many bouts there's room for in the blocks that a window touches.
pub fn Blocks.most_bouts_in(self, start: Int, end: Int) -> Int {
  if start == end { 0 } else { (@block_at(end - 1) - @block_at(start) + 1) * block_size }
}

pub inline fn Blocks.end(self, block: Size) -> Int {
  claim block < @bodies.size and result == @start_of(block + 1)

  @starts.get(block + 1)
}

// Returns the start of a block that's *narrow*: its body has its whole offsets, and its frames fit
// in 32 bits. Each query below leaves the other blocks to a slower function.
pub inline fn Blocks.narrow_start(self, block: Size) -> u32? {
  claim if result is some(start) {
    block < @bodies.size
      and start == @start_of(block)
      and has_offsets(@bodies[block], @edges[block])
  }

  (start, end) = try @starts.narrow_pair(block)
  if Int(end) - start <= u16.max_value() { start } else { none }
}

// Select, for a whole block.
pub inline fn Blocks.read_edges(self, block: Size, edit edges: Edges) {
  claim block < @edges.size and edges == @edges[block]

  start = @narrow_start(block) else return @read_wide_edges(block, edit edges)
  body = @bodies[block]
  edges[0] = start
  for k in 0..block_size { edges[k + 1] = Int(start) + body.edges[k + 1] }
}

simd fn Blocks.read_wide_edges(self, block: Size, edit edges: Edges) {
  claim block < @edges.size and edges == @edges[block]

  (start, body) = (@starts.get(block), @bodies[block])
  var ends = [0; block_size]
  for k in 0..block_size { ends[k] = body.edges[k + 1] }
  for byte, tail in reverse @tails_of(block) {
    invariant every k in 0..block_size { ends[k] == (@edges[block][k + 1] - start) >> (8 * byte) }

    prove every k in 0..block_size {
      (ends[k] << 8) | Int(tail[k]) == (@edges[block][k + 1] - start) >> (8 * byte)
    } by {
      puts_byte_back(@edges[block][k + 1] - start, byte)
    }

    for k in 0..block_size { ends[k] = (ends[k] << 8) | Int(tail[k]) }
  }

  edges[0] = start
  for k in 0..block_size { edges[k + 1] = start + ends[k] }
}

inline fn Blocks.tails_of(self, block: Size) -> [[u8; block_size]] {
  claim block < @edges.size and is_stored(@edges[block], @bodies[block], result)

  last = @tail_blocks.find(block)
  @tails[last - tail_count(@end(block) - @starts.get(block))..last]
}

inline fn Blocks.wide_edges(self, block: Size) -> Edges {
  var edges = [0; block_size + 1]
  @read_wide_edges(block, edit edges)
  edges
}

// One of a block's bouts.
pub data Place { slot: Slot, start: Int, end: Int }

// Select: returns one of a block's bouts.
pub inline fn Blocks.place(self, block: Size, slot: Slot) -> Place {
  claim @is_place(block, result) and result.slot == slot

  start = @narrow_start(block) else return @wide_place(block, slot)
  narrow_place(@bodies[block], start, slot)
}

inline fn narrow_place(body: Body, start: u32, slot: Slot) -> Place {
  Place { slot, start: Int(start) + body.edges[slot], end: Int(start) + body.edges[slot + 1] }
}

fn Blocks.wide_place(self, block: Size, slot: Slot) -> Place {
  claim @is_place(block, result) and result.slot == slot

  (first, body) = (@starts.get(block), @bodies[block])
  var start: Int = body.edges[slot], end: Int = body.edges[slot + 1]
  for byte, tail in reverse @tails_of(block) {
    invariant start == (@edges[block][slot] - first) >> (8 * byte)
    invariant end == (@edges[block][slot + 1] - first) >> (8 * byte)

    proof puts_byte_back(@edges[block][slot] - first, byte)
    proof puts_byte_back(@edges[block][slot + 1] - first, byte)
    start = (start << 8) | Int(if slot > 0 { tail[slot - 1] } else { 0 })
    end = (end << 8) | Int(tail[slot])
  }

  Place { slot, start: first + start, end: first + end }
}

// Rank: returns the bout that a frame of this block is in.
pub inline fn Blocks.place_at(self, block: Size, frame: Int) -> Place {
  claim @is_place(block, result)
  claim if @has_frame(block, frame) { result.start <= frame < result.end }

  start = @narrow_start(block) else return @wide_place_at(block, frame)
  body = @bodies[block]
  narrow_place(body, start, body.slot_at(u16(frame - start)))
}

simd fn Blocks.wide_place_at(self, block: Size, frame: Int) -> Place {
  claim @is_place(block, result)
  claim if @has_frame(block, frame) { result.start <= frame < result.end }

  edges = @wide_edges(block)
  passed = masks.bitmask_x64(k => edges[k + 1] <= frame)
  proof words.counts_leading(passed)
  slot = passed.count_ones()
  Place { slot, start: edges[slot], end: edges[slot + 1] }
}

// Returns how many of a block's frames with a code come before `end`, which is in it or ends it.
pub inline fn Blocks.frames_before(self, block: Size, code: Nibble, end: Int) -> Int {
  claim block < @bodies.size and result == @sum_of(block, code, end)

  start = @narrow_start(block) else return @wide_frames_before(block, code, end)
  @bodies[block].frames_before(code, u16(end - start))
}

simd fn Blocks.wide_frames_before(self, block: Size, code: Nibble, end: Int) -> Int {
  claim block < @bodies.size and result == @sum_of(block, code, end)

  sum_before(@wide_edges(block), @bodies[block], code, end)
}

// Returns the `frames_before` of each of the first `count` codes.
pub inline fn Blocks.tally(self, block: Size, end: Int, count: Size) -> [Int; nibble_count] {
  require count <= nibble_count
  claim block < @bodies.size
    and every code in 0..count { result[code] == @sum_of(block, code, end) }

  body = @bodies[block]
  var sums = [0; nibble_count]
  if @narrow_start(block) is some(start) {
    offset = u16(end - start)
    for code in 0..count { sums[code] = body.frames_before(code, offset) }
  } else {
    edges = @wide_edges(block)
    for code in 0..count { sums[code] = sum_before(edges, body, code, end) }
  }

  sums
}

// Adds up the bouts that have a code, one at a time.
inline fn sum_before(edges: Edges, body: Body, code: Nibble, end: Int) -> Int {
  claim result == body.sum_of(edges, code, end, block_size)

  var sum = 0, left = body.matching(code)
  spec var from = 0
  while left != 0 {
    invariant marks_from(left, body, code, from) and sum == body.sum_of(edges, code, end, from)

    slot = left.trailing_zeros()
    proof skips_others(body, edges, code, end, from, slot)
    sum += min(edges[slot + 1], end) - min(edges[slot], end)
    left = masks.clear_first_set_bit(left)
    spec from = slot + 1
  }

  proof skips_others(body, edges, code, end, from, block_size)
  sum
}

// Returns the frame with a code that has `number` others before it in a block. There must be one.
pub inline fn Blocks.frame(self, block: Size, code: Nibble, number: Int) -> Int {
  claim block < @bodies.size
  claim if number >= 0 { @bodies[block].is_frame(@edges[block], code, number, result) }

  start = @narrow_start(block) else return @wide_frame(block, code, number)
  start + @bodies[block].frame(code, u16(number))
}

simd fn Blocks.wide_frame(self, block: Size, code: Nibble, number: Int) -> Int {
  claim block < @bodies.size
  claim if number >= 0 { @bodies[block].is_frame(@edges[block], code, number, result) }

  edges = @wide_edges(block)
  var ahead = number, left = @bodies[block].matching(code)
  spec body = @bodies[block]
  spec var from = 0
  loop {
    invariant marks_from(left, body, code, from) and (number < 0 or ahead >= 0)
    invariant number - ahead == body.sum_of(edges, code, edges[block_size], from)

    slot = left.trailing_zeros()
    proof skips_others(body, edges, code, edges[block_size], from, slot)
    length = edges[slot + 1] - edges[slot]
    if ahead < length { return edges[slot] + ahead }
    ahead -= length
    left = masks.clear_first_set_bit(left)
    spec from = slot + 1
  }
}

pub fn Blocks.size_in_bytes(self) -> Int {
  wide = @tails.size * block_size + @tail_blocks.size_in_bytes()
  @starts.size_in_bytes() + @bodies.size * bodies.bytes_in_each + wide
}
