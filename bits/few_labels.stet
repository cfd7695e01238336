// The labels of a recording's bouts, if there are few enough for a code to fit in four bits. Each
// label has a running length and a running count of bouts at the start of every block. A query
// looks up one of those, and works out the rest from the block's own codes and boundaries.

import hint
import masks
import ./boundaries { Block, Boundaries, Codes, Place, Slot, block_size }
import ./rising { Rising }
import ./words

// The last code is kept for the empty slots of the last block.
pub const most_labels = 15

const half = block_size / 2

// The low bits of each byte are a code in the block's first half, and the high bits in its second.
type Nibbles { bytes: [u8; half] }

// Returns a bit for each bout, which is set if it has this code.
inline fn Nibbles.matching(self, code: Int) -> u64 {
  wanted = u8(code)
  low = masks.bitmask_x32(k => (@bytes[k] & 15) == wanted)
  u64(low) | (u64(masks.bitmask_x32(k => (@bytes[k] >> 4) == wanted)) << half)
}

// How much of one label comes before each block, and then how much there is in all.
type Running { frames: Rising, bouts: Rising }

pub type FewLabels {
  label_count: Int where 0 < it <= most_labels,
  codes: List<Nibbles> = [],
  // It's empty until `finish`.
  running: List<Running> = [],
}

pub fn FewLabels.new(label_count: Size) -> FewLabels { FewLabels { label_count } }

// Adds a block, of which the first `count` slots are used.
pub inline fn FewLabels.push(edit self, codes: Codes, count: Size) {
  var narrow = [u8(0); block_size], bytes = [u8(0); half]
  for k in 0..block_size { narrow[k] = u8(codes[k]) }
  narrow[count..].fill(most_labels)
  for k in 0..half { bytes[k] = narrow[k] | (narrow[k + half] << 4) }
  @codes.push(Nibbles { bytes })
}

pub simd fn FewLabels.finish(edit self, boundaries: Boundaries) {
  blocks = @codes.size
  var running =
    List.filled_by(@label_count, _ => { Running { frames: Rising(blocks), bouts: Rising(blocks) } })

  var frames = [0; most_labels], bouts = [0; most_labels]
  for number, codes in @codes {
    block = boundaries.block(number)
    boundaries.tally(
      block,
      block.end,
      @label_count,
      code => codes.matching(code),
      (code, length) => {
        frames[code] += length
        bouts[code] += codes.matching(code).count_ones()
        running[code].frames.push(frames[code])
        running[code].bouts.push(bouts[code])
      },
    )
  }

  for edit label in running {
    label.frames.finish()
    label.bouts.finish()
  }

  @running = running
}

pub inline fn FewLabels.code(self, block: Size, slot: Slot) -> Int {
  Int((@codes[block].bytes[slot % half] >> (slot / half * 4)) & 15)
}

pub inline fn FewLabels.read_codes(self, block: Size, edit codes: Codes) {
  bytes = @codes[block].bytes
  for k in 0..half { codes[k] = bytes[k] & 15 }
  for k in 0..half { codes[k + half] = bytes[k] >> 4 }
}

pub inline fn FewLabels.frames(self, code: Int) -> Int { @running[code].frames.last() }

pub inline fn FewLabels.bout_count(self, code: Int) -> Int { @running[code].bouts.last() }

// Returns how many frames have a code, from the recording's start up to `end`.
pub inline fn FewLabels.frames_before(self, boundaries: Boundaries, code: Int, end: Int) -> Int {
  if end == 0 { return 0 }
  block = boundaries.block_at(end - 1)
  inside = boundaries.frames_before(block, @codes[block.number].matching(code), end)
  @running[code].frames.get(block.number) + inside
}

// Calls `visit` with each code and its `frames_before`.
pub inline fn FewLabels.each_total(self, boundaries: Boundaries, end: Int, visit: fn(Int, Int)) {
  if end == 0 { return }
  block = boundaries.block_at(end - 1)
  codes = @codes[block.number]
  boundaries.tally(
    block,
    end,
    @running.size,
    code => codes.matching(code),
    (code, inside) => {
      visit(code, @running[code].frames.get(block.number) + inside)
    },
  )
}

// Returns how many bouts with a code start before `end`.
pub inline fn FewLabels.bouts_before(self, boundaries: Boundaries, code: Int, end: Int) -> Int {
  if end == 0 { return 0 }
  block = boundaries.block_at(end - 1)
  last = boundaries.place_at(block, end - 1).slot
  inside = (@codes[block.number].matching(code) <<% (block_size - 1 - last)).count_ones()
  @running[code].bouts.get(block.number) + inside
}

// Returns the frame with a code that has `number` others before it. There must be one.
pub inline fn FewLabels.frame(self, boundaries: Boundaries, code: Int, number: Int) -> Int {
  frames = @running[code].frames
  block = frames.find(number)
  chosen = @codes[block].matching(code)
  boundaries.frame(boundaries.block(block), chosen, number - frames.get(block))
}

// Returns the bout with a code that has `number` others before it. There must be one.
pub inline fn FewLabels.bout(self, boundaries: Boundaries, code: Int, number: Int) -> Place {
  bouts = @running[code].bouts
  block = bouts.find(number)
  slot = words.select(@codes[block].matching(code), number - bouts.get(block))
  boundaries.place(boundaries.block(block), slot)
}

// Returns the block of that bout, and a bit for it and each later one there that has its code.
pub inline fn FewLabels.bouts_from(self, code: Int, number: Int) -> (Size, u64) {
  bouts = @running[code].bouts
  block = bouts.find(number)
  chosen = @codes[block].matching(code)
  first = words.select(chosen, number - bouts.get(block))
  (block, chosen >> first << first)
}

// Returns the start of the first bout with a code, from a slot of a block on.
pub inline fn FewLabels.next_start(
  self,
  boundaries: Boundaries,
  code: Int,
  block: Block,
  slot: Int,
) -> Int? {
  later = if slot < block_size { @codes[block.number].matching(code) >> slot } else { 0 }
  if later == 0 { return @start_after(boundaries, code, block.number) }
  boundaries.place(block, slot + later.trailing_zeros()).start
}

simd fn FewLabels.start_after(self, boundaries: Boundaries, code: Int, block: Size) -> Int? {
  hint.no_inline()
  number = @running[code].bouts.get(block + 1)
  if number < @bout_count(code) { @bout(boundaries, code, number).start } else { none }
}

pub fn FewLabels.size_in_bytes(self) -> Int {
  @codes.size * half + @running.sum(it => it.frames.size_in_bytes() + it.bouts.size_in_bytes())
}
