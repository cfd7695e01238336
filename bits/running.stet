// One label's running length, and its running count of bouts, at the start of every block. A query
// looks up one of those, and works out the rest from the block's own codes and boundaries. That
// takes codes of four bits, so it only suits a recording with few labels.

import ./blocks { Blocks, Place }
import ./bodies { Nibble, block_size }
import ./counts { Counts }
import ./rising { Rising }
import ./words

// The last code is kept for the empty slots of the last block.
pub const most_labels = 15
pub const no_bout = most_labels

pub type Running { code: Nibble, frames: Rising, bouts: Counts }

// Returns one for each label.
pub simd fn for_labels(blocks: Blocks, count: Size) -> List<Running> {
  require count <= most_labels

  size = blocks.bodies.size
  var labels =
    List.filled_by(count, code => { Running { code, frames: Rising(size), bouts: Counts(size) } })

  var frames = [0; 16]
  for block, body in blocks.bodies {
    blocks.tally(block, blocks.end(block), count, (code, length) => {
      frames[code] += length
      labels[code].frames.push(frames[code])
      labels[code].bouts.add(body.matching(code).count_ones())
    })
  }

  for edit label in labels {
    label.frames.finish()
    label.bouts.finish()
  }

  labels
}

pub fn Running.frame_count(self) -> Int { @frames.last() }

pub inline fn Running.bout_count(self) -> Int { @bouts.last }

// Returns how many of its frames come before `end`.
pub simd fn Running.frames_before(self, blocks: Blocks, end: Int) -> Int {
  if end <= 0 { return 0 }
  block = blocks.block_at(end - 1)
  @frames.get(block) + blocks.frames_before(block, @code, end)
}

// Returns how many of its frames are in a window.
pub simd fn Running.frames_in(self, blocks: Blocks, start: Int, end: Int) -> Int {
  require 0 <= start < end

  // Both blocks start to load before either is needed.
  (first, last) = (blocks.block_at(start), blocks.block_at(end - 1))
  before = @frames.get(first) + blocks.frames_before(first, @code, start)
  @frames.get(last) - before + blocks.frames_before(last, @code, end)
}

// Calls `add` twice for each label, with its code and numbers that add up to its `frames_in`.
pub inline fn add_totals(
  labels: [Running],
  blocks: Blocks,
  start: Int,
  end: Int,
  add: fn(Int, Int),
) {
  require 0 <= start < end

  (first, last) = (blocks.block_at(start), blocks.block_at(end - 1))
  for code, label in labels { add(code, label.frames.get(last) - label.frames.get(first)) }
  blocks.tally(first, start, labels.size, (code, frames) => add(code, -frames))
  blocks.tally(last, end, labels.size, add)
}

// Returns how many of its bouts start before `end`.
pub simd fn Running.bouts_before(self, blocks: Blocks, end: Int) -> Int {
  if end <= 0 { return 0 }
  block = blocks.block_at(end - 1)
  later_slots = block_size - 1 - blocks.place_at(block, end - 1).slot
  @bouts.get(block) + (blocks.bodies[block].matching(@code) <<% later_slots).count_ones()
}

// Returns its frame that has `number` others before it. There must be one.
pub simd fn Running.frame(self, blocks: Blocks, number: Int) -> Int {
  block = @frames.find(number)
  blocks.bodies.prefetch(block)
  blocks.frame(block, @code, number - @frames.get(block))
}

// Returns its bout that has `number` others before it. There must be one.
pub simd fn Running.bout(self, blocks: Blocks, number: Int) -> Place {
  (block, skipped) = @bouts.find(number)
  blocks.bodies.prefetch(block)
  chosen = blocks.bodies[block].matching(@code)
  blocks.place(block, words.select(chosen, skipped))
}

// Returns the block of that bout, and a bit for it and each of its later ones there.
pub inline fn Running.bouts_from(self, blocks: Blocks, number: Int) -> (Size, u64) {
  (block, skipped) = @bouts.find(number)
  chosen = blocks.bodies[block].matching(@code)
  first = words.select(chosen, skipped)
  (block, chosen >> first << first)
}

// Returns the first frame, from `frame` on, where one of its bouts starts, and the first that's in
// one of `other`'s. It leaves out the later of the two, if it doesn't come across it.
pub simd fn Running.race(self, other: Running, blocks: Blocks, frame: Int) -> (Int?, Int?) {
  block = blocks.block_at(frame)
  place = blocks.place_at(block, frame)
  body = blocks.bodies[block]
  under_way = u64(Int(place.start < frame))
  own = (body.matching(@code) >> place.slot) & ~under_way
  others = body.matching(other.code) >> place.slot
  if (own | others) == 0 {
    return (@start_after(blocks, block), other.start_after(blocks, block))
  }

  ahead = (own | others).trailing_zeros()
  first = max(blocks.place(block, place.slot + ahead).start, frame)
  if ((own >> ahead) & 1) == 1 { (first, none) } else { (none, first) }
}

// Returns the start of its first bout after a block.
fn Running.start_after(self, blocks: Blocks, block: Size) -> Int? {
  number = @bouts.get(block + 1)
  if number < @bout_count() { @bout(blocks, number).start } else { none }
}

pub fn Running.size_in_bytes(self) -> Int { @frames.size_in_bytes() + @bouts.size_in_bytes() }
