// Lemmas that turn what a block knows of its bouts into facts about the video's frames.

part of running

// The blocks have the video's bouts, and each code in full.
pub spec fn has_codes(blocks: Blocks, frames: [Int]) -> Bool {
  blocks.shows_all(frames) and every code in frames { 0 <= code < most_labels }
}

// What one slot adds to both ranks, as far as a frame that's in it or ends it.
proof fn slot_ranks(blocks: Blocks, frames: [Int], code: Int, block: Int, slot: Int, at: Int) {
  require has_codes(blocks, frames), 0 <= code < most_labels
  require 0 <= block < blocks.bodies.size, 0 <= slot < block_size

  spec (start, end) = (blocks.edges[block][slot], blocks.edges[block][slot + 1])
  spec has_code = blocks.bodies[block].nibble(slot) == code

  require start <= at <= end

  claim frames_before(frames, code, at)
    == frames_before(frames, code, start) + if has_code { at - start } else { 0 }
  claim bouts_before(frames, code, at)
    == bouts_before(frames, code, start) + Int(has_code and at > start)
  claim if has_code {
    is_bout(frames, start, end) and starts_bout(frames, code, start)
  }

  claim if at < end {
    0 <= at < frames.size
      and (frames[at] == code) == has_code
      and starts_bout(frames, code, at) == (has_code and at == start)
  }

  prove blocks.shows(block, frames)
  if start != frames.size { prove frames[start] & nibble_mask == frames[start] }
}

// A sum over a block's first slots is a count of frames.
proof fn sum_is_rank(blocks: Blocks, frames: [Int], code: Int, block: Int, end: Int, slots: Int) {
  require has_codes(blocks, frames), 0 <= code < most_labels
  require 0 <= block < blocks.bodies.size, 0 <= slots <= block_size, blocks.start_of(block) <= end

  spec edges = blocks.edges[block]
  claim frames_before(frames, code, min(edges[slots], end))
    == frames_before(frames, code, edges[0]) + blocks.bodies[block].sum_of(edges, code, end, slots)

  if slots > 0 {
    sum_is_rank(blocks, frames, code, block, end, slots - 1)
    if edges[slots - 1] <= end {
      slot_ranks(blocks, frames, code, block, slots - 1, min(edges[slots], end))
    }
  }
}

// A count of a block's first matching slots is a count of bouts.
proof fn ones_are_rank(
  blocks: Blocks,
  frames: [Int],
  code: Int,
  block: Int,
  chosen: u64,
  slots: Int,
) {
  require has_codes(blocks, frames), 0 <= code < most_labels
  require 0 <= block < blocks.bodies.size, 0 <= slots <= block_size
  require every k in 0..block_size {
    has_bit(chosen, k) == (blocks.bodies[block].nibble(k) == code)
  }

  spec edges = blocks.edges[block]
  claim bouts_before(frames, code, edges[slots])
    == bouts_before(frames, code, edges[0]) + words.ones_below(chosen, slots)

  if slots > 0 {
    ones_are_rank(blocks, frames, code, block, chosen, slots - 1)
    slot_ranks(blocks, frames, code, block, slots - 1, edges[slots])
  }
}

proof fn frame_is_nth(
  blocks: Blocks,
  frames: [Int],
  code: Int,
  block: Int,
  number: Int,
  frame: Int,
) {
  require has_codes(blocks, frames), 0 <= code < most_labels, 0 <= block < blocks.bodies.size

  spec (edges, body) = (blocks.edges[block], blocks.bodies[block])

  require body.is_frame(edges, code, number, frame)

  claim is_nth_frame(frames, code, frames_before(frames, code, edges[0]) + number, frame)

  prove every slot in 0..block_size {
    if body.nibble(slot) == code and edges[slot] <= frame < edges[slot + 1] {
      before = body.sum_of(edges, code, edges[block_size], slot) + frame - edges[slot]
      is_nth_frame(frames, code, frames_before(frames, code, edges[0]) + before, frame)
    }
  } by {
    sum_is_rank(blocks, frames, code, block, edges[block_size], slot)
    slot_ranks(blocks, frames, code, block, slot, frame)
  }
}

// Nothing that a race looks for comes between a frame and a later slot of its block.
proof fn passes_slots(
  blocks: Blocks,
  frames: [Int],
  codes: (Int, Int),
  block: Int,
  from: Int,
  cue: Int,
  to: Int,
) {
  require has_codes(blocks, frames), 0 <= codes.0 < most_labels, 0 <= codes.1 < most_labels
  require 0 <= block < blocks.bodies.size, 0 <= from < to <= block_size

  spec (edges, body) = (blocks.edges[block], blocks.bodies[block])

  require edges[from] <= cue < edges[from + 1]
  require every slot in from..to {
    body.nibble(slot) != codes.1 and (body.nibble(slot) != codes.0 or edges[slot] < cue)
  }

  claim bouts_before(frames, codes.0, edges[to]) == bouts_before(frames, codes.0, cue)
  claim frames_before(frames, codes.1, edges[to]) == frames_before(frames, codes.1, cue)

  slot_ranks(blocks, frames, codes.0, block, to - 1, edges[to])
  slot_ranks(blocks, frames, codes.1, block, to - 1, edges[to])
  if to == from + 1 {
    slot_ranks(blocks, frames, codes.0, block, from, cue)
  } else {
    passes_slots(blocks, frames, codes, block, from, cue, to - 1)
  }
}
