// One label's running length, and its running count of bouts, at the start of every block. A query
// looks up one of those, and works out the rest from the block's own codes and boundaries. That
// takes codes of four bits, so it only suits a recording with few labels.

part proofs/running

import ./blocks { Blocks, Place, is_slot }
import ./bodies { block_size }
import ./counts { Counts }
import ./nibbles { Nibble, nibble_count, nibble_mask, no_bout }
import ./rising { Rising }
import ./video { bouts_before, frames_before, is_bout, is_nth_bout, is_nth_frame, starts_bout }
import ./words

// Every label's code has to be below that of an empty slot.
pub const most_labels = no_bout

pub type Running {
  pub readonly code: Nibble,
  frames: Rising,
  bouts: Counts,
  pub readonly video: ProofOnly<List<Int>>,
}

// It has the ranks of its video at the start of every block, and the blocks have that video's
// bouts.
pub spec fn Running.follows(self, blocks: Blocks) -> Bool {
  has_codes(blocks, @video) and @reaches(blocks, blocks.bodies.size)
}

spec fn Running.reaches(self, blocks: Blocks, last: Int) -> Bool {
  opaque

  @code < most_labels
    and 0 <= last
    and @frames.numbers.size == last + 1
    and @bouts.numbers.size == last + 1
    and every block in 0..last + 1 {
      @frames.numbers[block] == frames_before(@video, @code, blocks.start_of(block))
        and @bouts.numbers[block] == bouts_before(@video, @code, blocks.start_of(block))
    }
}

// There's one for each code of this video.
pub spec fn are_for(labels: [Running], blocks: Blocks, frames: [Int]) -> Bool {
  labels.size <= most_labels and has_codes(blocks, frames) and every code, label in labels {
    label.code == code and label.video == frames and label.follows(blocks)
  }
}

// Returns one for each label.
pub simd fn for_labels(blocks: Blocks, count: Size, shown: ProofOnly<List<Int>>) -> List<Running> {
  require count <= most_labels
  proved require has_codes(blocks, shown)
  claim result.size == count and are_for(result, blocks, shown)

  size = blocks.bodies.size
  var labels = List.filled_by(count, code => {
    Running { code, frames: Rising(size), bouts: Counts(size), video: shown }
  })

  var frames = [0; nibble_count]
  for block, body in blocks.bodies {
    invariant labels.size == count and every each, label in labels {
      label.code == each
        and label.video == shown
        and label.reaches(blocks, block)
        and frames[each] == frames_before(shown, each, blocks.start_of(block))
    }

    lengths = blocks.tally(block, blocks.end(block), count)
    for code in 0..count {
      invariant labels.size == count and every each, label in labels {
        reached = if each < code { block + 1 } else { block }
        label.code == each
          and label.video == shown
          and label.reaches(blocks, reached)
          and frames[each] == frames_before(shown, each, blocks.start_of(reached))
      }

      proof sum_is_rank(blocks, shown, code, block, blocks.start_of(block + 1), block_size)
      frames[code] += lengths[code]
      labels[code].add_block(
        frames[code],
        body.matching(code),
        proof_only(blocks),
        proof_only(block),
      )
    }
  }

  for edit label in labels {
    invariant labels.size == count and are_for(labels, blocks, shown)

    label.frames.finish()
    label.bouts.finish()
  }

  labels
}

// Takes its running length at the end of the next block, and a bit for each of its bouts there.
inline fn Running.add_block(
  edit self,
  frames: Int,
  chosen: u64,
  blocks: ProofOnly<Blocks>,
  block: ProofOnly<Size>,
) {
  proved require has_codes(blocks, @video)
    and @reaches(blocks, block)
    and block < blocks.bodies.size
  proved require frames == frames_before(@video, @code, blocks.start_of(block + 1))
  proved require every k in 0..block_size {
    has_bit(chosen, k) == (blocks.bodies[block].nibble(k) == @code)
  }

  claim @reaches(blocks, block + 1)

  proof {
    ones_are_rank(blocks, @video, @code, block, chosen, block_size)
    words.counts_all(chosen)
  }

  @frames.push(frames)
  @bouts.add(chosen.count_ones())
}

pub fn Running.frame_count(self) -> Int { @frames.last() }

pub inline fn Running.bout_count(self) -> Int { @bouts.last }

pub proof fn counts_are_ranks(label: Running, blocks: Blocks) {
  require label.follows(blocks)
  claim label.frame_count() == frames_before(label.video, label.code, label.video.size)
  claim label.bout_count() == bouts_before(label.video, label.code, label.video.size)
}

// Returns how many of its frames come before `end`.
pub simd fn Running.frames_before(self, blocks: Blocks, end: Int) -> Int {
  proved require @follows(blocks) and end <= @video.size
  claim result == frames_before(@video, @code, end)

  if end <= 0 { return 0 }
  block = blocks.block_at(end - 1)
  proof sum_is_rank(blocks, @video, @code, block, end, block_size)
  @frames.get(block) + blocks.frames_before(block, @code, end)
}

// Returns how many of its frames are in a window.
pub simd fn Running.frames_in(self, blocks: Blocks, start: Int, end: Int) -> Int {
  require 0 <= start < end
  proved require @follows(blocks) and end <= @video.size
  claim result == frames_before(@video, @code, end) - frames_before(@video, @code, start)

  // Both blocks start to load before either is needed.
  (first, last) = (blocks.block_at(start), blocks.block_at(end - 1))
  proof sum_is_rank(blocks, @video, @code, first, start, block_size)
  proof sum_is_rank(blocks, @video, @code, last, end, block_size)
  before = @frames.get(first) + blocks.frames_before(first, @code, start)
  @frames.get(last) - before + blocks.frames_before(last, @code, end)
}

// Returns the `frames_in` of each label, by its code.
pub inline fn totals(
  labels: [Running],
  blocks: Blocks,
  start: Int,
  end: Int,
) -> [Int; nibble_count] {
  require 0 <= start < end
  proved require labels.size > 0
  spec shown = labels[0].video
  proved require are_for(labels, blocks, shown) and end <= shown.size
  claim every code in 0..labels.size {
    result[code] == frames_before(shown, code, end) - frames_before(shown, code, start)
  }

  (first, last) = (blocks.block_at(start), blocks.block_at(end - 1))
  var sums = [0; nibble_count]
  for code, label in labels {
    invariant every done in 0..code {
      sums[done]
        == frames_before(shown, done, blocks.start_of(last))
          - frames_before(shown, done, blocks.start_of(first))
    }

    sums[code] = label.frames.get(last) - label.frames.get(first)
  }

  (before, within) = (blocks.tally(first, start, labels.size), blocks.tally(last, end, labels.size))
  for code in 0..labels.size { sums[code] = sums[code] - before[code] + within[code] }
  prove every code in 0..labels.size {
    sums[code] == frames_before(shown, code, end) - frames_before(shown, code, start)
  } by {
    sum_is_rank(blocks, shown, code, first, start, block_size)
    sum_is_rank(blocks, shown, code, last, end, block_size)
  }

  sums
}

// Returns how many of its bouts start before `end`.
pub simd fn Running.bouts_before(self, blocks: Blocks, end: Int) -> Int {
  proved require @follows(blocks) and end <= @video.size
  claim result == bouts_before(@video, @code, end)

  if end <= 0 { return 0 }
  block = blocks.block_at(end - 1)
  slot = blocks.place_at(block, end - 1).slot
  chosen = blocks.bodies[block].matching(@code)
  proof {
    ones_are_rank(blocks, @video, @code, block, chosen, slot)
    slot_ranks(blocks, @video, @code, block, slot, end)
    words.counts_through(chosen, slot)
  }

  @bouts.get(block) + (chosen <<% (block_size - 1 - slot)).count_ones()
}

// Returns its frame that has `number` others before it. There must be one.
pub simd fn Running.frame(self, blocks: Blocks, number: Int) -> Int {
  proved require @follows(blocks)
  claim is_nth_frame(@video, @code, number, result)

  block = @frames.find(number)
  blocks.bodies.prefetch(block)
  ahead = number - @frames.get(block)
  frame = blocks.frame(block, @code, ahead)
  proof frame_is_nth(blocks, @video, @code, block, ahead, frame)
  frame
}

// Returns its bout that has `number` others before it. There must be one.
pub simd fn Running.bout(self, blocks: Blocks, number: Int) -> Place {
  proved require @follows(blocks)
  claim is_nth_bout(@video, @code, number, result.start, result.end)

  (block, skipped) = @bouts.find(number)
  blocks.bodies.prefetch(block)
  chosen = blocks.bodies[block].matching(@code)
  slot = words.select(chosen, skipped)
  proof ones_are_rank(blocks, @video, @code, block, chosen, slot)
  proof slot_ranks(blocks, @video, @code, block, slot, blocks.edges[block][slot])
  blocks.place(block, slot)
}

// Returns the block of that bout, and a bit for it and each of its later ones there.
pub inline fn Running.bouts_from(self, blocks: Blocks, number: Int) -> (Size, u64) {
  proved require @follows(blocks)
  claim result.0 < blocks.edges.size
  claim video.are_bouts_from(@video, @code, number, blocks.edges[result.0], result.1)

  (block, skipped) = @bouts.find(number)
  chosen = blocks.bodies[block].matching(@code)
  first = words.select(chosen, skipped)
  later = chosen >> first << first
  proof words.counts_from(later, chosen, first)
  spec edges = blocks.edges[block]
  prove every slot in 0..block_size {
    if has_bit(later, slot) {
      is_nth_bout(
        @video,
        @code,
        number + words.ones_below(later, slot),
        edges[slot],
        edges[slot + 1],
      )
    }
  } by {
    ones_are_rank(blocks, @video, @code, block, chosen, slot)
    slot_ranks(blocks, @video, @code, block, slot, edges[slot])
  }

  (block, later)
}

// Returns the first frame, from `frame` on, where one of its bouts starts, and the first that's in
// one of `other`'s. It leaves out the later of the two, if it doesn't come across it.
pub simd fn Running.race(self, other: Running, blocks: Blocks, frame: Int) -> (Int?, Int?) {
  proved require @follows(blocks) and other.follows(blocks) and other.video == @video
  proved require frame < @video.size
  claim video.is_race(@video, (@code, other.code), frame, result.0, result.1)

  block = blocks.block_at(frame)
  place = blocks.place_at(block, frame)
  body = blocks.bodies[block]
  under_way = u64(Int(place.start < frame))
  own = (body.matching(@code) >> place.slot) & ~under_way
  others = body.matching(other.code) >> place.slot

  if (own | others) == 0 {
    (onset, other_onset) = (@start_after(blocks, block), other.start_after(blocks, block))
    proof {
      end = blocks.start_of(block + 1)
      passes_slots(blocks, @video, (@code, other.code), block, place.slot, frame, block_size)
      video.level_means_none(@video, other.code, frame, end)
      video.no_bouts(@video, other.code, end, other_onset else @video.size)
      video.finds_race(@video, (@code, other.code), frame, end, onset, other_onset)
    }

    return (onset, other_onset)
  }

  ahead = (own | others).trailing_zeros()
  first = max(blocks.place(block, place.slot + ahead).start, frame)
  proof {
    slot = place.slot + ahead
    prove every k in 0..ahead { not has_bit(own, k) and not has_bit(others, k) }
    if ahead > 0 {
      passes_slots(blocks, @video, (@code, other.code), block, place.slot, frame, slot)
    }

    slot_ranks(blocks, @video, @code, block, slot, first)
    slot_ranks(blocks, @video, other.code, block, slot, first)
  }

  if ((own >> ahead) & 1) == 1 { (first, none) } else { (none, first) }
}

// Returns the first of its frames from `frame` on.
pub inline fn Running.next_frame(self, blocks: Blocks, frame: Int) -> Int? {
  proved require @follows(blocks) and frame < @video.size
  claim video.is_next_frame(@video, @code, frame, result)

  (onset, inside) = @race(self, blocks, frame)
  start = onset else return inside
  min(start, inside else start)
}

// Returns the start of its first bout after a block.
fn Running.start_after(self, blocks: Blocks, block: Size) -> Int? {
  proved require @follows(blocks) and block < blocks.bodies.size
  claim video.is_next_start(@video, @code, blocks.start_of(block + 1), result)

  number = @bouts.get(block + 1)
  if number >= @bout_count() { return none }
  start = @bout(blocks, number).start
  proof if start < blocks.start_of(block + 1) {
    video.ranks_rise(@video, @code, start + 1, blocks.start_of(block + 1))
  }

  start
}

pub fn Running.size_in_bytes(self) -> Int { @frames.size_in_bytes() + @bouts.size_in_bytes() }
