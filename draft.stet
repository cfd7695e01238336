// Collects a recording's bouts into blocks.

import ./bits/blocks { Blocks, Edges }
import ./bits/bodies { block_size }
import ./bits/many_labels { ManyLabels }
import ./bits/nibbles { nibble_mask, no_bout }
import ./bits/running
import ./bits/video { is_bout, repeated }

// Bouts wait in an open block, until it's full and another starts. The latest bout has no end yet,
// so it can grow.
pub type Draft {
  pub readonly label_count: Size,
  blocks: Blocks,
  many: ManyLabels?,
  last_code: Int = -1,
  open_bouts: Int where 0 <= it <= block_size = 0,
  open_edges: Edges = [0; block_size + 1],
  open_codes: [Int; block_size + 1] = [0; block_size + 1],
  // The code of each frame so far.
  pub readonly video: ProofOnly<List<Int>> = proof_only([]),
}
  claim (@many is none) == (@label_count <= running.most_labels)
  claim if @many is some(many) { many.label_count == @label_count }

// The closed blocks and the open one have the video's bouts. This isn't a claim on the type, since
// a bout is written down before there's room for it.
pub spec fn Draft.is_valid(self) -> Bool { @has_open(@open_bouts) }

spec fn Draft.has_open(self, count: Int) -> Bool {
  0 <= count <= block_size + 1
    and @open_edges[0] == @blocks.start_of(@blocks.bodies.size)
    and @has_closed()
    and @are_full()
    and video.all_bouts_before(@video, @video.size) == @blocks.bodies.size * block_size + count
    and if count == 0 {
      @video.is_empty() and @last_code == -1 and @blocks.bodies.is_empty()
    } else {
      @last_code == @open_codes[count - 1] and every k in 0..count {
        end = if k + 1 < count { @open_edges[k + 1] } else { @video.size }
        is_bout(@video, @open_edges[k], end) and @open_codes[k] == @video[@open_edges[k]]
      }
    }
}

spec fn Draft.has_closed(self) -> Bool {
  (every block in 0..@blocks.bodies.size { @blocks.shows(block, @video) })
    and if @many is some(many) { many.matches(@blocks, @video) }
}

spec fn Draft.are_full(self) -> Bool {
  if @many is some(many) { many.bout_count == @blocks.bodies.size * block_size }
}

pub fn Draft.new(label_count: Size) -> Draft {
  claim result.is_valid() and result.video.is_empty()

  many = if label_count > running.most_labels { ManyLabels(label_count) } else { none }
  Draft { label_count, blocks: Blocks(), many }
}

// Starts a bout, unless the latest one has the same code. That's hard to predict, so it's written
// down either way, and only counted if it's new.
pub inline fn Draft.add(edit self, code: Int, start: Int, frames: ProofOnly<Int>) {
  proved require @is_valid() and code >= 0 and start == @video.size and frames > 0
  claim @is_valid() and @video == old @video + repeated(code, frames)

  spec (before, more) = (@video, repeated(code, frames))
  @open_edges[@open_bouts] = start
  @open_codes[@open_bouts] = code
  bouts = @open_bouts + Int(code != @last_code)
  @last_code = code
  @video = proof_only(before + more)
  prove every block in 0..@blocks.bodies.size { @blocks.shows(block, @video) } by {
    blocks.still_shows(@blocks, block, before, more)
  }

  prove if @many is some(many) {
    every block in 0..@blocks.bodies.size {
      @blocks.edges[block][block_size] < before.size
        and many.matches_block(block, @blocks.edges[block], @video)
    }
  }

  prove every k in 0..bouts - 1 { is_bout(@video, @open_edges[k], @open_edges[k + 1]) }

  prove is_bout(@video, @open_edges[bouts - 1], @video.size)
  proof video.adds_bout(before, code, frames, @video.size)
  if bouts <= block_size { @open_bouts = bouts } else { @start_block() }
}

// Closes a full block, and moves the bout that follows it to the start of the next.
simd fn Draft.start_block(edit self) {
  proved require @has_open(block_size + 1) and @open_bouts == block_size
  claim @is_valid() and @video == old @video

  @close_block()
  (@open_edges[0], @open_codes[0]) = (@open_edges[block_size], @open_codes[block_size])
  @open_bouts = 1
}

inline fn Draft.close_block(edit self) {
  proved require every k in 0..block_size {
    blocks.is_slot(@video, @open_edges[k], @open_edges[k + 1], @open_codes[k] & nibble_mask)
  }

  proved require every k in 0..block_size {
    (k < @open_bouts) == (@open_edges[k] < @video.size)
      and if 0 <= @open_edges[k] < @video.size { @open_codes[k] == @video[@open_edges[k]] }
  }

  proved require @has_closed() and @are_full()
  claim @has_closed() and (@open_bouts < block_size or @are_full())
  claim @blocks.start_of(@blocks.bodies.size) == @open_edges[block_size]
  claim @blocks.bodies.size == old @blocks.bodies.size + 1

  @blocks.push(@open_edges, @open_codes[..block_size])
  if edit @many is some(many) { many.push(@open_codes[..@open_bouts]) }
  prove if @many is some(many) and old @many is some(earlier) {
    every block in 0..@blocks.bodies.size - 1 {
      earlier.matches_block(block, @blocks.edges[block], @video)
        and many.matches_block(block, @blocks.edges[block], @video)
    }
  }

  prove if @many is some(many) {
    many.matches_block(@blocks.bodies.size - 1, @open_edges, @video)
  }
}

pub fn Draft.bout_count(self) -> Size { @blocks.bodies.size * block_size + @open_bouts }

pub inline fn Draft.finish(take self, frames: Int) -> (Blocks, ManyLabels?) {
  proved require @is_valid() and frames == @video.size
  claim result.0.shows_all(@video) and (result.1 is none) == (@label_count <= running.most_labels)
  claim if result.1 is some(many) {
    many.label_count == @label_count and many.matches(result.0, @video) and many.are_runs_of(@video)
  }

  @open_edges[@open_bouts..].fill(frames)
  @open_codes[@open_bouts..].fill(no_bout)
  if @open_bouts > 0 { @close_block() }
  @blocks.finish()
  if edit @many is some(many) { many.finish(@blocks, frames, @video) }
  Draft { blocks, many, .. } = take self
  (blocks, many)
}
