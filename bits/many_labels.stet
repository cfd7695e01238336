// The labels of a recording's bouts, however many labels there are. Each has its own run-length bit
// vector, so space and time hardly depend on their number.

import ./blocks { Blocks, Codes, Edges }
import ./bodies { Slot, block_size }
import ./nibbles { nibble_bits }
import ./packed { Packed }
import ./runs { Runs }
import ./video { is_bout }

pub type ManyLabels {
  pub readonly label_count: Size,
  pub readonly bout_count: Size = 0,
  // What the blocks leave out of each code.
  high_bits: Packed,
  // For each code, the frames that have it. It's empty until `finish`.
  pub readonly runs: List<Runs> = [],
}
  claim every bout in @bout_count..Int.max_value() { @high_bits.item(bout) == 0 }

// What's kept of the code of one of the recording's bouts.
pub spec fn ManyLabels.high_bits_of(self, bout: Int) -> Int { @high_bits.item(bout) }

// It has the high bits of each bout in the blocks, and counts just the slots that have a bout.
pub spec fn ManyLabels.matches(self, blocks: Blocks, shown: [Int]) -> Bool {
  every block in 0..blocks.bodies.size { @matches_block(block, blocks.edges[block], shown) }
}

pub spec fn ManyLabels.matches_block(self, block: Int, edges: Edges, shown: [Int]) -> Bool {
  opaque

  every slot in 0..block_size {
    bout = block * block_size + slot
    (bout < @bout_count) == (edges[slot] < shown.size)
      and if 0 <= edges[slot] < shown.size {
        @high_bits_of(bout) == shown[edges[slot]] >> nibble_bits
      }
  }
}

// Each code's bit vector is of this video.
pub spec fn ManyLabels.are_runs_of(self, shown: [Int]) -> Bool {
  @runs.size == @label_count
    and every code, own in @runs { own.code == code and own.video == shown }
}

pub fn ManyLabels.new(label_count: Size) -> ManyLabels {
  claim result.label_count == label_count and result.bout_count == 0

  ManyLabels { label_count, high_bits: Packed(0, (label_count - 1) >> nibble_bits) }
}

// Adds the codes of a block's bouts.
pub fn ManyLabels.push(edit self, codes: [Int]) {
  claim @bout_count == old @bout_count + codes.size
  claim every bout in 0..old @bout_count { @high_bits_of(bout) == (old self).high_bits_of(bout) }
  claim every bout in old @bout_count..@bout_count {
    @high_bits_of(bout) == codes[bout - old @bout_count] >> nibble_bits
  }

  @high_bits.grow_to(@bout_count + block_size)
  for slot, code in codes {
    invariant every bout in 0..Int.max_value() {
      @high_bits.item(bout)
        == if @bout_count <= bout < @bout_count + slot {
          codes[bout - @bout_count] >> nibble_bits
        } else {
          (old @high_bits).item(bout)
        }
    }

    @high_bits.initialize(@bout_count + slot, code >> nibble_bits)
  }

  @bout_count += codes.size
}

// How much of one label there is.
data Tally { bouts: Size = 0, frames: Int = 0 }

// Builds each label's bit vector, which has to know its size before it's filled.
pub simd fn ManyLabels.finish(edit self, blocks: Blocks, frames: Int, shown: ProofOnly<List<Int>>) {
  proved require blocks.shows_all(shown) and @matches(blocks, shown)
  claim @matches(blocks, shown) and @are_runs_of(shown)

  @high_bits.shrink_to_fit()
  var edges = [0; block_size + 1], codes = [0; block_size]
  var tallies = List.filled(@label_count, Tally {})
  for block in 0..blocks.bodies.size {
    for slot in 0..@read_block(blocks, block, edit edges, edit codes, shown) {
      tallies[codes[slot]].bouts += 1
      tallies[codes[slot]].frames += edges[slot + 1] - edges[slot]
    }
  }

  var writers = tallies.map(tally => runs.Writer(tally.bouts, tally.frames, frames))

  for block in 0..blocks.bodies.size {
    invariant writers.size == @label_count and all_reach(writers, shown, blocks.start_of(block))

    count = @read_block(blocks, block, edit edges, edit codes, shown)
    for slot in 0..count {
      invariant writers.size == @label_count and all_reach(writers, shown, edges[slot])

      (start, end) = (edges[slot], edges[slot + 1])
      prove every code, writer in writers {
        code == shown[start] or writer.reaches(shown, code, end)
      } by {
        video.ranks_in_bout(shown, code, start, end, end)
      }

      writers[codes[slot]].push(start, end - start, shown)
    }
  }

  spec written = writers
  @runs.clear()
  @runs.reserve_exact(@label_count)
  for code, writer in take writers {
    invariant @runs.size == code
      and every done, own in @runs { own.code == done and own.video == shown }

    @runs.push(writer.finish(shown, proof_only(code)))
  }

  runs.share_pools(edit @runs)
}

spec fn all_reach(writers: [runs.Writer], shown: [Int], end: Int) -> Bool {
  every code, writer in writers { writer.reaches(shown, code, end) }
}

// Reads a block's edges and its codes in full, and returns how many bouts it has.
inline fn ManyLabels.read_block(
  self,
  blocks: Blocks,
  block: Size,
  edit edges: Edges,
  edit codes: Codes,
  shown: ProofOnly<List<Int>>,
) -> Int {
  proved require blocks.shows_all(shown) and @matches(blocks, shown) and block < blocks.bodies.size
  claim 0 <= result <= block_size
  claim edges[0] == blocks.start_of(block) and edges[result] == blocks.start_of(block + 1)
  claim every slot in 0..result {
    is_bout(shown, edges[slot], edges[slot + 1]) and codes[slot] == shown[edges[slot]]
  }

  blocks.read_edges(block, edit edges)
  blocks.bodies[block].read_codes(edit codes)
  @add_high_bits(block, edit codes)
  count = (@bout_count - block * block_size).clamp(0, block_size)
  prove blocks.shows(block, shown) and @matches_block(block, edges, shown)
  prove every slot in 0..count {
    is_bout(shown, edges[slot], edges[slot + 1]) and codes[slot] == shown[edges[slot]]
  } by {
    has_code(self, blocks, shown, block, slot)
  }

  count
}

// A bout's four bits and its high part make its code.
pub proof fn has_code(labels: ManyLabels, blocks: Blocks, shown: [Int], block: Int, slot: Int) {
  require blocks.shows_all(shown), labels.matches(blocks, shown)
  require 0 <= block < blocks.bodies.size, 0 <= slot < block_size

  spec (edges, body) = (blocks.edges[block], blocks.bodies[block])

  require edges[slot] < shown.size

  claim is_bout(shown, edges[slot], edges[slot + 1])
  claim body.nibble(slot) | (labels.high_bits_of(block * block_size + slot) << nibble_bits)
    == shown[edges[slot]]

  prove blocks.shows(block, shown) and labels.matches_block(block, edges, shown)
}

// Returns what has to be added to a bout's four bits, to make its code.
pub inline fn ManyLabels.high_part(self, block: Size, slot: Slot) -> Int {
  claim result == @high_bits_of(block * block_size + slot) << nibble_bits

  @high_bits.get(block * block_size + slot) << nibble_bits
}

pub inline fn ManyLabels.add_high_bits(self, block: Size, edit codes: Codes) {
  claim every slot in 0..block_size {
    codes[slot] == (old codes)[slot] | (@high_bits_of(block * block_size + slot) << nibble_bits)
  }

  for slot in 0..block_size { codes[slot] |= @high_part(block, slot) }
}

pub fn ManyLabels.size_in_bytes(self) -> Int {
  @high_bits.size_in_bytes() + @runs.sum(it => it.size_in_bytes())
}
