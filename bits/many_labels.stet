// The labels of a recording's bouts, however many labels there are. Each has its own run-length bit
// vector, so space and time hardly depend on their number.

import ./blocks { Blocks, Codes }
import ./bodies { Slot, block_size }
import ./packed { Packed }
import ./runs { Runs }

pub type ManyLabels {
  label_count: Size,
  bout_count: Size = 0,
  // What the blocks leave out of each code.
  high_bits: Packed,
  // For each code, the frames that have it. It's empty until `finish`.
  pub readonly runs: List<Runs> = [],
}

pub fn ManyLabels.new(label_count: Size) -> ManyLabels {
  ManyLabels { label_count, high_bits: Packed(0, (label_count - 1) >> 4) }
}

// Adds the codes of a block's bouts.
pub fn ManyLabels.push(edit self, codes: [Int]) {
  @high_bits.grow_to(@bout_count + block_size)
  for slot, code in codes { @high_bits.initialize(@bout_count + slot, code >> 4) }
  @bout_count += codes.size
}

// How much of one label there is.
data Tally { bouts: Size = 0, frames: Int = 0 }

// Builds each label's bit vector, which has to know its size before it's filled.
pub simd fn ManyLabels.finish(edit self, blocks: Blocks, frames: Int) {
  var tallies = List.filled(@label_count, Tally {})
  @each_bout(blocks, (code, _, length) => {
    tallies[code].bouts += 1
    tallies[code].frames += length
  })

  var writers = tallies.map(tally => runs.Writer(tally.bouts, tally.frames, frames))
  @each_bout(blocks, (code, start, length) => writers[code].push(start, length))
  for writer in take writers { @runs.push(writer.finish()) }
}

// Calls `visit` with each bout's code, start and length.
inline fn ManyLabels.each_bout(self, blocks: Blocks, visit: fn(Int, Int, Int)) {
  var edges = [0; block_size + 1], codes = [0; block_size]
  for block, body in blocks.bodies {
    blocks.read_edges(block, edit edges)
    body.read_codes(edit codes)
    @add_high_bits(block, edit codes)
    for slot in 0..min(block_size, @bout_count - block * block_size) {
      visit(codes[slot], edges[slot], edges[slot + 1] - edges[slot])
    }
  }
}

// Returns what has to be added to a bout's four bits, to make its code.
pub inline fn ManyLabels.high_part(self, block: Size, slot: Slot) -> Int {
  @high_bits.get(block * block_size + slot) << 4
}

pub inline fn ManyLabels.add_high_bits(self, block: Size, edit codes: Codes) {
  for slot in 0..block_size { codes[slot] |= @high_part(block, slot) }
}

pub fn ManyLabels.size_in_bytes(self) -> Int {
  @high_bits.size_in_bytes() + @runs.sum(it => it.size_in_bytes())
}
