// The labels of a recording's bouts, however many labels there are. Each has its own run-length bit
// vector, so space and time hardly depend on their number.

import ./boundaries { Boundaries, Codes, Slot, block_size }
import ./packed { Packed }
import ./runs { Runs }

pub type ManyLabels {
  label_count: Size,
  bout_count: Size = 0,
  codes: Packed,
  // For each code, the frames that have it. It's empty until `finish`.
  pub readonly runs: List<Runs> = [],
}

pub fn ManyLabels.new(label_count: Size) -> ManyLabels {
  ManyLabels { label_count, codes: Packed(0, label_count - 1) }
}

// Adds the codes of a block's bouts.
pub fn ManyLabels.push(edit self, codes: [Int]) {
  @codes.grow_to(@bout_count + block_size)
  for slot, code in codes { @codes.initialize(@bout_count + slot, code) }
  @bout_count += codes.size
}

// How much of one label there is.
data Tally { bouts: Size = 0, frames: Int = 0 }

// Builds each label's bit vector, which has to know its size before it's filled.
pub simd fn ManyLabels.finish(edit self, boundaries: Boundaries, frames: Int) {
  var tallies = List.filled(@label_count, Tally {})
  @each_bout(boundaries, (code, _, length) => {
    tallies[code].bouts += 1
    tallies[code].frames += length
  })

  var writers = tallies.map(tally => runs.Writer(tally.bouts, tally.frames, frames))
  @each_bout(boundaries, (code, start, length) => writers[code].push(start, length))
  for writer in take writers { @runs.push(writer.finish()) }
}

// Calls `visit` with each bout's code, start and length.
inline fn ManyLabels.each_bout(self, boundaries: Boundaries, visit: fn(Int, Int, Int)) {
  var edges = [0; block_size + 1]
  for block in 0..boundaries.block_count() {
    boundaries.read_edges(boundaries.block(block), edit edges)
    for slot in 0..min(block_size, @bout_count - block * block_size) {
      visit(@code(block, slot), edges[slot], edges[slot + 1] - edges[slot])
    }
  }
}

pub inline fn ManyLabels.code(self, block: Size, slot: Slot) -> Int {
  @codes.get(block * block_size + slot)
}

pub inline fn ManyLabels.read_codes(self, block: Size, edit codes: Codes) {
  for slot in 0..block_size { codes[slot] = @code(block, slot) }
}

pub fn ManyLabels.size_in_bytes(self) -> Int {
  @codes.size_in_bytes() + @runs.sum(it => it.size_in_bytes())
}
