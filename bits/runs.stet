// A run-length bit vector with rank and select. One sparse bit vector marks where each run of ones
// starts, and another marks the running total of their lengths.

part proofs/runs

import ./pooled
import ./sparse { Cursor, Sparse }
import ./video { bouts_before, frames_before, is_bout, is_nth_bout }

// `totals` starts with 0, so it has the ones before each run, and then all the ones.
pub type Runs {
  starts: Sparse,
  totals: Sparse,
  pub readonly ones: Int,
  // The ones are the frames of this video that have this code.
  pub readonly video: ProofOnly<List<Int>>,
  pub readonly code: ProofOnly<Int>,
}
  claim @totals.size == @starts.size + 1 and @totals.members[@starts.size] == @ones
  claim are_runs(@video, @code, @starts.members, @totals.members)
  claim @ones == frames_before(@video, @code, @video.size)
  claim @starts.size == bouts_before(@video, @code, @video.size)

pub data Run { start: Int, end: Int }

// Collects a known number of runs, in order.
pub type Writer { starts: sparse.Writer, totals: sparse.Writer, ones: Int = 0 }

// It has all of a code's bouts that come before `end`.
pub spec fn Writer.reaches(self, shown: [Int], code: Int, end: Int) -> Bool {
  @starts.is_valid()
    and @totals.is_valid()
    and are_runs(shown, code, @starts.members, @totals.members + [@ones])
    and @ones == frames_before(shown, code, end)
    and @starts.members.size == bouts_before(shown, code, end)
}

pub spec fn Writer.is_empty(self) -> Bool {
  @ones == 0 and @starts.members.is_empty() and @totals.members.is_empty()
}

pub fn Writer.new(runs: Size, ones: Int, bits: Int) -> Writer {
  claim result.is_empty() and result.starts.is_valid() and result.totals.is_valid()

  Writer { starts: sparse.Writer(runs, bits), totals: sparse.Writer(runs + 1, ones) }
}

pub inline fn Writer.push(edit self, start: Int, length: Int, shown: ProofOnly<List<Int>>) {
  proved require is_bout(shown, start, start + length) and @reaches(shown, shown[start], start)
  claim @reaches(shown, shown[start], start + length)

  proof video.ranks_in_bout(shown, shown[start], start, start + length, start + length)
  @starts.push(start)
  @totals.push(@ones)
  @ones += length
}

pub fn Writer.finish(take self, shown: ProofOnly<List<Int>>, code: ProofOnly<Int>) -> Runs {
  proved require @reaches(shown, code, shown.size)
  claim result.video == shown and result.code == code

  @totals.push(@ones)
  Writer { starts, totals, ones } = take self
  Runs { starts: starts.finish(), totals: totals.finish(), ones, video: shown, code }
}

pub fn Runs.count(self) -> Int { @starts.size }

// Returns the number of ones before a position.
pub simd fn Runs.rank(self, position: Int) -> Int {
  proved require position <= @video.size
  claim result == frames_before(@video, @code, position)

  cursor = @starts.seek(position)
  proof ranks_at(self, cursor.rank, position)
  if cursor.rank == 0 { return 0 }
  (before_run, after_run) = @totals_around(cursor.rank - 1)
  min(before_run + (position - @starts.before(cursor)), after_run)
}

// Returns the number of ones before a run, and the number up to its end.
inline fn Runs.totals_around(self, number: Int) -> (Int, Int) {
  var cursor = @totals.cursor_at(number)
  before_run = @totals.next(edit cursor)
  (before_run, @totals.next(edit cursor))
}

// Returns the position of the one that has `rank` ones before it.
pub simd fn Runs.select(self, rank: Int) -> Int {
  require 0 <= rank < @ones
  claim video.is_nth_frame(@video, @code, rank, result)

  cursor = @totals.seek(rank + 1)
  position = @starts.select(cursor.rank - 1) + (rank - @totals.before(cursor))
  proof run_ranks(self, cursor.rank - 1, position)
  position
}

// Returns the number of runs that start before a position.
pub simd fn Runs.started_before(self, position: Int) -> Int {
  proved require position <= @video.size
  claim result == bouts_before(@video, @code, position)

  cursor = @starts.seek(position)
  proof ranks_at(self, cursor.rank, position)
  cursor.rank
}

// Returns the first position, from this one on, where a run starts.
pub simd fn Runs.next_start(self, position: Int) -> Int? {
  proved require position <= @video.size
  claim video.is_next_start(@video, @code, position, result)

  var cursor = @starts.seek(position)
  proof ranks_at(self, cursor.rank, position)
  if cursor.rank == @count() { none } else { @starts.next(edit cursor) }
}

// Returns the first position, from this one on, that has a one.
pub simd fn Runs.next_one(self, position: Int) -> Int? {
  proved require position <= @video.size
  claim video.is_next_frame(@video, @code, position, result)

  var cursor = @starts.seek(position)
  if cursor.rank > 0 {
    proof run_ranks(self, cursor.rank - 1, position)
    (before_run, after_run) = @totals_around(cursor.rank - 1)
    if position - @starts.before(cursor) < after_run - before_run { return position }
  }

  if cursor.rank == @count() { none } else { @starts.next(edit cursor) }
}

// Returns the run that has `number` runs before it.
pub simd fn Runs.get(self, number: Int) -> Run? {
  claim (result is not none) == (0 <= number < @count())
  claim if result is some(run) { is_nth_bout(@video, @code, number, run.start, run.end) }

  if not 0 <= number < @count() { return none }
  var walk = @walk_from(number)
  walk.next()
}

// Goes through the runs in order.
pub type Walk { pub readonly runs: read Runs, starts: Cursor, totals: Cursor, ones_passed: Int }
  claim @runs.starts.has_cursor(@starts) and @runs.totals.has_cursor(@totals)
  claim @totals.rank == @starts.rank + 1 and @ones_passed == @runs.totals.members[@starts.rank]

// How many runs come before the next one.
pub spec fn Walk.number(self) -> Int { @starts.rank }

// Starts at the run that has `number` runs before it. That run must exist, unless `number` is 0.
pub inline fn Runs.walk_from(self, number: Int) -> Walk {
  claim identical(result.runs, self) and result.number() == number

  starts = if number == 0 { @starts.seek(0) } else { @starts.cursor_at(number) }
  var totals = @totals.cursor_at(number)
  ones_passed = @totals.next(edit totals)
  Walk { runs: self, starts, totals, ones_passed }
}

pub inline fn Walk.next(edit self) -> Run? {
  claim identical(@runs, old @runs) and (result is none) == ((old self).number() == @runs.count())
  claim if result is some(run) {
    @number() == (old self).number() + 1
      and is_nth_bout(@runs.video, @runs.code, @number() - 1, run.start, run.end)
  }

  if @starts.rank == @runs.count() { return none }
  start = @runs.starts.next(edit @starts)
  ones_before = @ones_passed
  @ones_passed = @runs.totals.next(edit @totals)
  Run { start, end: start + (@ones_passed - ones_before) }
}

pub fn Runs.size_in_bytes(self) -> Int { @starts.size_in_bytes() + @totals.size_in_bytes() }

// A pool this large loses little to the allocator's rounding, and still fits in the holes that
// building leaves in the heap. With one pool for a whole index, they went unused.
const pool_bytes = 16_384

// Gathers neighbors into pools.
pub fn share_pools(edit all: [Runs]) {
  claim every at, runs in all {
    runs.code == (old all)[at].code and runs.video == (old all)[at].video
  }

  var first = 0, bytes = 0
  for last in 0..all.size {
    bytes += all[last].size_in_bytes()
    if bytes >= pool_bytes or last == all.size - 1 {
      pooled.gather(bytes, (edit gathering) => {
        for edit runs in all[first..last + 1] {
          runs.starts.join(edit gathering)
          runs.totals.join(edit gathering)
        }
      })

      (first, bytes) = (last + 1, 0)
    }
  }
}
