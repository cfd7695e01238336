// A run-length bit vector with rank and select. One sparse bit vector marks where each run of ones
// starts, and another marks the running total of their lengths.

import ./sparse { Cursor, Sparse }

// `totals` starts with 0, so it has the ones before each run, and then all the ones.
pub type Runs { starts: Sparse, totals: Sparse, pub readonly ones: Int }

pub data Run { start: Int, end: Int }

// Collects a known number of runs, in order.
pub type Writer { starts: sparse.Writer, totals: sparse.Writer, ones: Int = 0 }

pub fn Writer.new(runs: Size, ones: Int, bits: Int) -> Writer {
  Writer { starts: sparse.Writer(runs, bits), totals: sparse.Writer(runs + 1, ones) }
}

pub inline fn Writer.push(edit self, start: Int, length: Int) {
  @starts.push(start)
  @totals.push(@ones)
  @ones += length
}

pub fn Writer.finish(take self) -> Runs {
  @totals.push(@ones)
  Writer { starts, totals, ones } = take self
  Runs { starts: starts.finish(), totals: totals.finish(), ones }
}

pub fn Runs.count(self) -> Int { @starts.size }

// Returns the number of ones before a position.
pub simd fn Runs.rank(self, position: Int) -> Int {
  cursor = @starts.seek(position)
  if cursor.rank == 0 { return 0 }
  (before_run, after_run) = @totals_around(cursor.rank - 1)
  min(before_run + (position - @starts.before(cursor)), after_run)
}

// Returns the number of ones before a run, and the number up to its end.
inline fn Runs.totals_around(self, number: Int) -> (Int, Int) {
  var cursor = @totals.cursor_at(number)
  before_run = @totals.next(edit cursor)
  (before_run, @totals.next(edit cursor))
}

// Returns the position of the one that has `rank` ones before it.
pub simd fn Runs.select(self, rank: Int) -> Int {
  require 0 <= rank < @ones

  cursor = @totals.seek(rank + 1)
  @starts.select(cursor.rank - 1) + (rank - @totals.before(cursor))
}

// Returns the number of runs that start before a position.
pub simd fn Runs.started_before(self, position: Int) -> Int { @starts.seek(position).rank }

// Returns the first position, from this one on, where a run starts.
pub simd fn Runs.next_start(self, position: Int) -> Int? {
  var cursor = @starts.seek(position)
  if cursor.rank == @count() { none } else { @starts.next(edit cursor) }
}

// Returns the first position, from this one on, that has a one.
pub simd fn Runs.next_one(self, position: Int) -> Int? {
  var cursor = @starts.seek(position)
  if cursor.rank > 0 {
    (before_run, after_run) = @totals_around(cursor.rank - 1)
    if position - @starts.before(cursor) < after_run - before_run { return position }
  }

  if cursor.rank == @count() { none } else { @starts.next(edit cursor) }
}

// Returns the run that has `number` runs before it.
pub simd fn Runs.get(self, number: Int) -> Run? {
  if not 0 <= number < @count() { return none }
  var walk = @walk_from(number)
  walk.next()
}

// Goes through the runs in order.
pub type Walk { runs: read Runs, starts: Cursor, totals: Cursor, ones_passed: Int }
  claim @runs.starts.has_cursor(@starts) and @runs.totals.has_cursor(@totals)

// Starts at the run that has `number` runs before it. That run must exist, unless `number` is 0.
pub inline fn Runs.walk_from(self, number: Int) -> Walk {
  starts = if number == 0 { @starts.seek(0) } else { @starts.cursor_at(number) }
  var totals = @totals.cursor_at(number)
  ones_passed = @totals.next(edit totals)
  Walk { runs: self, starts, totals, ones_passed }
}

pub inline fn Walk.next(edit self) -> Run? {
  if @starts.rank == @runs.count() { return none }
  start = @runs.starts.next(edit @starts)
  ones_before = @ones_passed
  @ones_passed = @runs.totals.next(edit @totals)
  Run { start, end: start + (@ones_passed - ones_before) }
}

pub fn Runs.size_in_bytes(self) -> Int { @starts.size_in_bytes() + @totals.size_in_bytes() }
