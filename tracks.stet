// Questions about one label: how much of it there is, and where.

part of bouts

// One label of an index. Its name is looked up once, and the calls below then take about the same
// time however long the recording is.
pub type Track { index: read Index, pub readonly label: Str, runs: read Runs }

// Returns the track of a behavior or of `unscored`. A misspelled name fails, where an empty track
// would pass for a mouse that never did it.
pub fn Index.track(self, label: Str) -> Track fails Problem {
  from self

  code = code_of(@codes, label)
  Track { index: self, label: @labels[code], runs: @runs[code] }
}

pub data Total { label: Str, frames: Int }

// Returns the frames that each label has in a window, in the order of `labels`. They add up to the
// window's length.
pub fn Index.totals(self, start: Int, end: Int) -> List<Total> fails Problem {
  check_window(start, end, @frames)
  List.filled_by(@labels.size, code => {
    Total { label: @labels[code], frames: @runs[code].rank(end) - @runs[code].rank(start) }
  })
}

// Returns the frames that have this label in the whole recording.
pub fn Track.frames(self) -> Int { @runs.ones }

pub fn Track.bout_count(self) -> Int { @runs.count() }

// Returns the frames that have this label in a window.
pub fn Track.frames_in(self, start: Int, end: Int) -> Int fails Problem {
  check_window(start, end, @index.frames)
  @runs.rank(end) - @runs.rank(start)
}

// Rank, for frames: returns how many have this label in the window `0..end`.
pub fn Track.frames_before(self, end: Int) -> Int fails Problem {
  check_window(0, end, @index.frames)
  @runs.rank(end)
}

// Select, for frames: returns the one of this label that has `number` others before it.
pub fn Track.frame(self, number: Int) -> Int? {
  if 0 <= number < @frames() { @runs.select(number) } else { none }
}

// Rank, for bouts: returns how many of this label start in the window `0..end`.
pub fn Track.bouts_before(self, end: Int) -> Int fails Problem {
  check_window(0, end, @index.frames)
  @runs.started_before(end)
}

// Select, for bouts: returns the one of this label that has `number` others before it. So the
// hundredth is `bout(99)`.
pub fn Track.bout(self, number: Int) -> Bout? {
  run = try @runs.get(number)
  Bout { label: @label, start: run.start, end: run.end }
}

// Returns this label's bouts in a window, in order, cut down to the part that's inside it.
pub fn Track.bouts_in(self, start: Int, end: Int) -> TrackBouts fails Problem {
  check_window(start, end, @index.frames)

  // The last bout that starts before the window may reach into it.
  first = max(@runs.started_before(start) - 1, 0)
  TrackBouts { label: @label, walk: @runs.walk_from(first), start, end }
}

pub type TrackBouts { label: Str, walk: Walk, start: Int, end: Int }

pub TrackBouts is Iterator {
  fn next(edit self) -> Bout? {
    while @walk.next() is some(run) and run.start < @end {
      if part_inside(run, @start, @end) is some(inside) {
        return Bout { label: @label, start: inside.start, end: inside.end }
      }
    }

    none
  }
}

fn part_inside(run: Run, start: Int, end: Int) -> Run? {
  claim every frame: Int {
    (result is some(kept) and kept.start <= frame < kept.end)
      == (run.start <= frame < run.end and start <= frame < end)
  }

  claim if result is some(kept) { kept.start < kept.end }

  inside = Run { start: max(run.start, start), end: min(run.end, end) }
  if inside.start < inside.end { inside } else { none }
}
