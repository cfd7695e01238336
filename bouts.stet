// An index of what an animal was doing in each frame of a long video, stored as one entry for each
// unbroken stretch, or bout.
//
// Frames, and bouts, are numbered from 0. A window or a bout includes its start and not its end.

pub module

part building, tracks, delays, cross_checks

import leb128
import ./bits/changes
import ./bits/packed { Packed }
import ./bits/runs { Run, Runs, Walk }
import ./bits/sparse { Cursor, Sparse }
import ./shortcuts { Shortcuts }

// The label of footage that nobody has scored. Every index has it, after its behaviors.
pub const unscored: Str = "unscored"

pub data Bout { label: Str, start: Int, end: Int }

pub fn Bout.frames(self) -> Int { @end - @start }

// A call that fails with one of these has changed nothing.
pub type Problem =
  | duplicate_label(Text)
  | unknown_label(Text)
  | unknown_code(Int)
  | negative_length(Int)
  | out_of_order(Int)
  | too_many_frames
  | bad_window(BadWindow)
  | cue_outside_recording(Int)

// A window that runs backward, or isn't inside a recording of this many frames.
pub data BadWindow { start: Int, end: Int, frames: Int }

pub Problem is Shown {
  fn text(self) -> Text {
    match self {
      :duplicate_label(label) => "there's already a label named \"{label}\""
      :unknown_label(label) => "there's no label named \"{label}\""
      :unknown_code(code) => "{code} is neither a behavior's position nor -1, for unscored"
      :negative_length(frames) => "a stretch can't last {frames} frames"
      :out_of_order(start) => "the stretch at frame {start} starts before the recording's end"
      :too_many_frames => "the recording has more frames than an Int can count"
      :bad_window(bad) => "{bad.start}..{bad.end} isn't a window of the frames 0..{bad.frames}"
      :cue_outside_recording(cue) => "the cue at frame {cue} is outside the recording"
    }
  }
}

// A finished recording, which a Builder makes. A label's code is its position in `labels`.
pub type Index {
  pub readonly labels: List<Text>,
  pub readonly frames: Int,
  codes: Map<Text, Int>,
  // The first frame of each bout, and then the end of the recording.
  boundaries: Sparse,
  bout_codes: Packed,
  // For each code, the frames that have it.
  runs: List<Runs>,
}

pub fn Index.bout_count(self) -> Int { @boundaries.size - 1 }

// Returns the whole bout that a frame is in, or none if the frame is outside the recording.
pub simd fn Index.bout_at(self, frame: Int) -> Bout? {
  if not 0 <= frame < @frames { return none }
  var cursor = @boundaries.seek(frame + 1)
  label = @labels[@bout_codes.get(cursor.rank - 1)]
  start = @boundaries.before(cursor)
  Bout { label, start, end: @boundaries.next(edit cursor) }
}

// Returns the bouts of every label in a window, in order, cut down to the part that's inside it.
pub fn Index.bouts_in(self, start: Int, end: Int) -> Bouts fails Problem {
  check_window(start, end, @frames)

  // The cursor of an empty window is never read, and there may be no frame after it to seek.
  cursor = @boundaries.seek(if start < end { start + 1 } else { start })
  Bouts { index: self, cursor, at: start, end }
}

// The cursor is just before the boundary that ends the bout with the frame `at`.
pub type Bouts { index: read Index, cursor: Cursor, at: Int, end: Int }

pub Bouts is Iterator {
  fn next(edit self) -> Bout? {
    if @at == @end { return none }
    start = @at
    code = @advance()
    Bout { label: @index.labels[code], start, end: @at }
  }
}

// Moves to the end of the current bout or of the window, and returns that bout's code.
inline fn Bouts.advance(edit self) -> Int {
  code = @index.bout_codes.get(@cursor.rank - 1)
  @at = min(@index.boundaries.next(edit @cursor), @end)
  code
}

// Returns about how much memory the bouts take, leaving out the labels' names.
pub fn Index.size_in_bytes(self) -> Int {
  @boundaries.size_in_bytes() + @bout_codes.size_in_bytes() + @runs.sum(it => it.size_in_bytes())
}

fn unscored_code(labels: [Text]) -> Int { labels.size - 1 }

// A window isn't cut to fit, because its totals would then not add up to its length.
fn check_window(start: Int, end: Int, frames: Int) fails Problem {
  claim succeeds == (0 <= start and start <= end and end <= frames)

  if not 0 <= start <= end <= frames { fail :bad_window(BadWindow { start, end, frames }) }
}
