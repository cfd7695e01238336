// Cleans a labeling by bout criteria.

part of bouts

// What counts as a bout of one behavior, in frames.
pub data Criterion { behavior: Str, shortest_bout: Int = 0, longest_pause: Int = 0 }

// The report has a row for each behavior, in the order of `labels`.
pub data Cleaned { index: Index, report: List<ReportRow> }

pub data ReportRow { behavior: Text, short_bouts: Int, bridged_pauses: Int }

// Returns a new index, in which short bouts have gone to their neighbors, and then pauses have been
// bridged. A behavior that the criteria don't name has 0 for both numbers. It takes time and memory
// for each bout and each label.
pub fn Index.clean(self, criteria: [Criterion]) -> Cleaned fails Problem {
  (shortest, longest) = @limits_by_code(criteria)
  (smoothed, short_bouts) = @without_short_bouts(shortest)
  (index, pauses) = smoothed.with_pauses_bridged(longest)
  report = List.filled_by(unscored_code(@labels), code => {
    ReportRow {
      behavior: @labels[code],
      short_bouts: short_bouts[code],
      bridged_pauses: pauses[code],
    }
  })

  Cleaned { index, report }
}

// Returns each code's shortest bout, and its longest pause.
fn Index.limits_by_code(self, criteria: [Criterion]) -> (List<Int>, List<Int>) fails Problem {
  var shortest = List.filled(@labels.size, 0), longest = List.filled(@labels.size, 0)
  var is_named = List.filled(@labels.size, false)
  for criterion in criteria {
    name = criterion.behavior
    code = code_of(@codes, name)
    if name == unscored { fail :not_a_behavior(name) }
    if is_named[code] { fail :duplicate_criterion(name) }
    if criterion.shortest_bout < 0 or criterion.longest_pause < 0 { fail :negative_criterion(name) }
    is_named[code] = true
    shortest[code] = criterion.shortest_bout
    longest[code] = criterion.longest_pause
  }

  (shortest, longest)
}

// Gives each series of short bouts to a neighbor, and counts each code's short bouts.
simd fn Index.without_short_bouts(self, shortest: [Int]) -> (Index, List<Int>) {
  gap_code = unscored_code(@labels)
  var builder = @new_builder(), counts = List.filled(@labels.size, 0)
  var reader = Reader {}, start = 0, last_kept = gap_code
  while start < @frames {
    (code, end) = reader.bout_from(self, start)
    if end - start < shortest[code] {
      counts[code] += 1
    } else {
      // The frames that the builder is behind by are a series of short bouts.
      builder.append(if last_kept == gap_code { code } else { last_kept }, start - builder.frames)
      builder.append(code, end - start)
      last_kept = code
    }

    start = end
  }

  builder.append(last_kept, @frames - builder.frames)
  (builder.finish(), counts)
}

// Bridges pauses from the recording's start on, and counts each code's.
simd fn Index.with_pauses_bridged(self, longest: [Int]) -> (Index, List<Int>) {
  var builder = @new_builder(), counts = List.filled(@labels.size, 0), reader = Reader {}
  while builder.frames < @frames {
    (code, end) = reader.bout_from(self, builder.frames)
    builder.append(code, end - builder.frames)
    if @pause_to_bridge(code, end, longest[code]) is some(frames) {
      // This skips the bouts in the pause, so they bridge nothing.
      builder.append(code, frames)
      counts[code] += 1
    }
  }

  (builder.finish(), counts)
}

// Returns the length of the pause that starts where a bout ends, if it can be bridged. That's the
// delay to the code's next bout. Reading ahead for it would take time for every label at each bout.
fn Index.pause_to_bridge(self, code: Int, start: Int, longest: Int) -> Int? {
  if longest == 0 or start == @frames { return none }
  delay = @track_of(code).delay_from(start) catch _ { panic("a pause starts inside the recording") }
  if delay is :known(frames) and frames <= longest { frames } else { none }
}

// Starts an empty recording with the same labels.
fn Index.new_builder(self) -> Builder {
  Builder {
    draft: Draft(@labels.size),
    shortcuts: Shortcuts(@labels),
    labels: @labels,
    codes: @codes,
  }
}

// Returns the code and the end of the bout that starts at a frame.
inline fn Reader.bout_from(edit self, index: Index, start: Int) -> (Int, Int) {
  proved require @is_for(index) and 0 <= start < index.frames

  @seek(index, start)
  (@codes[@slot], @edges[@slot + 1])
}
