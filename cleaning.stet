// Cleans a labeling by bout criteria.

part of bouts

// What counts as a bout of one behavior, in frames.
pub data Criterion { behavior: Str, shortest_bout: Int = 0 }

// The report has a row for each behavior, in the order of `labels`.
pub data Cleaned { index: Index, report: List<ReportRow> }

pub data ReportRow { behavior: Text, short_bouts: Int }

// Returns a new index, in which short bouts have gone to their neighbors. A behavior that the
// criteria don't name has no short bouts.
pub fn Index.clean(self, criteria: [Criterion]) -> Cleaned fails Problem {
  shortest = @limits_by_code(criteria)
  (index, short_bouts) = @without_short_bouts(shortest)
  report = List.filled_by(unscored_code(@labels), code => {
    ReportRow { behavior: @labels[code], short_bouts: short_bouts[code] }
  })

  Cleaned { index, report }
}

// Returns each code's shortest bout.
fn Index.limits_by_code(self, criteria: [Criterion]) -> List<Int> fails Problem {
  var shortest = List.filled(@labels.size, 0)
  var is_named = List.filled(@labels.size, false)
  for criterion in criteria {
    name = criterion.behavior
    code = code_of(@codes, name)
    if name == unscored { fail :not_a_behavior(name) }
    if is_named[code] { fail :duplicate_criterion(name) }
    if criterion.shortest_bout < 0 { fail :negative_criterion(name) }
    is_named[code] = true
    shortest[code] = criterion.shortest_bout
  }

  shortest
}

// Gives each series of short bouts to a neighbor, and counts each code's short bouts.
simd fn Index.without_short_bouts(self, shortest: [Int]) -> (Index, List<Int>) {
  gap_code = unscored_code(@labels)
  var builder = @new_builder(), counts = List.filled(@labels.size, 0)
  var reader = Reader {}, start = 0, last_kept = gap_code
  while start < @frames {
    (code, end) = reader.bout_from(self, start)
    if end - start < shortest[code] {
      counts[code] += 1
    } else {
      // The frames that the builder is behind by are a series of short bouts.
      builder.append(if last_kept == gap_code { code } else { last_kept }, start - builder.frames)
      builder.append(code, end - start)
      last_kept = code
    }

    start = end
  }

  builder.append(last_kept, @frames - builder.frames)
  (builder.finish(), counts)
}

// Starts an empty recording with the same labels.
fn Index.new_builder(self) -> Builder {
  Builder {
    draft: Draft(@labels.size),
    shortcuts: Shortcuts(@labels),
    labels: @labels,
    codes: @codes,
  }
}

// Returns the code and the end of the bout that starts at a frame.
inline fn Reader.bout_from(edit self, index: Index, start: Int) -> (Int, Int) {
  proved require @is_for(index) and 0 <= start < index.frames

  @seek(index, start)
  (@codes[@slot], @edges[@slot + 1])
}
