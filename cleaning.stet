// Cleans a labeling by bout criteria.

part of bouts

// What counts as a bout of one behavior, in frames.
pub data Criterion { behavior: Str, shortest_bout: Int = 0, longest_pause: Int = 0 }

// The report has a row for each behavior, in the order of `labels`.
pub data Cleaned { index: Index, report: List<ReportRow> }

pub data ReportRow { behavior: Text, short_bouts: Int, bridged_pauses: Int }

// Returns a new index, in which short bouts have gone to their neighbors, and then pauses have been
// bridged. A behavior that the criteria don't name has 0 for both numbers. It takes time and memory
// for each bout and each label.
pub fn Index.clean(self, criteria: [Criterion]) -> Cleaned fails Problem {
  claim succeeds == @accepts(criteria)
  claim if succeeds {
    @cleans_to(criteria, result.index) and @is_report(criteria, result.report)
  }

  // Unscored footage never gets a behavior, and only a stranded series becomes unscored.
  claim if succeeds {
    every frame in 0..@frames {
      result.index.has_label(frame, unscored)
        == (@has_label(frame, unscored) or @is_stranded(criteria, frame))
    }
  }

  // Nothing is left to clean, and an index that had nothing is left as it was.
  claim if succeeds { result.index.is_clean(criteria) }
  claim if succeeds and @is_clean(criteria) { result.index.video == @video }

  claim if succeeds {
    every frame in 0..@frames {
      result.index.has_label(frame, @label_at(frame))
        or @is_in_short_bout(criteria, frame)
        or @is_in_bridged_pause(criteria, frame)
    }
  }

  (shortest, longest) = @limits_by_code(criteria)
  (smoothed, short_bouts) = @without_short_bouts(shortest)
  (index, pauses) = smoothed.with_pauses_bridged(longest)
  report = List.filled_by(unscored_code(@labels), code => {
    ReportRow {
      behavior: @labels[code],
      short_bouts: short_bouts[code],
      bridged_pauses: pauses[code],
    }
  })

  proof changes_few_frames(self, index, shortest, longest)
  proof rules.leaves_nothing_to_clean(@video, shortest, longest)
  proof if @is_clean(criteria) { rules.leaves_clean_alone(@video, shortest, longest) }
  Cleaned { index, report }
}

// Returns each code's shortest bout, and its longest pause.
fn Index.limits_by_code(self, criteria: [Criterion]) -> (List<Int>, List<Int>) fails Problem {
  claim succeeds == @accepts(criteria)
  claim if succeeds {
    result.0 == shortest_bouts(@labels, criteria) and result.1 == longest_pauses(@labels, criteria)
  }

  claim if succeeds { @has_limits(result.0) and @has_limits(result.1) }

  var shortest = List.filled(@labels.size, 0), longest = List.filled(@labels.size, 0)
  var is_named = List.filled(@labels.size, false)
  for at, criterion in criteria {
    invariant @accepts(criteria[..at]) and @has_limits(shortest) and @has_limits(longest)
    invariant every code, label in @labels {
      (shortest[code], longest[code]) == limits_of(label, criteria, at)
        and is_named[code] == any earlier in 0..at { criteria[earlier].behavior == label }
    }

    name = criterion.behavior
    code = code_of(@codes, name)
    if name == unscored { fail :not_a_behavior(name) }
    if is_named[code] { fail :duplicate_criterion(name) }
    if criterion.shortest_bout < 0 or criterion.longest_pause < 0 { fail :negative_criterion(name) }
    is_named[code] = true
    shortest[code] = criterion.shortest_bout
    longest[code] = criterion.longest_pause
  }

  (shortest, longest)
}

spec fn Index.has_limits(self, limits: [Int]) -> Bool {
  limits.size == @labels.size and limits[@labels.size - 1] == 0
}

// Gives each series of short bouts to a neighbor, and counts each code's short bouts.
simd fn Index.without_short_bouts(self, shortest: [Int]) -> (Index, List<Int>) {
  proved require @has_limits(shortest)
  claim result.0.labels == @labels and result.0.video == rules.smoothed(@video, shortest)
  claim result.1.size == @labels.size and every code, count in result.1 {
    count == rules.count_short(@video, shortest, code, @frames)
  }

  gap_code = unscored_code(@labels)
  var builder = Builder.with_labels(@labels, @codes), counts = List.filled(@labels.size, 0)
  var reader = Reader {}, start = 0, last_kept = gap_code
  while start < @frames {
    invariant builder.frames <= start and rules.is_edge(@video, start)
    invariant every frame, code in builder.draft.video {
      code == rules.smoothed_code(@video, shortest, frame)
    }

    // The frames that the builder is behind by are a series of short bouts.
    invariant every frame in builder.frames..start {
      rules.is_in_short_bout(@video, shortest, frame)
    }

    invariant 0 <= last_kept <= gap_code
    invariant last_kept == rules.code_before(@video, shortest, builder.frames - 1)

    (code, end) = reader.bout_from(self, start)
    proof rules.judges_bout(@video, shortest, start, end, end)
    if end - start < shortest[code] {
      counts[code] += 1
    } else {
      proof rules.relabels_series(@video, shortest, builder.frames, start)
      builder.append(if last_kept == gap_code { code } else { last_kept }, start - builder.frames)
      builder.append(code, end - start)
      last_kept = code
    }

    start = end
  }

  proof rules.relabels_series(@video, shortest, builder.frames, @frames)
  builder.append(last_kept, @frames - builder.frames)
  (builder.finish(), counts)
}

// Bridges pauses from the recording's start on, and counts each code's.
simd fn Index.with_pauses_bridged(self, longest: [Int]) -> (Index, List<Int>) {
  proved require @has_limits(longest)
  claim result.0.labels == @labels and result.0.video == rules.bridged(@video, longest)
  claim result.1.size == @labels.size and every code, count in result.1 {
    count == rules.count_bridged(@video, longest, code, @frames)
  }

  var builder = Builder.with_labels(@labels, @codes), counts = List.filled(@labels.size, 0)
  var reader = Reader {}
  while builder.frames < @frames {
    invariant rules.is_edge(@video, builder.frames)
    invariant not rules.is_bridged(@video, longest, builder.frames)
    invariant every frame, code in builder.draft.video {
      code == rules.bridged(@video, longest)[frame]
    }

    invariant counts.size == @labels.size and every code, count in counts {
      count == rules.count_bridged(@video, longest, code, builder.frames)
    }

    (code, end) = reader.bout_from(self, builder.frames)
    proof rules.bridges_from(@video, longest, builder.frames, end)
    builder.append(code, end - builder.frames)
    if @pause_to_bridge(code, end, longest) is some(frames) {
      // This skips the bouts in the pause, so they bridge nothing.
      builder.append(code, frames)
      counts[code] += 1
    }
  }

  (builder.finish(), counts)
}

// Returns the length of the pause that starts where a bout ends, if it can be bridged. That's the
// delay to the code's next bout. Reading ahead for it would take time for every label at each bout.
fn Index.pause_to_bridge(self, code: Int, start: Int, longest: [Int]) -> Int? {
  proved require @has_limits(longest)
  proved require start > 0 and rules.is_edge(@video, start) and @video[start - 1] == code
  claim match result {
    some(frames) => rules.can_bridge(@video, longest, start, start + frames)
    none => every end: Int { not rules.can_bridge(@video, longest, start, end) }
  }

  if longest[code] == 0 or start == @frames { return none }
  delay = @track_of(code).delay_from(start) catch _ { panic("a pause starts inside the recording") }
  proof delay_is_pause(self, longest, start, delay)
  if delay is :known(frames) and frames <= longest[code] { frames } else { none }
}
