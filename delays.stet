// Delays from cues to the next bout of a behavior, and their averages.

part of bouts

pub type Delay =
  // The frames from the cue to the start of the next bout, all of which were scored.
  | known(Int)
  // Unscored footage comes first, and the next bout may have been in it.
  | unknown
  // The rest of the recording was scored, and no bout starts in it.
  | no_next_bout
  // All of a trial of this many frames was scored, and no bout starts in it.
  | miss(Int)
  // All of a strict trial was scored, and its cue is in a bout that started before it.
  | under_way

// Returns the delay from a frame to the first bout of this label that starts there or later. A bout
// that's already under way doesn't count.
pub fn Track.delay_from(self, cue: Int) -> Delay fails Problem {
  claim succeeds == (0 <= cue < @index.frames)
  claim if succeeds { @index.is_delay(@label, cue, result) }

  // A delay that's given a length is never negative, and never covers unscored footage.
  claim if succeeds and result is :known(frames) {
    frames >= 0 and every frame in cue..cue + frames { not @index.has_label(frame, unscored) }
  }

  (onset, first_unscored) = @race_from(cue)
  proof race_is_watched(@index, @code, cue, onset, first_unscored)
  judge_delay(cue, onset, first_unscored)
}

// Returns the delay from each cue. The cues can be in any order, and several can share a bout.
pub fn Track.delays_from(self, cues: [Int]) -> List<Delay> fails Problem {
  claim succeeds == every cue in cues { 0 <= cue < @index.frames }
  claim if succeeds {
    result.size == cues.size and every at, cue in cues { @index.is_delay(@label, cue, result[at]) }
  }

  cues.map(cue => @delay_from(cue))
}

// Returns the delay in a trial of `length` frames, of which the cue's is the first. The trial may
// reach past the recording's end.
pub fn Track.delay_in_trial(self, cue: Int, length: Int) -> Delay fails Problem {
  claim succeeds == (length >= 1 and 0 <= cue < @index.frames)
  claim if succeeds { @index.is_trial_delay(@label, cue, length, result) }

  // A mouse is never given a miss if it responded, or may have while nobody was watching.
  claim if succeeds and result is :miss(_) {
    cue + length <= @index.frames and every frame in cue..cue + length {
      not @index.has_label(frame, unscored) and not @index.starts_bout(frame, @label)
    }
  }

  check_trial_length(length)
  (onset, first_unscored) = @race_from(cue)
  proof race_is_watched(@index, @code, cue, onset, first_unscored)

  // The trial's own end might not fit in an Int, so this compares lengths.
  quiet_frames = min(onset else @index.frames, first_unscored else @index.frames) - cue
  if quiet_frames >= length { :miss(length) } else { judge_delay(cue, onset, first_unscored) }
}

// Returns the delay in each cue's trial. The cues can be in any order, and trials can overlap.
pub fn Track.delays_in_trials(self, cues: [Int], length: Int) -> List<Delay> fails Problem {
  claim succeeds == (length >= 1 and every cue in cues { 0 <= cue < @index.frames })
  claim if succeeds {
    result.size == cues.size
      and every at, cue in cues { @index.is_trial_delay(@label, cue, length, result[at]) }
  }

  check_trial_length(length)
  cues.map(cue => @delay_in_trial(cue, length))
}

pub proof fn nothing_after_a_trial_changes_it(first: Track, second: Track, cue: Int, length: Int) {
  require first.label == second.label, first.index.is_same_before(second.index, cue + length)

  claim if first.delay_in_trial(cue, length) returns delay {
    if second.delay_in_trial(cue, length) returns other { other == delay }
  }

  trial_has_one_delay(first.index, second.index, first.label, cue, length)
}

// A trial's known delays are exactly the ordinary ones that are less than its length.
pub proof fn a_trial_keeps_known_delays(track: Track, cue: Int, length: Int) {
  claim if track.delay_in_trial(cue, length) returns in_trial {
    if track.delay_from(cue) returns ordinary {
      if ordinary is :known(frames) and frames < length {
        in_trial == ordinary
      } else {
        in_trial is not :known(_)
      }
    }
  }
}

// Returns the delay in a strict trial. That's unknown unless all of it was recorded and scored, and
// then under way if the cue is in a bout that started earlier. Otherwise it's the ordinary trial's.
pub fn Track.delay_in_strict_trial(self, cue: Int, length: Int) -> Delay fails Problem {
  claim succeeds == (length >= 1 and 0 <= cue < @index.frames)
  claim if succeeds { @index.is_strict_delay(@label, cue, length, result) }

  // Whether a trial is averaged never depends on whether the mouse responded, or how soon.
  claim if succeeds {
    (result is :known(_) | :miss(_))
      == (@index.is_scored(cue, cue + length) and not @index.is_under_way(cue, @label))
  }

  // A trial that waits for unscored footage is a miss just when it was all recorded and scored.
  gaps = @index.track_of(unscored_code(@index.labels))
  if gaps.delay_in_trial(cue, length) is not :miss(_) { return :unknown }

  if cue > 0 and @frames_in(cue - 1, cue + 1) == 2 { return :under_way }
  @delay_in_trial(cue, length)
}

// Returns the delay in each cue's strict trial.
pub fn Track.delays_in_strict_trials(self, cues: [Int], length: Int) -> List<Delay> fails Problem {
  claim succeeds == (length >= 1 and every cue in cues { 0 <= cue < @index.frames })
  claim if succeeds {
    result.size == cues.size
      and every at, cue in cues { @index.is_strict_delay(@label, cue, length, result[at]) }
  }

  check_trial_length(length)
  cues.map(cue => @delay_in_strict_trial(cue, length))
}

pub proof fn nothing_after_a_strict_trial_changes_it(
  first: Track,
  second: Track,
  cue: Int,
  length: Int,
) {
  require first.label == second.label, first.index.is_same_before(second.index, cue + length)

  claim if first.delay_in_strict_trial(cue, length) returns delay {
    if second.delay_in_strict_trial(cue, length) returns other { other == delay }
  }

  trial_has_one_delay(first.index, second.index, first.label, cue, length)
}

pub proof fn an_averaged_strict_trial_is_ordinary(track: Track, cue: Int, length: Int) {
  claim if track.delay_in_strict_trial(cue, length) returns strict {
    if track.delay_in_trial(cue, length) returns ordinary {
      if strict is :known(_) | :miss(_) { strict == ordinary }
    }
  }
}

fn check_trial_length(length: Int) fails Problem {
  if length < 1 { fail :trial_too_short(length) }
}

// Returns the first frames, from the cue on, at which a bout starts and which nobody scored. The
// later of the two may be left out.
inline fn Track.race_from(self, cue: Int) -> (Int?, Int?) fails Problem {
  claim succeeds == (0 <= cue < @index.frames)
  claim if succeeds {
    video.is_race(@index.video, (@code, @index.labels.size - 1), cue, result.0, result.1)
  }

  if not 0 <= cue < @index.frames { fail :cue_outside_recording(cue) }
  gap_code = unscored_code(@index.labels)
  (onset, first_unscored) = match @index.labeling {
    :few(labels) => labels[@code].race(labels[gap_code], @index.blocks, cue)
    :many(labels) => (labels.runs[@code].next_start(cue), labels.runs[gap_code].next_one(cue))
  }

  proof if @index.labeling is :many(_) {
    video.finds_race(@index.video, (@code, gap_code), cue, cue, onset, first_unscored)
  }

  (onset, first_unscored)
}

// Takes the two frames that `race_from` found.
fn judge_delay(cue: Int, onset: Int?, first_unscored: Int?) -> Delay {
  require cue >= 0

  // A delay that's given a length ends at the bout, and never covers the unscored frame.
  claim if result is :known(frames) { onset is some(start) and cue + frames == start }
  claim if result is :known(frames) and first_unscored is some(gap) { cue + frames <= gap }

  // No delay is thrown away without a reason.
  claim result is not :miss(_) and result is not :under_way
  claim (result is :no_next_bout) == (onset is none and first_unscored is none)
  claim if result is :unknown {
    first_unscored is some(gap) and (if onset is some(start) { gap < start })
  }

  start = onset else return if first_unscored is none { :no_next_bout } else { :unknown }
  if first_unscored is some(gap) and gap < start { :unknown } else { :known(start - cue) }
}

// How many delays there were of each kind, and the total lengths of the known ones and the misses.
pub data DelaySummary {
  known: Int,
  unknown: Int,
  no_next_bout: Int,
  misses: Int = 0,
  under_way: Int = 0,
  known_frames: i128,
  miss_frames: i128 = 0,
}

// Sums up delays, which can come from several recordings, and from trials of different lengths.
pub fn summarize(delays: [Delay]) -> DelaySummary {
  claim result.known == delays.count(delay => delay is :known(_))
  claim result.unknown == delays.count(delay => delay is :unknown)
  claim result.no_next_bout == delays.count(delay => delay is :no_next_bout)
  claim result.misses == delays.count(delay => delay is :miss(_))
  claim result.under_way == delays.count(delay => delay is :under_way)
  claim result.known_frames == delays.sum(delay => if delay is :known(frames) { frames } else { 0 })
  claim result.miss_frames == delays.sum(delay => if delay is :miss(frames) { frames } else { 0 })
  claim result.known + result.unknown + result.no_next_bout + result.misses + result.under_way
    == delays.size

  var known = 0, unknown = 0, no_next_bout = 0, misses = 0, under_way = 0
  var known_frames = i128(0), miss_frames = i128(0)
  for delay in delays {
    match delay {
      :known(frames) => {
        known += 1
        known_frames += frames
      }
      :unknown => unknown += 1
      :no_next_bout => no_next_bout += 1
      :miss(frames) => {
        misses += 1
        miss_frames += frames
      }
      :under_way => under_way += 1
    }
  }

  DelaySummary { known, unknown, no_next_bout, misses, under_way, known_frames, miss_frames }
}

// Returns the mean of the known delays, in frames, or none if there weren't any.
pub fn DelaySummary.mean(self) -> F64? {
  claim (result is none) == (@known == 0)
  claim if result is some(mean) { identical(mean, F64(@known_frames) / F64(@known)) }

  if @known == 0 { none } else { F64(@known_frames) / F64(@known) }
}

// Returns the mean of the known delays and the misses together, with each miss at its own trial's
// length, or none if there were neither.
pub fn DelaySummary.mean_with_misses(self) -> F64? {
  claim (result is none) == (@known + @misses == 0)
  claim if result is some(mean) {
    identical(mean, F64(@known_frames + @miss_frames) / F64(@known + @misses))
  }

  count = @known + @misses
  if count == 0 { none } else { F64(@known_frames + @miss_frames) / F64(count) }
}
