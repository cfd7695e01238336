// Delays within a fixed number of frames after each cue. A trial is either ordinary or strict.

part of bouts

// Returns the delay in a trial of `length` frames, of which the cue's is the first. The trial may
// reach past the recording's end.
pub fn Track.delay_in_trial(self, cue: Int, length: Int) -> Delay fails Problem {
  claim succeeds == (length >= 1 and 0 <= cue < @index.frames)
  claim if succeeds { @index.is_trial_delay(@label, cue, length, result) }

  // A mouse is never given a miss if it responded, or may have while nobody was watching.
  claim if succeeds and result is :miss(_) {
    cue + length <= @index.frames and every frame in cue..cue + length {
      not @index.has_label(frame, unscored) and not @index.starts_bout(frame, @label)
    }
  }

  check_trial_length(length)
  check_cue(cue, @index.frames)
  @watch(cue, length)
}

// Returns the delay in each cue's trial. The cues can be in any order, and trials can overlap.
pub fn Track.delays_in_trials(self, cues: [Int], length: Int) -> List<Delay> fails Problem {
  claim succeeds == (length >= 1 and every cue in cues { 0 <= cue < @index.frames })
  claim if succeeds {
    result.size == cues.size
      and every at, cue in cues { @index.is_trial_delay(@label, cue, length, result[at]) }
  }

  check_trial_length(length)
  cues.map(cue => @delay_in_trial(cue, length))
}

// Returns the delay in a strict trial. That's unknown unless all of it was recorded and scored, and
// then under way if the cue is in a bout that started earlier. Otherwise it's the ordinary trial's.
pub fn Track.delay_in_strict_trial(self, cue: Int, length: Int) -> Delay fails Problem {
  claim succeeds == (length >= 1 and 0 <= cue < @index.frames)
  claim if succeeds { @index.is_strict_delay(@label, cue, length, result) }

  // Whether a trial is averaged never depends on whether the mouse responded, or how soon.
  claim if succeeds {
    (result is :known(_) | :miss(_))
      == (@index.is_scored(cue, cue + length) and not @index.is_under_way(cue, @label))
  }

  check_trial_length(length)
  check_cue(cue, @index.frames)
  if @index.scored_until(cue) - cue < length { return :unknown }
  if @has_bout_under_way(cue) { return :under_way }
  @watch(cue, length)
}

// Returns the delay in each cue's strict trial.
pub fn Track.delays_in_strict_trials(self, cues: [Int], length: Int) -> List<Delay> fails Problem {
  claim succeeds == (length >= 1 and every cue in cues { 0 <= cue < @index.frames })
  claim if succeeds {
    result.size == cues.size
      and every at, cue in cues { @index.is_strict_delay(@label, cue, length, result[at]) }
  }

  check_trial_length(length)
  cues.map(cue => @delay_in_strict_trial(cue, length))
}

fn check_trial_length(length: Int) fails Problem {
  if length < 1 { fail :trial_too_short(length) }
}

// Returns the first frame, from this one on, that's unscored or past the recording's end.
inline fn Index.scored_until(self, frame: Int) -> Int {
  proved require 0 <= frame < @frames
  claim @is_scored(frame, result) and (result == @frames or @has_label(result, unscored))

  gap_code = unscored_code(@labels)
  first_unscored = match @lengths {
    :few(labels) => labels[gap_code].next_frame(@blocks, frame)
    :many(labels) => labels.runs[gap_code].next_one(frame)
  }

  end = first_unscored else @frames
  proof video.level_means_none(@video, gap_code, frame, end)
  end
}

// Whether a frame is in one of this label's bouts, and isn't its first. A bout is unbroken, so
// that's when the frame and the one before it both have the label. Counting them is quicker than
// `bout_at` if there are many labels.
inline fn Track.has_bout_under_way(self, frame: Int) -> Bool fails Problem {
  proved require 0 <= frame < @index.frames
  claim succeeds and result == @index.is_under_way(frame, @label)

  frame > 0 and @frames_in(frame - 1, frame + 1) == 2
}
