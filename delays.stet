// Delays from cues to the next bout of a behavior, and their averages.

part of bouts

pub type Delay =
  // The frames from the cue to the start of the next bout, all of which were scored.
  | known(Int)
  // Unscored footage comes first, and the next bout may have been in it.
  | unknown
  // The rest of the recording was scored, and no bout starts in it.
  | no_next_bout
  // All of a trial of this many frames was scored, and no bout starts in it.
  | miss(Int)
  // All of a strict trial was scored, and its cue is in a bout that started before it.
  | under_way

// Returns the delay from a frame to the first bout of this label that starts there or later. A bout
// that's already under way doesn't count.
pub fn Track.delay_from(self, cue: Int) -> Delay fails Problem {
  claim succeeds == (0 <= cue < @index.frames)
  claim if succeeds { @index.is_delay(@label, cue, result) }

  // A delay that's given a length is never negative, and never covers unscored footage.
  claim if succeeds and result is :known(frames) {
    frames >= 0 and every frame in cue..cue + frames { not @index.has_label(frame, unscored) }
  }

  check_cue(cue, @index.frames)
  @watch(cue, none)
}

// Returns the delay from each cue. The cues can be in any order, and several can share a bout.
pub fn Track.delays_from(self, cues: [Int]) -> List<Delay> fails Problem {
  claim succeeds == every cue in cues { 0 <= cue < @index.frames }
  claim if succeeds {
    result.size == cues.size and every at, cue in cues { @index.is_delay(@label, cue, result[at]) }
  }

  cues.map(cue => @delay_from(cue))
}

fn check_cue(cue: Int, frames: Int) fails Problem {
  claim succeeds == (0 <= cue < frames)

  if not 0 <= cue < frames { fail :cue_outside_recording(cue) }
}

// Returns what a viewer comes to first, from the cue on: the end of the trial if there is one, a
// bout's start, an unscored frame or the recording's end. A tie goes to the earlier in that list.
inline fn Track.watch(self, cue: Int, trial_length: Int?) -> Delay {
  proved require 0 <= cue < @index.frames and if trial_length is some(length) { length >= 1 }
  claim match trial_length {
    some(length) => @index.is_trial_delay(@label, cue, length, result)
    none => @index.is_delay(@label, cue, result)
  }

  (onset, first_unscored) = @race_from(cue)
  proof race_is_watched(@index, @code, cue, onset, first_unscored)

  // The trial's own end might not fit in an Int, so this compares lengths.
  quiet_until = min(onset else @index.frames, first_unscored else @index.frames)
  if trial_length is some(length) and length <= quiet_until - cue { return :miss(length) }
  start = onset else return if first_unscored is none { :no_next_bout } else { :unknown }
  if first_unscored is some(gap) and gap < start { :unknown } else { :known(start - cue) }
}

// Returns the first frames, from the cue on, at which a bout starts and which nobody scored. The
// later of the two may be left out.
inline fn Track.race_from(self, cue: Int) -> (Int?, Int?) {
  proved require 0 <= cue < @index.frames
  claim video.is_race(@index.video, (@code, @index.labels.size - 1), cue, result.0, result.1)

  gap_code = unscored_code(@index.labels)
  (onset, first_unscored) = match @index.lengths {
    :few(labels) => labels[@code].race(labels[gap_code], @index.blocks, cue)
    :many(labels) => (labels.runs[@code].next_start(cue), labels.runs[gap_code].next_one(cue))
  }

  proof if @index.lengths is :many(_) {
    video.finds_race(@index.video, (@code, gap_code), cue, cue, onset, first_unscored)
  }

  (onset, first_unscored)
}
