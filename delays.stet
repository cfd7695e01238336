// Delays from cues to the next bout of a behavior, and their averages.

part of bouts

pub type Delay =
  // The frames from the cue to the start of the next bout, all of which were scored.
  | known(Int)
  // Unscored footage comes first, and the next bout may have been in it.
  | unknown
  // The rest of the recording was scored, and no bout starts in it.
  | no_next_bout
  // All of a trial of this many frames was scored, and no bout starts in it.
  | miss(Int)
  // All of a strict trial was scored, and its cue is in a bout that started before it.
  | under_way

// Returns the delay from a frame to the first bout of this label that starts there or later. A bout
// that's already under way doesn't count.
pub fn Track.delay_from(self, cue: Int) -> Delay fails Problem {
  claim succeeds == (0 <= cue < @index.frames)
  claim if succeeds { @index.is_delay(@label, cue, result) }

  // A delay that's given a length is never negative, and never covers unscored footage.
  claim if succeeds and result is :known(frames) {
    frames >= 0 and every frame in cue..cue + frames { not @index.has_label(frame, unscored) }
  }

  (onset, first_unscored) = @race_from(cue)
  proof race_is_watched(@index, @code, cue, onset, first_unscored)
  judge_delay(cue, onset, first_unscored)
}

// Returns the delay from each cue. The cues can be in any order, and several can share a bout.
pub fn Track.delays_from(self, cues: [Int]) -> List<Delay> fails Problem {
  claim succeeds == every cue in cues { 0 <= cue < @index.frames }
  claim if succeeds {
    result.size == cues.size and every at, cue in cues { @index.is_delay(@label, cue, result[at]) }
  }

  cues.map(cue => @delay_from(cue))
}

// Returns the first frames, from the cue on, at which a bout starts and which nobody scored. The
// later of the two may be left out.
inline fn Track.race_from(self, cue: Int) -> (Int?, Int?) fails Problem {
  claim succeeds == (0 <= cue < @index.frames)
  claim if succeeds {
    video.is_race(@index.video, (@code, @index.labels.size - 1), cue, result.0, result.1)
  }

  if not 0 <= cue < @index.frames { fail :cue_outside_recording(cue) }
  gap_code = unscored_code(@index.labels)
  (onset, first_unscored) = match @index.labeling {
    :few(labels) => labels[@code].race(labels[gap_code], @index.blocks, cue)
    :many(labels) => (labels.runs[@code].next_start(cue), labels.runs[gap_code].next_one(cue))
  }

  proof if @index.labeling is :many(_) {
    video.finds_race(@index.video, (@code, gap_code), cue, cue, onset, first_unscored)
  }

  (onset, first_unscored)
}

// Takes the two frames that `race_from` found.
fn judge_delay(cue: Int, onset: Int?, first_unscored: Int?) -> Delay {
  require cue >= 0

  // A delay that's given a length ends at the bout, and never covers the unscored frame.
  claim if result is :known(frames) { onset is some(start) and cue + frames == start }
  claim if result is :known(frames) and first_unscored is some(gap) { cue + frames <= gap }

  // No delay is thrown away without a reason.
  claim result is not :miss(_) and result is not :under_way
  claim (result is :no_next_bout) == (onset is none and first_unscored is none)
  claim if result is :unknown {
    first_unscored is some(gap) and (if onset is some(start) { gap < start })
  }

  start = onset else return if first_unscored is none { :no_next_bout } else { :unknown }
  if first_unscored is some(gap) and gap < start { :unknown } else { :known(start - cue) }
}
