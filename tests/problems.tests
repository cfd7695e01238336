// The message of each Problem.

import ../bouts { BadWindow, Problem }

fn message(problem: Problem) -> Text { "{problem}" }

test message {
  :duplicate_label("eating")                             => `there's already a label named "eating"`
  :reserved_label("Unscored")                            => `"Unscored" can't be a behavior, so label that footage "unscored"`
  :unknown_label("eatng")                                => `there's no label named "eatng"`
  :unknown_code(7)                                       => "7 is neither a behavior's position nor -1, for unscored"
  :negative_length(-2)                                   => "a stretch can't last -2 frames"
  :out_of_order(5)                                       => "the stretch at frame 5 starts before the recording's end"
  :too_many_frames                                       => "the recording has more frames than an Int can count"
  :bad_window(BadWindow { start: 2, end: 9, frames: 5 }) => "2..9 isn't a window of the frames 0..5"
  :cue_outside_recording(9)                              => "the cue at frame 9 is outside the recording"
  :trial_too_short(0)                                    => "a trial can't last 0 frames, since the cue's is its first"
  :not_a_behavior("unscored")                            => `"unscored" isn't a behavior, so it can't have criteria`
  :duplicate_criterion("eating")                         => `the criteria name "eating" twice`
  :negative_criterion("eating")                          => `the criteria give "eating" a negative number of frames`
}
