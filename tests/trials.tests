import ../bouts { Criterion, Index, summarize }
import ./helpers/meal_trials { ordinary }
import ./helpers/plain_frames { Label, Stretches }
import ./helpers/recordings { drawn, index_of, recording }

const longest = Int.max_value()

// It has 500 frames, and its meals start at 100 and 420.
fn two_meals() -> Index {
  recording("resting 100, eating 20, resting 300, eating 30, resting 50")
}

test "a meal counts if it starts by the trial's last frame" {
  expect ordinary(two_meals(), [50, 100, 41], 60) == [:known(50), :known(0), :known(59)]
  expect ordinary(two_meals(), [40, 0], 60) == [:miss(60), :miss(60)]
  index = two_meals()
  expect index.track("eating").delays_from([40, 0]) == [:known(60), :known(100)]
}

test "a meal that's under way at the cue isn't a response" {
  expect ordinary(two_meals(), [110], 60) == [:miss(60)]
  expect ordinary(two_meals(), [110], 310) == [:miss(310)]
  expect ordinary(two_meals(), [110], each(311, longest)) == [:known(310)]
}

test "a trial may reach past the recording's end" {
  expect ordinary(two_meals(), [440, 441], 60) == [:miss(60), :no_next_bout]
  expect ordinary(two_meals(), [400], 200) == [:known(20)]
}

test "a summary pools trials of different lengths" {
  delays = ordinary(two_meals(), [50, 100, 0, 110, 441], 60)
  summary = summarize(delays)
  expect (summary.known, summary.misses, summary.no_next_bout, summary.unknown) == (2, 2, 1, 0)
  expect summary.mean() == 25.0 and summary.mean_with_misses() == 42.5

  pooled = summarize(delays + ordinary(two_meals(), [120], 280))
  expect pooled.misses == 3 and pooled.mean() == 25.0 and pooled.mean_with_misses() == 90.0
}

test "misses alone have only the second mean" {
  missed = summarize(ordinary(two_meals(), [0, 40], 60))
  expect missed.mean() is none and missed.mean_with_misses() == 60.0
  for summary in [
    summarize(ordinary(two_meals(), [441], 60)),
    summarize(ordinary(two_meals(), [], 60)),
  ] {
    expect summary.mean() is none and summary.mean_with_misses() is none
  }
}

test "the longest trials are answered, and can be averaged" {
  index = recording("resting {longest}")
  delays = index.track("eating").delays_in_trials([0, 0, 1], longest)
  expect delays == [:miss(longest), :miss(longest), :no_next_bout]
  summary = summarize(delays)
  expect summary.misses == 2 and summary.mean_with_misses() == 2.0.powi(63)
}

test "cleaning can turn a response into a miss" {
  original = recording("resting 100, eating 2, resting 50, eating 40")
  cleaned = original.clean([Criterion { behavior: "eating", shortest_bout: 10 }]).index
  expect original.track("eating").delay_in_trial(80, 60) == :known(20)
  expect cleaned.track("eating").delay_in_trial(80, 60) == :miss(60)
}

test "a length below 1 is refused, whatever the cues are" {
  length = each(0, -1, Int.min_value())
  expect ordinary(two_meals(), [50], length) fails :trial_too_short(length)
  expect ordinary(two_meals(), [], length) fails :trial_too_short(length)
  index = two_meals()
  expect index.track("eating").delay_in_trial(each(50, -1), length) fails :trial_too_short(length)
}

test "a trial's cue has to be inside the recording" {
  cue = each(-1, 500, Int.min_value(), longest)
  expect ordinary(two_meals(), [50, cue], 60) fails :cue_outside_recording(cue)
}

test ordinary {
  drawn("rrr.e"), [0], 3 => [:miss(3)]  // Unscored footage after the trial doesn't matter.
  drawn("rrr.e"), [0], 4 => [:unknown]  // The mouse may have started to eat in the last frame.
  drawn("r.rrr"), [0], 4 => [:unknown]
  drawn("r.ree"), [0], 5 => [:unknown]
  drawn("r.rrr"), [1], 1 => [:unknown]
  drawn("r.rrr"), [0], 9 => [:unknown]
  drawn("r.rrr"), [2], 3 => [:miss(3)]
  drawn("r.rrr"), [2], 4 => [:no_next_bout]
  drawn("re..."), [0], 5 => [:known(1)]
  drawn("r.eee"), [2], 1 => [:known(0)]
  drawn("eeeee"), [1], 4 => [:miss(4)]
}

test "each trial's delay is what a viewer would find" (stretches: Stretches, label: Label) {
  index = index_of(stretches)
  video = plain_frames.expand(stretches)
  cues = List.filled_by(video.size, frame => frame).reversed()
  for length in 1..=video.size + 1 {
    expected = cues.map(cue => plain_frames.delay_in_trial(video, cue, length, label))
    expect index.track(label.name).delays_in_trials(cues, length) == expected
  }
}

test "later footage never changes a trial" (stretches: Stretches, later: Stretches, label: Label) {
  (short, long) = (index_of(stretches), index_of(stretches + later))
  for cue in 0..short.frames {
    length = short.frames - cue
    expect long.track(label.name).delay_in_trial(cue, length)
      == short.track(label.name).delay_in_trial(cue, length)
  }
}
