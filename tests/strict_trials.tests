import ../bouts { Criterion, Delay, DelaySummary, Index, summarize, unscored }
import ./helpers/meal_trials { ordinary, strict }
import ./helpers/plain_frames { Label, Stretch, Stretches }
import ./helpers/recordings { drawn, index_of, recording }

const longest = Int.max_value()

// The known delays, the misses, those under way and the unknown ones.
fn counts(summary: DelaySummary) -> (Int, Int, Int, Int) {
  (summary.known, summary.misses, summary.under_way, summary.unknown)
}

const ten_cues: List<Int> = List.filled_by(10, trial => 60 * trial)

// Ten trials of 60 frames, of which the first five have a meal after 10.
fn ten_trials(dropped: [Int]) -> Index {
  index_of(List.filled_by(600, frame => {
    seen: Label = if frame < 300 and 10 <= frame % 60 < 20 { :eating } else { :resting }
    Stretch { label: if dropped.has(frame) { :unscored } else { seen }, frames: 1 }
  }))
}

test "both kinds of trial agree when no frame was dropped" {
  delays = strict(ten_trials([]), ten_cues, 60)
  expect delays == ordinary(ten_trials([]), ten_cues, 60)
  expect counts(summarize(delays)) == (5, 5, 0, 0) and summarize(delays).mean_with_misses() == 35.0
}

test "dropped frames don't make a mouse look quicker in strict trials" {
  index = ten_trials([30, 90, 330, 390])
  expect summarize(ordinary(index, ten_cues, 60)).mean_with_misses() == 28.75
  summary = summarize(strict(index, ten_cues, 60))
  expect counts(summary) == (3, 3, 0, 4) and summary.mean_with_misses() == 35.0
}

test "a dropped frame in every strict trial leaves nothing to average" {
  summary = summarize(strict(ten_trials(ten_cues.map(cue => cue + 30)), ten_cues, 60))
  expect counts(summary) == (0, 0, 0, 10)
  expect summary.mean() is none and summary.mean_with_misses() is none
}

// Its meals are 100..120 and 200..220, where it ends, and frame 150 is unscored.
fn trial_near_gap(cue: Int, length: Int) -> Delay {
  index = recording("resting 100, eating 20, resting 30, unscored 1, resting 49, eating 20")
  index.track("eating").delay_in_strict_trial(cue, length)
}

test trial_near_gap {
  90, 60       => :known(10)
  90, 61       => :unknown
  110, 40      => :under_way
  110, 41      => :unknown
  151, 49      => :miss(49)
  160, 60      => :known(40)
  160, 61      => :unknown
  160, longest => :unknown
}

fn long_meals() -> Index { recording("resting 100, eating 500, resting 10, eating 90") }

test "a mouse that's already eating is neither a miss nor a response" {
  delays = strict(long_meals(), [0, 50, 100, 110, 599, 600, 650], 60)
  expect delays == [:miss(60), :known(50), :known(0), :under_way, :under_way, :known(10), :unknown]
  summary = summarize(delays)
  expect counts(summary) == (3, 1, 2, 1)
  expect summary.mean() == 20.0 and summary.mean_with_misses() == 30.0
  expect ordinary(long_meals(), [110, 599, 650], 60) == [:miss(60), :known(11), :no_next_bout]
}

test "a meal isn't under way at frame 0, or when the footage comes back" {
  expect strict(drawn("ee.ee"), [0, 1, 2, 3, 4], 1)
    == [:known(0), :under_way, :unknown, :known(0), :under_way]
}

test "cleaning can move a meal's start to before its cue" {
  original = recording("resting 100, unscored 1, grooming 5, eating 50")
  expect ordinary(original, [103], 20) == [:known(3)] and strict(original, [103], 20) == [:known(3)]
  cleaned = original.clean([Criterion { behavior: "grooming", shortest_bout: 10 }]).index
  expect ordinary(cleaned, [103], 20) == [:miss(20)] and strict(cleaned, [103], 20) == [:under_way]
}

test "a strict trial's length below 1 is refused, whatever the cues are" {
  (index, length) = (long_meals(), each(0, -1, Int.min_value()))
  expect strict(index, [50], length) fails :trial_too_short(length)
  expect strict(index, [], length) fails :trial_too_short(length)
  eating = index.track("eating")
  expect eating.delay_in_strict_trial(each(50, 110, -1), length) fails :trial_too_short(length)
}

test "a strict trial's cue has to be inside the recording" {
  cue = each(-1, 700, Int.min_value(), longest)
  expect strict(long_meals(), [50, cue], 60) fails :cue_outside_recording(cue)
}

fn meal_after_gap() -> Index { recording("resting 10, unscored 5, eating 5") }

test "trials of either kind are refused for their length, or else for their first bad cue" {
  (index, cues) = (meal_after_gap(), [0, 25, -1])
  expect ordinary(index, cues, 5) fails :cue_outside_recording(25)
  expect strict(index, cues, 5) fails :cue_outside_recording(25)
  expect ordinary(index, cues, 0) fails :trial_too_short(0)
  expect strict(index, cues, 0) fails :trial_too_short(0)
}

test "the unscored track has delays and both kinds of trial" {
  index = meal_after_gap()
  gaps = index.track(unscored)
  expect gaps.delays_from([0, 10, 12, 15]) == [:known(10), :known(0), :unknown, :no_next_bout]
  expect gaps.delay_in_trial(0, 10) == :miss(10) and gaps.delay_in_strict_trial(0, 10) == :miss(10)
  expect gaps.delay_in_trial(0, 11) == :known(10) and gaps.delay_in_strict_trial(0, 11) == :unknown
}

test "a summary pools strict trials from two recordings" {
  first = strict(meal_after_gap(), [0, 8, 15], 5)
  second = strict(recording("resting 10, eating 10", ["resting", "eating"]), [1, 4, 11], 8)
  expect first == [:miss(5), :unknown, :known(0)] and second == [:miss(8), :known(6), :under_way]
  summary = summarize(first + second)
  expect summary.mean() == 3.0 and summary.mean_with_misses() == 4.75
}

test "the longest strict trials are answered at once" {
  expect strict(recording("resting {longest}"), [0, 1], longest) == [:miss(longest), :unknown]
  expect strict(recording("eating {longest}"), [longest - 1], 1) == [:under_way]
}

test "each strict trial's delay is what a viewer would find" (stretches: Stretches, label: Label) {
  index = index_of(stretches)
  video = plain_frames.expand(stretches)
  cues = List.filled_by(video.size, frame => frame).reversed()
  for length in 1..=video.size + 1 {
    expected = cues.map(cue => plain_frames.delay_in_strict_trial(video, cue, length, label))
    expect index.track(label.name).delays_in_strict_trials(cues, length) == expected
  }
}
