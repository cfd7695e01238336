import ../bouts { Builder, Delay, DelaySummary, summarize }
import ./helpers/plain_frames { Label, Stretches }
import ./helpers/recordings { behaviors, drawn, index_of }

fn delay_to_meal(letters: Str, cue: Int) -> Delay {
  index = drawn(letters)
  index.track("eating").delay_from(cue)
}

test delay_to_meal {
  "rrgee", 1  => :known(2)
  "rrgee", 3  => :known(0)
  "eeerre", 1 => :known(4)  // The meal that's under way isn't the next one.
  "r.ree", 0  => :unknown
  "r.ree", 1  => :unknown
  "rr.ee", 0  => :unknown
  "r.ree", 2  => :known(1)  // Unscored footage before the cue doesn't matter.
  "rre..", 0  => :known(2)  // Nor does any after the meal has started.
  "r.ee", 2   => :known(0)
  "ee.ee", 1  => :unknown
  "errr.", 1  => :unknown
  "e.rrr", 2  => :no_next_bout
  "rrrrr", 4  => :no_next_bout
}

test "each cue's delay is what a viewer would find" (stretches: Stretches, label: Label) {
  index = index_of(stretches)
  video = plain_frames.expand(stretches)
  cues = List.filled_by(video.size, frame => frame).reversed()
  expected = cues.map(cue => plain_frames.delay_from(video, cue, label))
  expect index.track(label.name).delays_from(cues) == expected
}

test "scoring the gaps never changes a delay that was given" (stretches: Stretches, truth: Label) {
  partial = index_of(stretches)
  filled = index_of(stretches.map(stretch => {
    plain_frames.Stretch {
      ..stretch,
      label: if stretch.label == :unscored { truth } else { stretch.label },
    }
  }))

  video = plain_frames.expand(stretches)
  for cue in 0..video.size {
    // A meal that's first seen at the cue is taken to start there (see README.md).
    if video[cue] == :eating and video.get(cue - 1) == Label.unscored { continue }
    delay = partial.track("eating").delay_from(cue)
    if delay != :unknown { expect filled.track("eating").delay_from(cue) == delay }
  }
}

test "the average leaves out delays that are unknown or have no end" {
  index = drawn("rrer.rrerrrerr")
  summary = summarize(index.track("eating").delays_from([0, 3, 8, 12, 4]))
  expect summary == DelaySummary { known: 2, unknown: 2, no_next_bout: 1, known_frames: 5 }
  expect summary.mean() == 2.5
}

expect summarize([]).mean() is none
expect summarize([:unknown, :no_next_bout]).mean() is none

test "misses enter only the second mean, each at its own length" {
  summary = summarize([:miss(60), :known(50), :unknown, :miss(280), :no_next_bout, :known(0)])
  expect (summary.known, summary.unknown, summary.no_next_bout, summary.misses) == (2, 1, 1, 2)
  expect summary.mean() == 25.0 and summary.mean_with_misses() == 97.5
}

expect summarize([:miss(60)]).mean() is none
expect summarize([:known(7)]).mean_with_misses() == 7.0
expect summarize([:unknown, :no_next_bout]).mean_with_misses() is none

test "delays that are under way are counted apart, and enter neither mean" {
  others: List<Delay> = [:known(10), :miss(60), :unknown, :no_next_bout]
  summary = summarize(others + [:under_way, :under_way])
  expect summary == DelaySummary { ..summarize(others), under_way: 2 }
  expect summary.mean() == 10.0 and summary.mean_with_misses() == 35.0
}

expect summarize([:under_way]).mean() is none
expect summarize([:under_way]).mean_with_misses() is none

test "the longest delays can be averaged" {
  var builder = Builder(behaviors)
  builder.add("resting", Int.max_value() - 1)
  builder.add("eating", 1)
  index = builder.finish()
  expect summarize(index.track("eating").delays_from([0, 0])).mean() == F64(Int.max_value() - 1)
}

test "a cue outside the recording is refused" {
  cue = each(-1, 3, Int.max_value())
  index = drawn("rre")
  expect index.track("eating").delays_from([0, cue]) fails :cue_outside_recording(cue)
}
