import ../bouts { BadWindow, Bout, Builder, Problem, unscored }
import ./helpers/plain_frames { Stretches }
import ./helpers/recordings { drawn, index_of }

test "each frame is found in its whole bout" (stretches: Stretches) {
  index = index_of(stretches)
  video = plain_frames.expand(stretches)
  expected = plain_frames.bouts_in(video, 0, video.size)
  expect index.frames == video.size and index.bout_count() == expected.size
  for frame in -1..=video.size {
    expect index.bout_at(frame) == expected.first_where(bout => bout.start <= frame < bout.end)
  }
}

test "every window lists the bouts that its frames make" (stretches: Stretches) {
  index = index_of(stretches)
  video = plain_frames.expand(stretches)
  for (start, end) in plain_frames.all_windows(video.size) {
    expect index.bouts_in(start, end).list() == plain_frames.bouts_in(video, start, end)
  }
}

test "bouts that cross a window's edges are cut to it" {
  expect drawn("rrrgg.eee").bouts_in(2, 7).list() == [
    Bout { label: "resting", start: 2, end: 3 },
    Bout { label: "grooming", start: 3, end: 5 },
    Bout { label: unscored, start: 5, end: 6 },
    Bout { label: "eating", start: 6, end: 7 },
  ]
}

test "a window that runs backward or leaves the recording is refused" {
  (start, end) = each((-1, 2), (0, 4), (2, 1), (4, 4), (Int.min_value(), Int.max_value()))
  refusal = Problem.bad_window(BadWindow { start, end, frames: 3 })
  expect drawn("rgg").bouts_in(start, end) fails refusal
}

test "a name can't be used twice" {
  expect Builder(["eating", "eating"]) fails :duplicate_label("eating")
  expect Builder(["eating", unscored]) fails :duplicate_label("unscored")
}

test "a behavior can't be named unscored, however it's capitalized" {
  name = each("Unscored", "UNSCORED", "unScored")
  expect Builder(["resting", "eating", name]) fails :reserved_label(name)
}

test "other names are compared exactly" {
  var builder = Builder(["eating", "Eating", "unscored_2"])
  expect builder.add("Unscored", 1) fails :unknown_label("Unscored")
  expect builder.add_at("Unscored", 0, 1) fails :unknown_label("Unscored")
  expect builder.finish().labels == ["eating", "Eating", "unscored_2", "unscored"]
}

test "a stretch that's refused changes nothing" {
  var builder = Builder(["eating"])
  builder.add("eating", 2)
  expect builder.add("eatng", 1) fails :unknown_label("eatng")
  expect builder.add(unscored, -1) fails :negative_length(-1)
  expect builder.add(unscored, Int.max_value() - 1) fails :too_many_frames
  builder.add("eating", 1)
  index = builder.finish()
  expect index.bouts_in(0, index.frames).list() == [Bout { label: "eating", start: 0, end: 3 }]
}

test "a recording can have as many frames as an Int can count, in a few bytes" {
  last = Int.max_value()
  var builder = Builder(["resting"])
  builder.add("resting", last - 1)
  builder.add(unscored, 1)
  index = builder.finish()
  expect index.bout_at(last - 2) == Bout { label: "resting", start: 0, end: last - 1 }
  expect index.bout_at(last - 1) == Bout { label: unscored, start: last - 1, end: last }
  expect index.bouts_in(last, last).count() == 0
  expect index.totals(1, last).map(total => total.frames) == [last - 2, 1]
  expect index.track(unscored).frame(0) == last - 1
  expect index.track(unscored).bout(0) == index.bout_at(last - 1)
  expect index.size_in_bytes() < 1000
}

test "a recording needs no behaviors" {
  var builder = Builder([])
  builder.add(unscored, 5)
  expect builder.finish().bout_at(4) == Bout { label: unscored, start: 0, end: 5 }
}

expect Bout { label: "eating", start: 4, end: 7 }.frames() == 3

fn message(problem: Problem) -> Text { "{problem}" }

test message {
  :duplicate_label("eating")                             => `there's already a label named "eating"`
  :reserved_label("Unscored")                            => `"Unscored" can't be a behavior, so label that footage "unscored"`
  :unknown_label("eatng")                                => `there's no label named "eatng"`
  :unknown_code(7)                                       => "7 is neither a behavior's position nor -1, for unscored"
  :negative_length(-2)                                   => "a stretch can't last -2 frames"
  :out_of_order(5)                                       => "the stretch at frame 5 starts before the recording's end"
  :too_many_frames                                       => "the recording has more frames than an Int can count"
  :bad_window(BadWindow { start: 2, end: 9, frames: 5 }) => "2..9 isn't a window of the frames 0..5"
  :cue_outside_recording(9)                              => "the cue at frame 9 is outside the recording"
}
