import ../bouts { BadWindow, Bout, Builder, Problem, unscored }
import ./helpers/plain_frames { Stretches }
import ./helpers/recordings { drawn, index_of }

test "each frame is found in its whole bout" (stretches: Stretches) {
  index = index_of(stretches)
  video = plain_frames.expand(stretches)
  expected = plain_frames.bouts_in(video, 0, video.size)
  expect index.frames == video.size and index.bout_count() == expected.size
  for frame in -1..=video.size {
    expect index.bout_at(frame) == expected.first_where(bout => bout.start <= frame < bout.end)
  }
}

test "every window lists the bouts that its frames make" (stretches: Stretches) {
  index = index_of(stretches)
  video = plain_frames.expand(stretches)
  for (start, end) in plain_frames.all_windows(video.size) {
    expect index.bouts_in(start, end).list() == plain_frames.bouts_in(video, start, end)
  }
}

test "bouts that cross a window's edges are cut to it" {
  expect drawn("rrrgg.eee").bouts_in(2, 7).list() == [
    Bout { label: "resting", start: 2, end: 3 },
    Bout { label: "grooming", start: 3, end: 5 },
    Bout { label: unscored, start: 5, end: 6 },
    Bout { label: "eating", start: 6, end: 7 },
  ]
}

test "a window that runs backward or leaves the recording is refused" {
  (start, end) = each((-1, 2), (0, 4), (2, 1), (4, 4), (Int.min_value(), Int.max_value()))
  refusal = Problem.bad_window(BadWindow { start, end, frames: 3 })
  expect drawn("rgg").bouts_in(start, end) fails refusal
}

test "a recording can have as many frames as an Int can count, in a few bytes" {
  last = Int.max_value()
  var builder = Builder(["resting"])
  builder.add("resting", last - 1)
  builder.add(unscored, 1)
  index = builder.finish()
  expect index.bout_at(last - 2) == Bout { label: "resting", start: 0, end: last - 1 }
  expect index.bout_at(last - 1) == Bout { label: unscored, start: last - 1, end: last }
  expect index.bouts_in(last, last).count() == 0
  expect index.totals(1, last).map(total => total.frames) == [last - 2, 1]
  expect index.track(unscored).frame(0) == last - 1
  expect index.track(unscored).bout(0) == index.bout_at(last - 1)
  expect index.size_in_bytes() < 1000
}

test "a recording needs no behaviors" {
  var builder = Builder([])
  builder.add(unscored, 5)
  expect builder.finish().bout_at(4) == Bout { label: unscored, start: 0, end: 5 }
}

expect Bout { label: "eating", start: 4, end: 7 }.frames() == 3
