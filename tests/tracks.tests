import ../bouts { Bout, Builder, Total, unscored }
import ./helpers/plain_frames { Label, Stretches }
import ./helpers/recordings { drawn, index_of, numbered, recording }

test "the totals of every window add up to its length" (stretches: Stretches) {
  index = index_of(stretches)
  for (start, end) in plain_frames.all_windows(index.frames) {
    expect index.totals(start, end).sum(total => total.frames) == end - start
  }
}

test "every window has the frames and bouts that a plain count finds" (stretches: Stretches) {
  index = index_of(stretches)
  video = plain_frames.expand(stretches)
  for (start, end) in plain_frames.all_windows(video.size) {
    inside = plain_frames.bouts_in(video, start, end)
    for code, label in Label.all {
      track = index.track(label.name)
      frames = video[start..end].count(other => other == label)
      expect track.frames_in(start, end) == frames
      expect index.totals(start, end)[code] == Total { label: label.name, frames }
      expect track.bouts_in(start, end).list() == inside.filter(bout => bout.label == label.name)
    }
  }
}

test "rank and select agree with a plain count" (stretches: Stretches, label: Label) {
  index = index_of(stretches)
  video = plain_frames.expand(stretches)
  track = index.track(label.name)
  frames = List.filled_by(video.size, frame => frame).filter(frame => video[frame] == label)
  expected = plain_frames.bouts_in(video, 0, video.size).filter(bout => bout.label == label.name)
  expect track.frames() == frames.size and track.bout_count() == expected.size
  for number in -1..=video.size {
    expect track.frame(number) == frames.get(number)
    expect track.bout(number) == expected.get(number)
  }

  for end in 0..=video.size {
    expect track.frames_before(end) == frames.count(frame => frame < end)
    expect track.bouts_before(end) == expected.count(bout => bout.start < end)
  }
}

test "the hundredth grooming bout has 99 before it" {
  index = drawn("rrgg.".repeat(150))
  grooming = index.track("grooming")
  expect grooming.bout(99) == Bout { label: "grooming", start: 497, end: 499 }
  expect grooming.bouts_before(497) == 99
}

test "a window inside one bout gets just its own length" {
  index = drawn("rggggggr")
  expect index.totals(3, 5).map(total => total.frames) == [0, 2, 0, 0]
}

test "a misspelled label and a window outside the recording are refused" {
  index = drawn("rgg")
  expect index.track("groming") fails :unknown_label("groming")
  grooming = index.track("grooming")
  end = each(-1, 4)
  expect index.totals(0, end) fails :bad_window(_)
  expect grooming.frames_in(0, end) fails :bad_window(_)
  expect grooming.frames_before(end) fails :bad_window(_)
  expect grooming.bouts_before(end) fails :bad_window(_)
  expect grooming.bouts_in(0, end) fails :bad_window(_)
}

// A classifier of movement syllables has hundreds of labels, and some never come up.
test "hundreds of labels are kept apart" {
  names = numbered(300)
  codes = List.filled_by(3000, frame => (frame / 3).pow(2) % 301 - 1)
  var builder = Builder(names)
  builder.add_frames(codes)
  index = builder.finish()
  for frame, code in codes {
    expect index.bout_at(frame)?.label == if code == -1 { unscored } else { names[code] }
  }

  totals = index.totals(100, 2900)
  for code in -1..300 {
    expect totals[code.floor_mod(301)].frames == codes[100..2900].count(other => other == code)
  }
}

test "each of 2,000 behaviors has its own bouts and delays" {
  names = numbered(2000)
  round = names[..1999].map(name => "{name} 3").join(", ")
  index = recording(List.filled(50, round).join(", "), names)
  expect index.frames == 299_850 and index.bout_count() == 99_950
  for (code, fiftieth, delay) in [(0, 293_853, 0), (1000, 296_853, 3000), (1998, 299_847, 5994)] {
    track = index.track(names[code])
    expect track.frames() == 150 and track.bout(49)?.start == fiftieth
    expect track.delay_from(0) == :known(delay)
  }

  unused = index.track("b1999")
  expect unused.frames() == 0 and unused.bout(49) is none and unused.delay_from(0) == :no_next_bout
  expect index.track("b1000").delays_in_strict_trials([2990, 3001, 3003], 20)
    == [:known(10), :under_way, :miss(20)]
}
