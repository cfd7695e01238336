// Compares an index's answers with those of the plain version on bouts.

import ../../bouts { Bout, CrossCheck, Disagreement, Index, unscored }
import ./plain_bouts { frames_of }

// Asks about both ends of every bout.
pub fn expect_each_bout(index: Index, video: [Bout]) {
  expect index.bouts_in(0, index.frames).list() == video and index.bout_count() == video.size
  for label in index.labels {
    track = index.track(label)
    var frames = 0, number = 0
    for bout in video.filter(bout => bout.label == label) {
      last = bout.frames() - 1
      expect index.bout_at(bout.start) == bout and index.bout_at(bout.end - 1) == bout
      expect track.bout(number) == bout
      expect track.frame(frames) == bout.start and track.frame(frames + last) == bout.end - 1
      expect track.frames_before(bout.start) == frames
      expect track.frames_before(bout.end) == frames + last + 1
      expect track.bouts_before(bout.start) == number
      expect track.bouts_before(bout.start + 1) == number + 1
      frames += bout.frames()
      number += 1
    }

    expect track.frames() == frames and track.bout_count() == number
    expect track.frame(frames) is none and track.bout(number) is none
  }
}

pub fn expect_window(index: Index, video: [Bout], start: Int, end: Int) {
  inside = plain_bouts.bouts_in(video, start, end)
  totals = index.totals(start, end)
  expect index.bouts_in(start, end).list() == inside
  expect totals.sum(total => total.frames) == end - start
  for code, label in index.labels {
    track = index.track(label)
    own = inside.filter(bout => bout.label == label)
    frames = own.sum(bout => bout.frames())
    expect totals[code].frames == frames and track.frames_in(start, end) == frames
    expect track.bouts_in(start, end).list() == own
    if start < index.frames {
      expect track.delay_from(start) == plain_bouts.delay_from(video, label, start)
    }

    if start < end {
      expect track.delay_in_trial(start, end - start)
        == plain_bouts.delay_in_trial(video, label, start, end)

      // Most windows have unscored footage, so this also tries a trial that ends with its first
      // bout.
      for stop in [end, inside[0].end] {
        expect track.delay_in_strict_trial(start, stop - start)
          == plain_bouts.delay_in_strict_trial(video, label, start, stop)
      }
    }
  }
}

pub fn expect_summary(check: CrossCheck, pieces: [Disagreement], first_names: [Str]) {
  scored = pieces.filter(it => it.first != unscored and it.second != unscored)
  agreed = frames_of(scored.filter(it => it.first == it.second))
  expect check.agreed == agreed
  expect check.unscored == frames_of(pieces) - frames_of(scored)
  if scored.is_empty() {
    expect check.agreement() is none
  } else {
    expect check.agreement() == F64(agreed) / F64(frames_of(scored))
  }

  if plain_bouts.kappa(scored, first_names) is some(kappa) {
    expect check.kappa() is some(actual) and (actual - kappa).abs() < 1e-12
  } else {
    expect check.kappa() is none
  }
}
