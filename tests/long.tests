// Recordings that are too long to expand into frames, compared with a plain list of their bouts.

import random
import ../bouts {
  Bout, Builder, Criterion, CrossCheck, Disagreement, Index, cross_check, disagreements, unscored,
}
import ./helpers/plain_bouts { frames_of, is_disagreement }
import ./helpers/plain_cleaning { expect_same_cleaning }

const texts: List<Text> = List.filled_by(40, code => "b".repeat(code % 20) + "{code}")

// A run of stretches that are each up to 2^scale frames, and have some of the labels.
data Phase { stretches: u8, scale: Int, labels: u8 } where 0 <= scale <= 48
type Phases = List<Phase> where it.size <= 6

fn plain_video(names: [Str], phases: [Phase], seed: Int) -> List<Bout> {
  var rng = random.new(seed), video = List<Bout>(), start = 0
  for phase in phases {
    for _ in 0..phase.stretches {
      label = names.get(rng.below(Int(phase.labels) + 2) % (names.size + 1) - 1) else unscored
      end = start + 1 + rng.below(1 << phase.scale)
      if video.last()?.label != label { video.push(Bout { label, start, end }) }
      video[video.size - 1].end = end
      start = end
    }
  }

  video
}

fn index_of(names: [Str], video: [Bout]) -> Index {
  var builder = Builder(names)
  for bout in video { builder.add(bout.label, bout.frames()) }
  builder.finish()
}

// Asks about both ends of every bout.
fn expect_each_bout(index: Index, video: [Bout]) {
  expect index.bouts_in(0, index.frames).list() == video and index.bout_count() == video.size
  for label in index.labels {
    track = index.track(label)
    var frames = 0, number = 0
    for bout in video.filter(bout => bout.label == label) {
      last = bout.frames() - 1
      expect index.bout_at(bout.start) == bout and index.bout_at(bout.end - 1) == bout
      expect track.bout(number) == bout
      expect track.frame(frames) == bout.start and track.frame(frames + last) == bout.end - 1
      expect track.frames_before(bout.start) == frames
      expect track.frames_before(bout.end) == frames + last + 1
      expect track.bouts_before(bout.start) == number
      expect track.bouts_before(bout.start + 1) == number + 1
      frames += bout.frames()
      number += 1
    }

    expect track.frames() == frames and track.bout_count() == number
    expect track.frame(frames) is none and track.bout(number) is none
  }
}

// Half of a window's edges are at the edges of bouts.
fn any_edge(edit rng: random.Rng, video: [Bout]) -> Int {
  bout = rng.choice(video) else return 0
  [bout.start, bout.end, bout.end - 1, bout.start + rng.below(bout.frames())][rng.below(4)]
}

fn expect_window(index: Index, video: [Bout], start: Int, end: Int) {
  inside = plain_bouts.bouts_in(video, start, end)
  totals = index.totals(start, end)
  expect index.bouts_in(start, end).list() == inside
  expect totals.sum(total => total.frames) == end - start
  for code, label in index.labels {
    track = index.track(label)
    own = inside.filter(bout => bout.label == label)
    frames = own.sum(bout => bout.frames())
    expect totals[code].frames == frames and track.frames_in(start, end) == frames
    expect track.bouts_in(start, end).list() == own
    if start < index.frames {
      expect track.delay_from(start) == plain_bouts.delay_from(video, label, start)
    }

    if start < end {
      expect track.delay_in_trial(start, end - start)
        == plain_bouts.delay_in_trial(video, label, start, end)

      // Most windows have unscored footage, so this also tries a trial that ends with its first
      // bout.
      for stop in [end, inside[0].end] {
        expect track.delay_in_strict_trial(start, stop - start)
          == plain_bouts.delay_in_strict_trial(video, label, start, stop)
      }
    }
  }
}

fn expect_matches(behaviors: Size, phases: [Phase], seed: Int) {
  names = texts[..behaviors].map(text => text[..])
  video = plain_video(names, phases, seed)
  index = index_of(names, video)
  expect_each_bout(index, video)
  expect_window(index, video, 0, index.frames)
  var rng = random.new(seed)
  for _ in 0..8 {
    (a, b) = (any_edge(edit rng, video), any_edge(edit rng, video))
    expect_window(index, video, min(a, b), max(a, b))
  }
}

fn expect_summary(check: CrossCheck, pieces: [Disagreement], first_names: [Str]) {
  scored = pieces.filter(it => it.first != unscored and it.second != unscored)
  agreed = frames_of(scored.filter(it => it.first == it.second))
  expect check.agreed == agreed
  expect check.unscored == frames_of(pieces) - frames_of(scored)
  if scored.is_empty() {
    expect check.agreement() is none
  } else {
    expect check.agreement() == F64(agreed) / F64(frames_of(scored))
  }

  if plain_bouts.kappa(scored, first_names) is some(kappa) {
    expect check.kappa() is some(actual) and (actual - kappa).abs() < 1e-12
  } else {
    expect check.kappa() is none
  }
}

fn expect_cross_checks(behaviors: (Size, Size), these: [Phase], those: [Phase], seed: Int) {
  first_names = texts[..behaviors.0].map(text => text[..])
  second_names = texts[..behaviors.1].map(text => text[..]).reversed()
  (a, b) = (plain_video(first_names, these, seed), plain_video(second_names, those, seed + 1))
  (first, second) = (index_of(first_names, a), index_of(second_names, b))
  frames = min(first.frames, second.frames)
  var rng = random.new(seed), edges: List<Int> = [0, frames]
  for video in [a, b] {
    edges.push(any_edge(edit rng, plain_bouts.bouts_in(video, 0, frames)))
  }

  edges.sort()
  for (from, to) in [(0, 3), (1, 2), (0, 1), (2, 3)] {
    (start, end) = (edges[from], edges[to])
    check = cross_check(first, second, start, end)
    var cells = Map<(Text, Text), Int>(), different = List<Disagreement>()
    pieces =
      plain_bouts.overlay(plain_bouts.bouts_in(a, start, end), plain_bouts.bouts_in(b, start, end))
    for it in pieces {
      cells.get_or_insert((it.first, it.second), 0) += it.end - it.start
      if is_disagreement(it) { different.push(it) }
    }

    for (row, column), expected in cells { expect check.frames(row, column) == expected }
    expect check.agreed + check.disagreed + check.unscored == end - start
    expect check.disagreed == different.sum(it => it.end - it.start)
    expect disagreements(first, second, start, end).list() == different
    expect_summary(check, pieces, first_names)
  }
}

test "a long recording matches a plain list of bouts" (behaviors: u8, phases: Phases, seed: u32) {
  expect_matches(behaviors % 24, phases, seed)
}

test "long labelings are cross-checked" (a: u8, b: u8, these: Phases, those: Phases, seed: u32) {
  expect_cross_checks((a % 20, b % 20), these, those, seed)
}

test "a long recording is cleaned into an ordinary index" (count: u8, phases: Phases, seed: u32) {
  names = texts[..count % 24].map(text => text[..])
  video = plain_video(names, phases, seed)
  var rng = random.new(seed)
  criteria = names.map(behavior => {
    frames = rng.choice(video)?.frames() else 0
    Criterion {
      behavior,
      shortest_bout: rng.below(2) * frames,
      longest_pause: rng.below(20) * frames,
    }
  })

  index = index_of(names, video)
  expect_same_cleaning(index, criteria)
  cleaned = index.clean(criteria).index
  bouts = cleaned.bouts_in(0, cleaned.frames).list()
  expect_each_bout(cleaned, bouts)
  expect_window(cleaned, bouts, any_edge(edit rng, video), cleaned.frames)
}

// With 14 behaviors, every code is in use but the one for a block's empty slots.
test "a recording can end at a block's end, or on either side of it" {
  names = texts[..each(1, 14, 15)].map(text => text[..])
  labels = names + [unscored]
  video = List.filled_by(each(63, 64, 65, 128, 512, 513), number => {
    Bout { label: labels[number % labels.size], start: 2 * number, end: 2 * number + 2 }
  })

  index = index_of(names, video)
  expect_each_bout(index, video)
  for start in index.frames - 4..=index.frames { expect_window(index, video, start, index.frames) }
  expect cross_check(index, index, 0, index.frames).disagreed == 0
  expect disagreements(index, index, 0, index.frames).count() == 0
}

test "short bouts can carry on past the last frame that fits in 32 bits" {
  names = texts[..8].map(text => text[..])
  pause = (1 << 32) - each(1, 3000)
  videos = List.filled_by(2, seed => {
    short = plain_video(names, [Phase { stretches: 255, scale: 6, labels: 200 }], seed)
    later = short.map(bout => Bout { ..bout, start: bout.start + pause, end: bout.end + pause })
    label = if later[0].label == unscored { names[0] } else { unscored }
    [Bout { label, start: 0, end: pause }] + later
  })

  (first, second) = (index_of(names, videos[0]), index_of(names, videos[1]))
  expect_each_bout(first, videos[0])
  expect_window(first, videos[0], pause - 1, first.frames - 1)
  expected = plain_bouts.overlay(videos[0], videos[1]).filter(is_disagreement)
  expect disagreements(first, second, 0, min(first.frames, second.frames)).list() == expected
}

// Nothing is proved about a call that panics or never ends, as one that overflowed or went through
// the frames would.
test "every call answers on a recording of no frames, or as many as an Int can count" {
  names = texts[..each(2, 14, 15, 40)].map(text => text[..])
  (last, count) = (Int.max_value(), each(0, 1, 2, 64, 65, 200))
  labels = [names[0], unscored, names[names.size - 1]]

  // One bout takes all the frames that the others leave.
  long = each(0, count / 2, count - 1)
  edges = List.filled_by(count + 1, at => if at <= max(long, 0) { at } else { last - count + at })
  video = List.filled_by(count, at => {
    Bout { label: labels[at % 3], start: edges[at], end: edges[at + 1] }
  })

  index = index_of(names, video)
  expect_each_bout(index, video)
  for start in [0, index.frames / 2, max(index.frames - 1, 0), index.frames] {
    expect_window(index, video, start, index.frames)
  }

  check = cross_check(index, index, 0, index.frames)
  expect_summary(check, plain_bouts.overlay(video, video), names)
  expect disagreements(index, index, 0, index.frames).count() == 0
  for (shortest_bout, longest_pause) in [(0, last), (2, last), (last, 0)] {
    expect_same_cleaning(index, names.map(behavior => Criterion {
      behavior,
      shortest_bout,
      longest_pause,
    }))
  }
}

// Thousands of short bouts, with sleeps, an outage, and a while in which most labels are missing.
fn busy_phases(scale: Int, outage_scale: Int) -> List<Phase> {
  busy = List.filled(4, Phase { stretches: 255, scale, labels: 200 })
  sleeps = Phase { stretches: 5, scale: 16, labels: 200 }
  outage = Phase { stretches: 2, scale: outage_scale, labels: 0 }
  busy + [sleeps] + List.filled(12, Phase { stretches: 255, scale, labels: 0 }) + [outage] + busy
}

test "thousands of bouts match a plain list" {
  (behaviors, scale, outage) =
    each((8, 6, 24), (14, 0, 0), (15, 0, 0), (16, 6, 24), (3, 11, 0), (8, 6, 40))
  expect_matches(behaviors, busy_phases(scale, outage), 1)
}

test "thousands of bouts are cross-checked" {
  behaviors = each((8, 8), (14, 14), (15, 15), (3, 16), (16, 3))
  (first, second) = each((6, 6), (0, 0), (1, 7), (7, 1), (16, 16))
  expect_cross_checks(behaviors, busy_phases(first, 26), busy_phases(second, 26), 1)
}
