// The sizes that README.md gives, and the memory that each call asks for.

import random
import sim
import ../bouts { Builder, Criterion, Index, cross_check, disagreements, unscored }
import ./helpers/plain_frames { Label }
import ./helpers/recordings { numbered }

// Labels and lengths are drawn evenly. The answer is to one decimal place.
fn bytes_a_bout(behaviors: Size, mean_frames: Int) -> Text {
  names = numbered(behaviors)
  var builder = Builder(names), rng = random.new(1)
  for _ in 0..100_000 {
    code = rng.below(behaviors + 1)
    label = if code < behaviors { names[code] } else { unscored }
    builder.add(label, 1 + rng.below(2 * mean_frames - 1))
  }

  index = builder.finish()
  (F64(index.size_in_bytes()) / F64(index.bout_count())).to_fixed(1)
}

test bytes_a_bout {
  3, 40     => "3.1"
  3, 3000   => "4.1"
  8, 40     => "3.6"
  8, 3000   => "4.7"
  14, 40    => "4.2"
  14, 3000  => "5.3"
  15, 40    => "5.1"
  15, 3000  => "7.7"
  300, 40   => "6.3"
  300, 3000 => "9.0"
}

fn bytes_for(bout_count: Int, frames_in_each: Int) -> Int {
  var builder = Builder(recordings.behaviors)
  for bout in 0..bout_count { builder.add(Label.all[bout % 4].name, frames_in_each) }
  builder.finish().size_in_bytes()
}

test "bouts that are a billion times longer take under twelve more bytes each" {
  short = bytes_for(10_000, 30)
  expect short < 10_000 * 4
  expect bytes_for(10_000, 30_000_000_000) < short + 10_000 * 12
}

// Each frame is a bout, whose label is drawn evenly from the others.
fn flickering(names: [Str], frames: Int, seed: Int) -> Index {
  var builder = Builder(names), rng = random.new(seed), code = 0
  for _ in 0..frames {
    code = (code + 1 + rng.below(names.size)) % (names.size + 1)
    builder.add(names.get(code) else unscored, 1)
  }

  builder.finish()
}

// Building asks for the most, which is about 1,300 bytes a label.
fn expect_linear<E>(labels: Int, bouts: Int, work: fn() fails E) fails E {
  expect sim.bytes_allocated(work) <= 8000 + 1450 * labels + 200 * bouts
}

fn expect_linear_calls(behaviors: (Size, Size), frames: Int, start: Int, end: Int) {
  names = numbered(max(behaviors.0, behaviors.1))
  expect_linear(names.size, frames, () => { _ = flickering(names, frames, 0) })

  first = flickering(names[..behaviors.0], frames, 1)
  expect_linear(behaviors.0, 0, () => { _ = first.totals(start, end) })
  expect_linear(0, 0, () => {
    track = first.track(names[0])
    _ = (first.bout_at(start), first.bouts_in(start, end).count())
    _ = (track.frames_in(start, end), track.bouts_in(start, end).count())
    _ = (track.frame(track.frames_before(start)), track.bout(track.bouts_before(start)))
    if start < frames {
      _ = (track.delay_from(start), track.delay_in_trial(start, frames))
      _ = (track.delay_in_strict_trial(start, 1), track.delay_in_strict_trial(start, frames))
    }
  })

  criteria = names[..behaviors.0].map(behavior => Criterion { behavior, longest_pause: 1 })
  expect_linear(2 * behaviors.0, frames, () => { _ = first.clean(criteria) })

  second = flickering(names[..behaviors.1], frames, 2)
  expect_linear(0, 0, () => { _ = disagreements(first, second, start, end).count() })
  expect_linear(behaviors.0 + behaviors.1, 2 * (end - start), () => {
    _ = cross_check(first, second, start, end).kappa()
  })
}

// Sizes are drawn as powers of two, so that large ones come up often.
type Power = Int where 0 <= it <= 11

test "a call's memory grows no faster than its labels and bouts" (
  a: Power,
  b: Power,
  lead: Power,
  length: Power,
) {
  (start, end) = ((1 << lead) - 1, (1 << lead) + (1 << length) - 2)
  expect_linear_calls((1 << a, 1 << b), end + start, start, end)
}

// A call that visited each pair of labels would run out of time, even if it kept none of them.
test "every call answers with 50,000 behaviors" {
  expect_linear_calls((50_000, 50_000), 1000, 100, 900)
}

test "a minute's cross-check doesn't pay for a million pairs of labels that aren't in it" {
  names = numbered(1000)
  var builder = Builder(names)
  for name in names[..45] { builder.add(name, 40) }
  index = builder.finish()
  bytes = sim.bytes_allocated(() => { expect cross_check(index, index, 0, 1800).kappa() == 1.0 })
  expect bytes < 500_000
}

// Reading ahead from each bout for the next of its behavior would take billions of steps here.
test "cleaning is quick when 50,000 behaviors each have a pause that's just too long" {
  names = numbered(50_000)
  var builder = Builder(names)
  for name in names + names + names { builder.add(name, 1) }
  criteria = names.map(behavior => Criterion { behavior, longest_pause: names.size - 2 })
  expect builder.finish().clean(criteria).index.bout_count() == 150_000
}

// It builds an index for each of its two steps. A plain list of the bouts would take far more.
test "cleaning asks for hardly more memory than building twice" {
  names: List<Str> = ["resting", "grooming", "eating"]
  building = sim.bytes_allocated(() => { _ = flickering(names, 100_000, 1) })
  index = flickering(names, 100_000, 1)
  criteria = names.map(behavior => Criterion { behavior, shortest_bout: 1, longest_pause: 1 })
  for given in [criteria, []] {
    expect sim.bytes_allocated(() => { _ = index.clean(given) }) <= 2 * building + 1000
  }
}
