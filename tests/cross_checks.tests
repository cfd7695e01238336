import ../bouts { Builder, Disagreement, cross_check, disagreements, unscored }
import ./helpers/plain_frames { Label, Stretch, Stretches }
import ./helpers/recordings { behaviors, drawn, index_of, numbered, recording }

test "every window's cross-check matches a plain count" (these: Stretches, those: Stretches) {
  (first, second) = (plain_frames.expand(these), plain_frames.expand(those))
  first_index = index_of(these)

  // The second labeling lists its behaviors in another order, with one more.
  var builder = Builder(["eating", "digging", "resting", "grooming"])
  for stretch in those { builder.add(stretch.label.name, stretch.frames) }
  second_index = builder.finish()

  for (start, end) in plain_frames.all_windows(min(first.size, second.size)) {
    check = cross_check(first_index, second_index, start, end)
    pairs = List.filled_by(end - start, at => (first[start + at], second[start + at]))
    scored = pairs.filter(((a, b)) => a != :unscored and b != :unscored)
    expect check.agreed == scored.count(((a, b)) => a == b)
    expect check.disagreed == scored.count(((a, b)) => a != b)
    expect check.agreed + check.disagreed + check.unscored == end - start
    for a in Label.all {
      for b in Label.all {
        expect check.frames(a.name, b.name) == pairs.count(pair => pair == (a, b))
      }
    }

    if plain_frames.kappa(scored) is some(kappa) {
      expect check.kappa() is some(actual) and (actual - kappa).abs() < 1e-12
    } else {
      expect check.kappa() is none
    }

    found = disagreements(first_index, second_index, start, end).list()
    expect found == plain_frames.disagreements(first, second, start, end)
  }
}

test "a textbook example has an agreement of 0.7 and a kappa of 0.4" {
  first = drawn("g".repeat(25) + "r".repeat(25) + "..g")
  second = drawn("g".repeat(20) + "r".repeat(5) + "g".repeat(10) + "r".repeat(15) + "r..")
  check = cross_check(first, second, 0, 53)
  expect (check.agreed, check.disagreed, check.unscored) == (35, 15, 3)
  expect check.agreement() == 0.7 and check.kappa() == 0.4
  expect check.frames("grooming", "resting") == 5 and check.frames("resting", "grooming") == 10
}

test "footage that neither scored isn't agreement" {
  index = drawn("...")
  check = cross_check(index, index, 0, 3)
  expect check.unscored == 3 and check.agreement() is none and check.kappa() is none
}

// With more than 14 behaviors on either side, other code compares the labels.
test "unscored footage is neither agreement nor disagreement, however many behaviors there are" {
  extra = numbered(40)
  counts = [each(0, 11, 12, 40), each(0, 11, 12, 40)]
  labelings = [
    [unscored, unscored, "eating", "eating", "resting"],
    [unscored, "eating", unscored, "eating", "eating"],
  ]

  indexes = List.filled_by(2, side => {
    var builder = Builder(extra[..counts[side]] + behaviors)
    for at, label in labelings[side] { builder.add(label, 1 << at) }
    builder.finish()
  })

  check = cross_check(indexes[0], indexes[1], 0, 31)
  expect (check.agreed, check.disagreed, check.unscored) == (8, 16, 1 + 2 + 4)
  expect check.agreement() == 8.0 / 24.0 and check.kappa() == 0.0
  expect disagreements(indexes[0], indexes[1], 0, 31).list()
    == [Disagreement { first: "resting", second: "eating", start: 15, end: 31 }]
}

test "a behavior that only one labeling has is a disagreement" {
  var builder = Builder(["digging", "resting"])
  builder.add("digging", 2)
  builder.add("resting", 2)
  (first, second) = (builder.finish(), drawn("rrrr"))
  check = cross_check(first, second, 0, 4)
  expect check.frames("digging", "resting") == 2 and check.disagreed == 2 and check.kappa() == 0.0
  expect check.frames("resting", "digging") fails :unknown_label("digging")
}

test "names that differ only in case disagree" {
  first = recording("resting 10, eating 10", ["resting", "eating"])
  second = recording("resting 10, Eating 10", ["Eating", "resting"])
  check = cross_check(first, second, 0, 20)
  expect (check.agreed, check.disagreed) == (10, 10)
  expect check.agreement() == 0.5 and check.kappa() == 1.0 / 3.0
  expect disagreements(first, second, 0, 20).list()
    == [Disagreement { first: "eating", second: "Eating", start: 10, end: 20 }]
}

test "the longest recordings can be cross-checked" {
  half = Int.max_value() / 2
  var first = Builder(behaviors), second = Builder(behaviors)
  for label in ["resting", "eating"] { first.add(label, half) }
  for label in ["eating", "resting"] { second.add(label, half) }
  expect cross_check(first.finish(), second.finish(), 0, 2 * half).kappa() == -1.0
}

test "disagreements can be looped over twice" {
  (first, second) = (drawn("rrg"), drawn("grr"))
  found = disagreements(first, second, 0, 3)
  var frames = 0
  for it in found { frames += it.end - it.start }
  for it in found { frames += it.end - it.start }
  expect frames == 4
}

test "the window has to be inside both recordings" {
  (long, short) = (drawn("rrg"), drawn("rr"))
  expect cross_check(long, short, 0, 3) fails :bad_window(_)
  expect disagreements(short, long, 0, 3) fails :bad_window(_)
}
