import ../bouts { Builder, Cleaned, Criterion, Index, cross_check, unscored }
import ./helpers/plain_frames { Stretch }
import ./helpers/recordings { behaviors, index_of, recording, written }
import ./helpers/plain_cleaning { expect_same_cleaning }

const with_walking: List<Str> = ["resting", "walking", "grooming", "eating"]

const all_ten: List<Criterion> =
  with_walking.map(behavior => Criterion { behavior, shortest_bout: 10 })

const zeros: List<Int> = [0, 0, 0, 0]

// The counts of resting, walking, grooming and eating.
fn short_bouts(cleaned: Cleaned) -> List<Int> { cleaned.report.map(row => row.short_bouts) }

fn bridged_pauses(cleaned: Cleaned) -> List<Int> { cleaned.report.map(row => row.bridged_pauses) }

test "a series of short bouts takes the behavior before it, and the original is unchanged" {
  original = recording(
    "resting 100, eating 2, resting 50, eating 10, grooming 1, walking 9, grooming 40",
    with_walking,
  )
  cleaned = original.clean(all_ten)
  expect written(cleaned.index) == "resting 152, eating 20, grooming 40"
  expect short_bouts(cleaned) == [0, 1, 1, 1] and bridged_pauses(cleaned) == zeros
  expect cleaned.index.track("eating").delay_from(0) == :known(152)
  expect original.track("eating").delay_from(0) == :known(100)
  check = cross_check(original, cleaned.index, 0, 212)
  expect (check.agreed, check.disagreed, check.unscored) == (200, 12, 0)
}

test "a series that starts the recording or follows unscored footage takes the behavior after it" {
  original = recording(
    "eating 3, grooming 2, resting 50, eating 4, unscored 5, eating 4, walking 30",
    with_walking,
  )
  cleaned = original.clean(all_ten)
  expect written(cleaned.index) == "resting 59, unscored 5, walking 34"
  expect short_bouts(cleaned) == [0, 0, 1, 3] and bridged_pauses(cleaned) == zeros
  expect original.track("eating").delay_from(10) == :known(45)
  expect cleaned.index.track("eating").delay_from(10) == :unknown
}

test "a series with a behavior on neither side becomes unscored" {
  original =
    recording("resting 20, unscored 5, eating 3, grooming 4, unscored 6, eating 20", with_walking)
  cleaned = original.clean(all_ten)
  expect written(cleaned.index) == "resting 20, unscored 18, eating 20"
  expect cleaned.index.bout_count() == 3
  expect short_bouts(cleaned) == [0, 0, 1, 1] and bridged_pauses(cleaned) == zeros
  expect written(recording("eating 9", with_walking).clean(all_ten).index) == "unscored 9"
}

const meals: Str =
  "eating 50, walking 10, grooming 20, eating 50, resting 31, eating 50, unscored 1, eating 50"

test "a pause is bridged unless it's too long or has unscored footage" {
  original = recording(meals, with_walking)
  cleaned = original.clean([Criterion { behavior: "eating", longest_pause: 30 }])
  expect written(cleaned.index) == "eating 130, resting 31, eating 50, unscored 1, eating 50"
  expect short_bouts(cleaned) == zeros and bridged_pauses(cleaned) == [0, 0, 0, 1]
  expect original.track("eating").delay_from(55) == :known(25)
  expect cleaned.index.track("eating").delay_from(55) == :known(106)
}

test "the earlier of two overlapping pauses wins, whatever the order of the criteria" {
  names: List<Str> = each(["eating", "grooming"], ["grooming", "eating"])
  original = recording(
    "grooming 20, eating 20, grooming 20, eating 20, resting 30, eating 20, walking 5, eating 20",
    with_walking,
  )
  cleaned = original.clean(names.map(behavior => Criterion { behavior, longest_pause: 30 }))
  expect written(cleaned.index) == "grooming 60, eating 95"
  expect short_bouts(cleaned) == zeros and bridged_pauses(cleaned) == [0, 0, 1, 2]
}

test "short bouts go before pauses are bridged, and cleaning again changes nothing" {
  criteria = [Criterion { behavior: "eating", shortest_bout: 10, longest_pause: 30 }]
  nibbles = "resting 100, eating 6, resting 20, eating 6, resting 100"
  original =
    recording("{nibbles}, eating 40, resting 20, eating 5, resting 20, eating 40", with_walking)
  cleaned = original.clean(criteria)
  expect written(cleaned.index) == "resting 232, eating 40, resting 45, eating 40"
  expect short_bouts(cleaned) == [0, 0, 0, 3] and bridged_pauses(cleaned) == zeros
  again = cleaned.index.clean(criteria)
  expect written(again.index) == written(cleaned.index)
  expect short_bouts(again) == zeros and bridged_pauses(again) == zeros
}

test "a flickering meal is lost, unless its pauses are bridged first" {
  original =
    recording("resting 100, {"eating 9, grooming 1, ".repeat(10_800)}resting 100", with_walking)
  criteria = [Criterion { behavior: "eating", shortest_bout: 10, longest_pause: 60 }]
  expect written(original.clean(criteria).index) == "resting 109, grooming 107991, resting 100"
  bridged = original.clean([Criterion { behavior: "eating", longest_pause: 1 }]).index
  expect written(bridged.clean(criteria).index)
    == "resting 100, eating 107999, grooming 1, resting 100"
}

test "bouts and pauses of a trillion frames are cleaned at once" {
  long = 1_000_000_000_000
  cleaned = recording("eating {long}, walking 2, resting {long}, eating {long}", with_walking)
    .clean([
      Criterion { behavior: "walking", shortest_bout: 3 },
      Criterion { behavior: "eating", longest_pause: Int.max_value() },
    ])
  expect written(cleaned.index) == "eating 3000000000002"
  expect short_bouts(cleaned) == [0, 1, 0, 0] and bridged_pauses(cleaned) == [0, 0, 0, 1]
}

test "with no criteria, a recording comes back with the same bouts" {
  cleaned = recording(meals, with_walking).clean([])
  expect written(cleaned.index) == meals
  expect short_bouts(cleaned) == zeros and bridged_pauses(cleaned) == zeros
}

test "a recording of no frames comes back with no frames" {
  cleaned = Builder(with_walking).finish().clean(all_ten[..each(0, 4)])
  expect cleaned.index.frames == 0 and cleaned.index.bout_count() == 0
  expect short_bouts(cleaned) == zeros and bridged_pauses(cleaned) == zeros
}

test "bad criteria are refused by name, even for a recording of no frames" {
  index = if each(true, false) {
    Builder(with_walking).finish()
  } else {
    recording("eating 9", with_walking)
  }

  (resting, eating) = (Criterion { behavior: "resting" }, Criterion { behavior: "eating" })
  expect index.clean([resting, Criterion { behavior: "Eating" }]) fails :unknown_label("Eating")
  expect index.clean([resting, Criterion { behavior: unscored }]) fails :not_a_behavior("unscored")
  expect index.clean([eating, resting, eating]) fails :duplicate_criterion("eating")
  (shortest_bout, longest_pause) = each((-1, 0), (0, -1))
  negative = Criterion { behavior: "eating", shortest_bout, longest_pause }
  expect index.clean([resting, negative]) fails :negative_criterion("eating")
}

test "criteria are refused for their first fault" {
  index = recording("eating 9")
  negative = Criterion { behavior: "eating", shortest_bout: -1 }
  unlisted = Criterion { behavior: "digging" }
  expect index.clean([negative, unlisted]) fails :negative_criterion("eating")
  expect index.clean([unlisted, negative]) fails :unknown_label("digging")
}

// About as long as a generated bout or pause, so that many are right at their limit.
type Limit = Int where 0 <= it <= 8

test "cleaning matches the plain version" (stretches: List<Stretch>, limits: [(Limit, Limit); 3]) {
  criteria = List.filled_by(3, code => {
    (shortest_bout, longest_pause) = limits[code]
    Criterion { behavior: behaviors[code], shortest_bout, longest_pause }
  })

  expect_same_cleaning(index_of(stretches), criteria)
}

test "every recording of six frames matches the plain version" {
  criteria = [
    Criterion { behavior: "eating", shortest_bout: each(0, 2), longest_pause: 2 },
    Criterion { behavior: "grooming", longest_pause: 3 },
    Criterion { behavior: "resting", shortest_bout: each(0, 2) },
  ]

  for number in 0..1 << 12 {
    stretches = List.filled_by(6, frame => {
      Stretch { label: plain_frames.Label.all[(number >> (2 * frame)) & 3], frames: 1 }
    })

    expect_same_cleaning(index_of(stretches), criteria)
  }
}
