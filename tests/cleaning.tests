import ../bouts { Builder, Cleaned, Criterion, Index, Problem, cross_check, unscored }
import ./plain { Stretch }
import ./plain_cleaning { expect_same_cleaning }

const behaviors: List<Str> = ["resting", "walking", "grooming", "eating"]

const all_ten: List<Criterion> =
  behaviors.map(behavior => Criterion { behavior, shortest_bout: 10 })

// Reads bouts such as "resting 100, eating 2".
fn recording(bouts: Text) -> Index {
  var builder = Builder(behaviors)
  for bout in bouts.split_text(", ") {
    (label, frames) = bout.cut(' ')
    builder.add(label, frames?.to_int() else panic("each bout has a length"))
  }

  builder.finish()
}

fn written(index: Index) -> Text {
  index.bouts_in(0, index.frames).map(bout => "{bout.label} {bout.frames()}").join(", ")
}

// The counts of resting, walking, grooming and eating.
fn short_bouts(cleaned: Cleaned) -> List<Int> { cleaned.report.map(row => row.short_bouts) }

test "a series of short bouts takes the behavior before it, and the original is unchanged" {
  original =
    recording("resting 100, eating 2, resting 50, eating 10, grooming 1, walking 9, grooming 40")
  cleaned = original.clean(all_ten)
  expect written(cleaned.index) == "resting 152, eating 20, grooming 40"
  expect short_bouts(cleaned) == [0, 1, 1, 1]
  expect cleaned.index.track("eating").delay_from(0) == :known(152)
  expect original.track("eating").delay_from(0) == :known(100)
  check = cross_check(original, cleaned.index, 0, 212)
  expect (check.agreed, check.disagreed, check.unscored) == (200, 12, 0)
}

test "a series that starts the recording or follows unscored footage takes the behavior after it" {
  original =
    recording("eating 3, grooming 2, resting 50, eating 4, unscored 5, eating 4, walking 30")
  cleaned = original.clean(all_ten)
  expect written(cleaned.index) == "resting 59, unscored 5, walking 34"
  expect short_bouts(cleaned) == [0, 0, 1, 3]
  expect original.track("eating").delay_from(10) == :known(45)
  expect cleaned.index.track("eating").delay_from(10) == :unknown
}

test "a series with a behavior on neither side becomes unscored" {
  original = recording("resting 20, unscored 5, eating 3, grooming 4, unscored 6, eating 20")
  cleaned = original.clean(all_ten)
  expect written(cleaned.index) == "resting 20, unscored 18, eating 20"
  expect cleaned.index.bout_count() == 3
  expect short_bouts(cleaned) == [0, 0, 1, 1]
  expect written(recording("eating 9").clean(all_ten).index) == "unscored 9"
}

test "a recording of no frames comes back with no frames" {
  cleaned = Builder(behaviors).finish().clean(all_ten[..each(0, 4)])
  expect cleaned.index.frames == 0 and cleaned.index.bout_count() == 0
  expect short_bouts(cleaned) == [0, 0, 0, 0]
}

test "bad criteria are refused by name, even for a recording of no frames" {
  index = if each(true, false) { Builder(behaviors).finish() } else { recording("eating 9") }
  (resting, eating) = (Criterion { behavior: "resting" }, Criterion { behavior: "eating" })
  expect index.clean([resting, Criterion { behavior: "Eating" }]) fails :unknown_label("Eating")
  expect index.clean([resting, Criterion { behavior: unscored }]) fails :not_a_behavior("unscored")
  expect index.clean([eating, resting, eating]) fails :duplicate_criterion("eating")
  negative = Criterion { ..eating, shortest_bout: -1 }
  expect index.clean([resting, negative]) fails :negative_criterion("eating")
}

fn message(problem: Problem) -> Text { "{problem}" }

test message {
  :not_a_behavior("unscored")    => `"unscored" isn't a behavior, so it can't have criteria`
  :duplicate_criterion("eating") => `the criteria name "eating" twice`
  :negative_criterion("eating")  => `the criteria give "eating" a negative number of frames`
}

// About as long as a generated bout or pause, so that many are right at their limit.
type Limit = Int where 0 <= it <= 8

test "cleaning matches the plain version" (stretches: List<Stretch>, shortest: [Limit; 3]) {
  criteria = List.filled_by(3, code => {
    Criterion { behavior: plain.behaviors[code], shortest_bout: shortest[code] }
  })

  once = expect_same_cleaning(plain.index_of(stretches), criteria)
  twice = once.clean(criteria.reversed())
  expect written(twice.index) == written(once)
  expect short_bouts(twice) == [0, 0, 0]
}
