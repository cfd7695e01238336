// Scores a made-up week of one mouse, and asks it the usual questions.

import bouts { Builder, Index, unscored }

const fps = 30
const minute = 60 * fps
const hour = 60 * minute
const day = 24 * hour

// Every hour goes much the same way, but the cage is out of the rack at nine each morning. The
// second scorer sees each grooming bout start a little late.
fn score_week(grooming_lag: Int) -> Index {
  var builder = Builder(["resting", "grooming", "eating"])
  for hours in 0..7 * 24 {
    builder.add("resting", (20 + hours % 7) * minute + grooming_lag)
    builder.add("grooming", 5 * minute - grooming_lag)
    if hours % 24 == 9 { builder.add(unscored, 10 * minute) }
    builder.add("eating", (2 + hours % 3) * minute)
    builder.add("resting", (hours + 1) * hour - builder.frames)
  }

  builder.finish()
}

fn minutes(frames: Int) -> Text { "{(F64(frames) / F64(minute)).to_fixed(1)} min" }

fn main() {
  week = score_week(0)
  Console.print("{week.frames.with_commas()} frames in {week.bout_count()} bouts")

  Console.print("On the second day:")
  for total in week.totals(day, 2 * day) {
    Console.print("  {total.label.pad_end(9)}{minutes(total.frames).pad_start(11)}")
  }

  if week.track("grooming").bout(99) is some(bout) {
    Console.print("The hundredth grooming bout starts at frame {bout.start.with_commas()}")
  }

  // A tone sounds on the hour.
  cues = List.filled_by(7 * 24, hours => hours * hour)
  delays = bouts.summarize(week.track("eating").delays_from(cues))
  Console.print("From tone to meal: {delays.known} delays are known, and {delays.unknown} unknown")
  if delays.mean() is some(frames) {
    Console.print("  The known ones average {(frames / F64(minute)).to_fixed(1)} min")
  }

  second_opinion = score_week(20 * fps)
  check = bouts.cross_check(week, second_opinion, 0, week.frames)
  Console.print("A second scorer disagrees on {minutes(check.disagreed)}")
  if check.kappa() is some(kappa) { Console.print("  Cohen's kappa is {kappa.to_fixed(3)}") }
  if bouts.disagreements(week, second_opinion, 0, week.frames).first() is some(it) {
    Console.print(
      "  Frames {it.start}..{it.end} are {it.first} to one, and {it.second} to the other"
    )
  }
}
