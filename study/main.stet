// Times a study of four mice, from indexing their videos to cross-checking them. The argument is
// the number of days, which is 90 if it's left out.
//
// Only the package's calls are timed, and not the making of their input. Each part's answers are
// folded into a checksum, so that two builds can be compared.

import bouts { Builder, Index }
import random
import ./mice { Row, Scorer, Video, behaviors, day, hour, minute, second }

const mouse_count = 4
const query_count = 1_000_000

data Part { spent: Duration = 0s, checksum: Int = 0 }
type Report { parts: Map<Text, Part> = Map() }

fn Report.time<E>(edit self, name: Str, work: fn() -> Int fails E) fails E {
  started = Clock.monotonic()
  answer = work()
  spent = Clock.monotonic() - started
  edit part = @parts.get_or_insert(name, Part {})
  part.spent += spent
  part.checksum = mix(part.checksum, answer)
}

fn mix(checksum: Int, answer: Int) -> Int { checksum *% 31 +% answer }

fn mix_bout(checksum: Int, bout: bouts.Bout) -> Int {
  mix(checksum, bout.start +% bout.end *% 3 +% bout.label.size)
}

fn index_codes(edit report: Report, frames: Int, seed: Int) -> Index {
  var builder = Builder(behaviors), codes = List<Int>()
  for stretch in Video(frames, seed) {
    var left = stretch.end - stretch.start
    while left > 0 {
      taken = min(left, hour - codes.size)
      codes.grow_by(taken, stretch.code)
      left -= taken
      if codes.size < hour { continue }
      report.time("add_frames", () => {
        builder.add_frames(codes)
        builder.frames
      })

      codes.clear()
    }
  }

  finish(edit report, builder)
}

fn index_rows(edit report: Report, frames: Int, seed: Int) -> Index {
  var builder = Builder(behaviors), scorer = Scorer(frames, seed + 100), rows = List<Row>()
  for stretch in Video(frames, seed) {
    if scorer.score(stretch) is some(row) { rows.push(row) }
    if rows.size < 10_000 and stretch.end < frames { continue }
    report.time("add_at", () => {
      for row in rows { builder.add_at(row.label, row.start, row.frames) }
      builder.frames
    })

    rows.clear()
  }

  finish(edit report, builder)
}

fn finish(edit report: Report, take builder: Builder) -> Index {
  started = Clock.monotonic()
  index = builder.finish()
  report.parts.get_or_insert("finish", Part {}).spent += Clock.monotonic() - started
  index
}

// As many of the windows are seconds long as are hours or days.
fn random_windows(edit rng: random.Rng, count: Size, frames: Int) -> List<(Int, Int)> {
  List.filled_by(count, _ => {
    scale = F64(7 * day / second).pow(rng.float())
    length = (F64(second) * scale).to_int_clamped(second, frames)
    start = rng.below(frames - length + 1)
    (start, start + length)
  })
}

fn ask_for_totals(edit report: Report, edit rng: random.Rng, index: Index) {
  report.time("totals by minute", () => {
    var sum = 0
    for start in 0..index.frames by minute {
      for total in index.totals(start, start + minute) { sum = mix(sum, total.frames) }
    }

    sum
  })

  windows = random_windows(edit rng, query_count / 10, index.frames)
  report.time("totals at random", () => {
    var sum = 0
    for (start, end) in windows {
      for total in index.totals(start, end) { sum = mix(sum, total.frames) }
    }

    sum
  })
}

fn ask_at_random(edit report: Report, edit rng: random.Rng, index: Index) {
  grooming = index.track("grooming")
  windows = random_windows(edit rng, query_count, index.frames)
  report.time("frames_in", () => {
    var sum = 0
    for (start, end) in windows { sum = mix(sum, grooming.frames_in(start, end)) }
    sum
  })

  var numbers = List.filled_by(query_count, _ => rng.below(grooming.bout_count()))
  report.time("bout", () => {
    var sum = 0
    for number in numbers {
      sum = mix_bout(sum, grooming.bout(number) else panic("it exists"))
    }

    sum
  })

  for edit number in numbers { number = rng.below(grooming.frames()) }
  report.time("frame", () => {
    var sum = 0
    for number in numbers {
      sum = mix(sum, grooming.frame(number) else panic("it exists"))
    }

    sum
  })

  for edit frame in numbers { frame = rng.below(index.frames) }
  report.time("bout_at", () => {
    var sum = 0
    for frame in numbers {
      sum = mix_bout(sum, index.bout_at(frame) else panic("it exists"))
    }

    sum
  })
}

fn ask_in_order(edit report: Report, index: Index) {
  report.time("grooming bouts", () => {
    var sum = 0
    for bout in index.track("grooming").bouts_in(0, index.frames) { sum = mix_bout(sum, bout) }
    sum
  })

  cues = List.filled_by(index.frames / (30 * second), cue => cue * 30 * second)
  report.time("delays", () => {
    summary = bouts.summarize(index.track("eating").delays_from(cues))
    mix(summary.unknown, Int.wrap((summary.mean() else 0.0).bits()))
  })
}

fn compare(edit report: Report, first: Index, other: Index) {
  for start in 0..first.frames by day {
    report.time("cross_check", () => {
      check = bouts.cross_check(first, other, start, start + day)
      mix(check.agreed, Int.wrap((check.kappa() else 0.0).bits()))
    })

    report.time("disagreements", () => {
      var sum = 0
      for it in bouts.disagreements(first, other, start, start + day) {
        sum = mix(sum, it.start +% it.end *% 3 +% it.first.size +% it.second.size *% 5)
      }

      sum
    })
  }
}

fn run(frames: Int) {
  var report = Report {}, rng = random.new(7)
  indexes = List.filled_by(mouse_count, mouse => {
    (index_codes(edit report, frames, mouse), index_rows(edit report, frames, mouse))
  })

  for (from_codes, from_rows) in indexes {
    ask_for_totals(edit report, edit rng, from_codes)
    ask_at_random(edit report, edit rng, from_codes)
    ask_in_order(edit report, from_codes)
    compare(edit report, from_codes, from_rows)
  }

  var whole = Part {}
  for name, part in report.parts {
    print_part(name, part)
    whole = Part { spent: whole.spent + part.spent, checksum: mix(whole.checksum, part.checksum) }
  }

  print_part("all", whole)
  bout_count = indexes.sum(((a, b)) => a.bout_count() + b.bout_count())
  bytes = indexes.sum(((a, b)) => a.size_in_bytes() + b.size_in_bytes())
  agreement = bouts.cross_check(indexes[0].0, indexes[0].1, 0, frames).agreement() else 0.0
  Console.print("{bout_count.with_commas()} bouts, with an agreement of {agreement.to_fixed(2)}")
  Console.print("{bytes.with_commas()} bytes, {(F64(bytes) / F64(bout_count)).to_fixed(2)} a bout")
}

fn print_part(name: Str, part: Part) {
  milliseconds = (F64(part.spent.micros()) / 1000.0).to_fixed(1)
  Console.print(
    "{name.pad_end(18)}{milliseconds.pad_start(8)} ms  {u64.wrap(part.checksum).hex(16)}"
  )
}

fn main() -> u8 {
  args = Env.args()
  asked: Int? = if args is [arg] { arg.to_int() } else if args.is_empty() { 90 } else { none }
  if asked is some(days) and 1 <= days <= Int.max_value() / day {
    run(days * day)
    return 0
  }

  Log.line("the argument is a number of days")
  2
}
