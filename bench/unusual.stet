// Times recordings that are unlike the study's, so that tuning for that doesn't slow them unseen.

import bouts { Builder, Index, unscored }
import random

// A recording of this many behaviors and stretches, each of which is up to `longest` frames.
data Shape { name: Str, behaviors: Size, stretches: Size, longest: Int }

const shapes: List<Shape> = [
  Shape { name: "tiny", behaviors: 3, stretches: 10, longest: 60 },
  Shape { name: "flicker", behaviors: 8, stretches: 1_000_000, longest: 1 },
  Shape { name: "minutes", behaviors: 8, stretches: 1_000_000, longest: 6000 },
  Shape { name: "eons", behaviors: 8, stretches: 1_000_000, longest: 1 << 40 },
  Shape { name: "300 labels", behaviors: 300, stretches: 1_000_000, longest: 60 },
]

// Prints the nanoseconds that each of a call's items takes. The answers are added to the checksum,
// so that the compiler can't drop the work.
fn time<E>(name: Str, calls: Size, items: Size, edit checksum: Int, call: fn(Int) -> Int fails E)
    fails E {
  started = Clock.monotonic()
  for number in 0..calls { checksum = checksum *% 31 +% call(number) }
  nanoseconds = F64((Clock.monotonic() - started).micros()) * 1000.0 / F64(calls * items)
  Console.print("  {name.pad_end(14)}{nanoseconds.to_fixed(1).pad_start(9)} ns")
}

fn index_of(names: [Str], stretches: [(Int, Int)]) -> Index {
  var builder = Builder(names)
  for (code, frames) in stretches { builder.add(names.get(code) else unscored, frames) }
  builder.finish()
}

fn time_shape(shape: Shape) {
  Console.print(shape.name)
  var rng = random.new(1), checksum = 0
  texts = List.filled_by(shape.behaviors, code => "behavior {code}")
  names = texts.map(text => text[..])
  stretches = List.filled_by(shape.stretches, _ => {
    (rng.below(shape.behaviors + 1) - 1, 1 + rng.below(shape.longest))
  })

  size = stretches.size
  passes = 1_000_000 / size
  time("add", passes, size, edit checksum, _ => index_of(names, stretches).frames)
  if shape.longest <= 60 {
    codes = stretches.flat_map(((code, frames)) => List.filled(frames, code))
    time("add_frames", passes, size, edit checksum, _ => {
      var builder = Builder(names)
      builder.add_frames(codes)
      builder.finish().frames
    })
  }

  index = index_of(names, stretches)
  other = index_of(names, stretches.reversed())
  track = index.track(index.labels[stretches[0].0.floor_mod(index.labels.size)])
  calls = 100_000
  frames = List.filled_by(calls, _ => rng.below(index.frames))
  ranks = List.filled_by(calls, _ => rng.below(track.frames()))
  numbers = List.filled_by(calls, _ => rng.below(track.bout_count()))
  time(
    "totals",
    calls / 10,
    1,
    edit checksum,
    i => index.totals(frames[i] / 2, frames[i])[0].frames,
  )
  time("frames_in", calls, 1, edit checksum, i => track.frames_in(frames[i] / 2, frames[i]))
  time("bout", calls, 1, edit checksum, i => track.bout(numbers[i])?.end else 0)
  time("frame", calls, 1, edit checksum, i => track.frame(ranks[i]) else 0)
  time("bout_at", calls, 1, edit checksum, i => index.bout_at(frames[i])?.end else 0)
  time("delay_from", calls, 1, edit checksum, i => Int(track.delay_from(frames[i]) is :unknown))

  end = index.frames
  time("bouts_in", passes, size, edit checksum, _ => index.bouts_in(0, end).count())
  time(
    "track's bouts",
    passes,
    track.bout_count(),
    edit checksum,
    _ => track.bouts_in(0, end).count(),
  )
  time(
    "cross_check",
    passes,
    size,
    edit checksum,
    _ => bouts.cross_check(index, other, 0, end).agreed,
  )
  time("disagreements", passes, size, edit checksum, _ => {
    bouts.disagreements(index, other, 0, end).count()
  })

  criteria = names.map(behavior => {
    bouts.Criterion { behavior, shortest_bout: shape.longest / 10, longest_pause: shape.longest }
  })

  time("clean", passes, size, edit checksum, _ => index.clean(criteria).index.bout_count())
  Console.print("  {index.size_in_bytes().with_commas()} bytes, checksum {checksum}")
}

fn main() {
  for shape in shapes { time_shape(shape) }
}
