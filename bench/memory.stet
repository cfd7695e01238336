// Builds and keeps many indexes, and exits with 1 if the program's peak resident memory is over 15%
// more than they report. It needs Linux.

import bouts { Builder }
import io
import random

// Each index has this many stretches, whose labels and lengths are drawn evenly.
data Shape { indexes: Int, stretches: Int, behaviors: Int, longest: Int }

// Returns the bytes that the indexes report between them.
fn build_and_keep(shape: Shape) -> Int {
  texts = List.filled_by(shape.behaviors, code => "behavior {code}")
  names = texts.map(text => text[..])
  var rng = random.new(1)
  kept = List.filled_by(shape.indexes, _ => {
    var builder = Builder(names)
    for _ in 0..shape.stretches {
      builder.add(names[rng.below(names.size)], 1 + rng.below(shape.longest))
    }

    builder.finish()
  })

  kept.sum(index => index.size_in_bytes())
}

fn peak_bytes() -> Int? {
  status = io.read_text("/proc/self/status")
  (_, rest) = status.cut_text("VmHWM:")
  1024 * (try (try rest).words().first()?.to_int())
}

fn main() -> u8 {
  [indexes, stretches, behaviors, longest] = Env.args().filter_map(arg => arg.to_int()) else {
    Log.line("the arguments are INDEXES STRETCHES BEHAVIORS LONGEST_STRETCH")
    return 2
  }

  reported = build_and_keep(Shape { indexes, stretches, behaviors, longest })
  peak = peak_bytes() else panic("Linux gives a process's peak")
  Console.print("{reported / 1_000_000} MB reported, and a peak of {peak / 1_000_000} MB")
  if 100 * peak <= 115 * reported { 0 } else { 1 }
}
