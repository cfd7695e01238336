// Builds and keeps many indexes, and exits with 1 if the program's peak resident memory is over 15%
// more than they report. It needs Linux.

import bouts { Builder, Index }
import io
import random

// Each index has this many stretches, whose labels and lengths are drawn evenly.
data Shape { indexes: Int, stretches: Int, behaviors: Int, longest: Int }

// They're built one after another, or are each cleaned too, or all grow at once as live cages
// would.
type Way = in_turn | cleaned | side_by_side

fn add_stretch(edit builder: Builder, names: [Str], longest: Int, edit rng: random.Rng) {
  builder.add(names[rng.below(names.size)], 1 + rng.below(longest))
}

fn build_one(names: [Str], shape: Shape, edit rng: random.Rng) -> Index {
  var builder = Builder(names)
  for _ in 0..shape.stretches { add_stretch(edit builder, names, shape.longest, edit rng) }
  builder.finish()
}

fn build_side_by_side(names: [Str], shape: Shape, edit rng: random.Rng) -> List<Index> {
  var builders = List.filled_by(shape.indexes, _ => Builder(names)), indexes = List<Index>()
  for _ in 0..shape.stretches {
    for edit builder in builders { add_stretch(edit builder, names, shape.longest, edit rng) }
  }

  for builder in take builders { indexes.push(builder.finish()) }
  indexes
}

fn build_all(way: Way, shape: Shape) -> List<Index> {
  texts = List.filled_by(shape.behaviors, code => "behavior {code}")
  names = texts.map(text => text[..])
  var rng = random.new(1)
  match way {
    :in_turn => List.filled_by(shape.indexes, _ => build_one(names, shape, edit rng))
    :cleaned =>
      List.filled_by(shape.indexes, _ => build_one(names, shape, edit rng).clean([]).index)
    :side_by_side => build_side_by_side(names, shape, edit rng)
  }
}

fn peak_bytes() -> Int? {
  status = io.read_text("/proc/self/status")
  (_, rest) = status.cut_text("VmHWM:")
  1024 * (try (try rest).words().first()?.to_int())
}

fn read_arguments() -> (Way, Shape)? {
  [way, indexes, stretches, behaviors, longest] = Env.args() else return none
  shape = Shape {
    indexes: try indexes.to_int(),
    stretches: try stretches.to_int(),
    behaviors: try behaviors.to_int(),
    longest: try longest.to_int(),
  }

  (try Way.from_name("{way}"), shape)
}

fn main() -> u8 {
  (way, shape) = read_arguments() else {
    Log.line("the arguments are in_turn|cleaned|side_by_side INDEXES STRETCHES BEHAVIORS LONGEST")
    return 2
  }

  reported = build_all(way, shape).sum(index => index.size_in_bytes())
  peak = peak_bytes() else panic("Linux gives a process's peak")
  Console.print("{reported.with_commas()} bytes reported, and a peak of {peak.with_commas()}")
  if 100 * peak <= 115 * reported { 0 } else { 1 }
}
