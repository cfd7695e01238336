// Short ways for a test to make an index.

import ../../bouts { Builder, Index }
import ./plain_frames { Stretch }

pub const behaviors: List<Str> = ["resting", "grooming", "eating"]

const numbered_names: List<Text> = List.filled_by(50_000, code => "b{code}")

// Returns the behaviors "b0", "b1" and so on.
pub fn numbered(count: Size) -> List<Str> { numbered_names[..count].map(name => name[..]) }

// Reads stretches such as "resting 100, eating 2".
pub fn recording(stretches: Text, names: [Str] = behaviors) -> Index {
  var builder = Builder(names)
  for stretch in stretches.split_text(", ") {
    (label, frames) = stretch.cut(' ')
    builder.add(label, frames?.to_int() else panic("each stretch has a length"))
  }

  builder.finish()
}

// Writes an index's bouts as `recording` reads them.
pub fn written(index: Index) -> Text {
  index.bouts_in(0, index.frames).map(bout => "{bout.label} {bout.frames()}").join(", ")
}

// Makes an index from a letter for each frame, with a dot for an unscored one.
pub fn drawn(letters: Str) -> Index {
  var builder = Builder(behaviors)
  for letter in letters.bytes {
    builder.add(behaviors.first_where(name => name[0] == letter) else "unscored", 1)
  }

  builder.finish()
}

pub fn index_of(stretches: [Stretch]) -> Index {
  var builder = Builder(behaviors)
  for stretch in stretches { builder.add(stretch.label.name, stretch.frames) }
  builder.finish()
}
