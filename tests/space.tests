// The sizes that README.md gives.

import random
import ../bouts { Builder, unscored }

// Labels and lengths are drawn evenly. The answer is to one decimal place.
fn bytes_a_bout(behaviors: Size, mean_frames: Int) -> Text {
  names = List.filled_by(behaviors, code => "behavior {code}")
  var builder = Builder(names.map(name => name[..])), rng = random.new(1)
  for _ in 0..100_000 {
    code = rng.below(behaviors + 1)
    label = if code < behaviors { names[code][..] } else { unscored }
    builder.add(label, 1 + rng.below(2 * mean_frames - 1))
  }

  index = builder.finish()
  (F64(index.size_in_bytes()) / F64(index.bout_count())).to_fixed(1)
}

test bytes_a_bout {
  3, 40     => "3.1"
  3, 3000   => "4.1"
  8, 40     => "3.6"
  8, 3000   => "4.7"
  14, 40    => "4.2"
  14, 3000  => "5.3"
  15, 40    => "5.1"
  15, 3000  => "7.7"
  300, 40   => "6.3"
  300, 3000 => "9.0"
}
