// Simulates a mouse's video at 30 frames a second, a stretch at a time, so that the benchmark's
// memory is mostly the indexes'.

import random

pub const second = 30
pub const minute = 60 * second
pub const hour = 60 * minute
pub const day = 24 * hour

pub const behaviors: List<Str> = [
  "resting", "walking", "grooming", "rearing", "eating", "digging", "climbing", "drinking",
]

// How often each behavior is drawn, out of 100.
const shares: List<Int> = [30, 25, 16, 12, 8, 5, 3, 1]

const draws: List<Int> =
  List.filled_by(shares.size, code => List.filled(shares[code], code)).flatten()

// A code is a position in `behaviors`, or -1 for unscored.
pub data Stretch { code: Int, start: Int, end: Int }

pub type Video {
  rng: random.Rng,
  frames: Int,
  last: Stretch = Stretch { code: -1, start: 0, end: 0 },
  has_had_outage: Bool = false,
}

pub fn Video.new(frames: Int, seed: Int) -> Video { Video { rng: random.new(seed), frames } }

// Most bouts last a second or two. Now and then the mouse sleeps or is briefly out of sight, and a
// third of the way through, the camera is off for a twentieth of the study.
pub Video is Iterator {
  fn next(edit self) -> Stretch? {
    start = @last.end
    if start == @frames { return none }

    var code = @last.code, length = 8 + @rng.below(52)
    while code == @last.code { code = draws[@rng.below(draws.size)] }
    if @rng.below(100) == 0 { length += @rng.below(10 * second) }
    if code == 0 and @rng.below(1500) == 0 { length = 1 + @rng.below(30 * minute) }
    if @last.code != -1 and start > @frames / 3 and not @has_had_outage {
      (code, length) = (-1, 1 + @frames / 20)
      @has_had_outage = true
    } else if @last.code != -1 and @rng.below(15) == 0 {
      (code, length) = (-1, 1 + @rng.below(10))
    }

    @last = Stretch { code, start, end: min(start + length, @frames) }
    @last
  }
}

// A row of a scoring sheet, which leaves out what's unscored.
pub data Row { label: Str, start: Int, frames: Int }

// A second scorer, who sees most bouts end a little early or late, and mistakes a few altogether.
pub type Scorer { rng: random.Rng, frames: Int, at: Int = 0 }

pub fn Scorer.new(frames: Int, seed: Int) -> Scorer { Scorer { rng: random.new(seed), frames } }

pub fn Scorer.score(edit self, stretch: Stretch) -> Row? {
  start = @at
  is_last = stretch.end == @frames
  @at = if is_last { @frames } else { (stretch.end + @rng.below(7) - 3).clamp(start, @frames) }
  code = if @rng.below(15) == 0 { draws[@rng.below(draws.size)] } else { stretch.code }
  if stretch.code == -1 and not is_last { return none }
  Row { label: behaviors[max(code, 0)], start, frames: @at - start }
}
