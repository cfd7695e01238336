// Trials for eating, of each kind.

import ../../bouts { Delay, Index }

pub fn ordinary(index: Index, cues: [Int], length: Int) -> List<Delay> {
  index.track("eating").delays_in_trials(cues, length)
}

pub fn strict(index: Index, cues: [Int], length: Int) -> List<Delay> {
  index.track("eating").delays_in_strict_trials(cues, length)
}
