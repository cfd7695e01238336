// The plain version that the index is tested against. It keeps a label for every frame, and shares
// no code with the package.

import ../../bouts { Bout, Delay, Disagreement }

pub type Label = resting | grooming | eating | unscored

pub data Stretch { label: Label, frames: Int } where 0 <= frames <= 4

// Short enough that a test can try every window.
pub type Stretches = List<Stretch> where it.size <= 12

pub fn expand(stretches: [Stretch]) -> List<Label> {
  stretches.flat_map(stretch => List.filled(stretch.frames, stretch.label))
}

pub fn bouts_in(video: [Label], start: Int, end: Int) -> List<Bout> {
  var found = List<Bout>()
  for frame in start..end {
    if frame > start and video[frame] == video[frame - 1] {
      found[found.size - 1].end += 1
    } else {
      found.push(Bout { label: video[frame].name, start: frame, end: frame + 1 })
    }
  }

  found
}

// Watches the video from the cue, until a bout starts or the footage is unscored.
pub fn delay_from(video: [Label], cue: Int, label: Label) -> Delay {
  for frame in cue..video.size {
    if video[frame] == label and video.get(frame - 1) != label { return :known(frame - cue) }
    if video[frame] == :unscored { return :unknown }
  }

  :no_next_bout
}

// Watches each frame of the trial, and no others.
pub fn delay_in_trial(video: [Label], cue: Int, length: Int, label: Label) -> Delay {
  for frame in cue..cue + length {
    shown = video.get(frame) else return :no_next_bout
    if shown == label and video.get(frame - 1) != label { return :known(frame - cue) }
    if shown == :unscored { return :unknown }
  }

  :miss(length)
}

pub fn delay_in_strict_trial(video: [Label], cue: Int, length: Int, label: Label) -> Delay {
  if cue + length > video.size or video[cue..cue + length].has(:unscored) { return :unknown }
  if video[cue] == label and video.get(cue - 1) == label { return :under_way }
  delay_in_trial(video, cue, length, label)
}

pub fn all_windows(frames: Int) -> List<(Int, Int)> {
  var windows = List<(Int, Int)>()
  for end in 0..=frames {
    for start in 0..=end { windows.push((start, end)) }
  }

  windows
}

pub fn disagreements(first: [Label], second: [Label], start: Int, end: Int) -> List<Disagreement> {
  var found = List<Disagreement>()
  for frame in start..end {
    (a, b) = (first[frame], second[frame])
    if a == b or a == :unscored or b == :unscored { continue }
    if frame > start and a == first[frame - 1] and b == second[frame - 1] {
      found[found.size - 1].end += 1
    } else {
      found.push(Disagreement { first: a.name, second: b.name, start: frame, end: frame + 1 })
    }
  }

  found
}

// The textbook's formula, on the pairs of labels that both scored.
pub fn kappa(pairs: [(Label, Label)]) -> F64? {
  if pairs.all(((a, b)) => a == pairs[0].0 and b == a) { return none }
  total = F64(pairs.size)
  observed = F64(pairs.count(((a, b)) => a == b)) / total
  var chance = 0.0
  for label in Label.all {
    first_share = F64(pairs.count(pair => pair.0 == label)) / total
    chance += first_share * F64(pairs.count(pair => pair.1 == label)) / total
  }

  (observed - chance) / (1.0 - chance)
}
