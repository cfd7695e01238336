// The plain version for recordings that are too long to expand into frames. It keeps a list of
// their bouts, and shares no code with the package or with the version on frames.

import ../../bouts { Bout, Delay, Disagreement, unscored }

pub fn bouts_in(video: [Bout], start: Int, end: Int) -> List<Bout> {
  cut = video.map(bout => Bout { ..bout, start: max(bout.start, start), end: min(bout.end, end) })
  cut.filter(bout => bout.start < bout.end)
}

pub fn delay_from(video: [Bout], label: Str, cue: Int) -> Delay {
  for bout in video {
    if bout.label == label and bout.start >= cue { return :known(bout.start - cue) }
    if bout.label == unscored and bout.end > cue { return :unknown }
  }

  :no_next_bout
}

// Ends the recording with the trial, and asks for the delay without one.
pub fn delay_in_trial(video: [Bout], label: Str, cue: Int, end: Int) -> Delay {
  delay = delay_from(video[..video.count(bout => bout.start < end)], label, cue)
  if delay is :no_next_bout { :miss(end - cue) } else { delay }
}

pub fn delay_in_strict_trial(video: [Bout], label: Str, cue: Int, end: Int) -> Delay {
  if video.any(it => it.label == unscored and it.start < end and cue < it.end) { return :unknown }
  if video.any(it => it.label == label and it.start < cue < it.end) { return :under_way }
  delay_in_trial(video, label, cue, end)
}

// Returns the stretches in which neither labeling changes.
pub fn overlay(first: [Bout], second: [Bout]) -> List<Disagreement> {
  var pieces = List<Disagreement>(), i = 0, j = 0
  while first.get(i) is some(a) and second.get(j) is some(b) {
    (start, end) = (max(a.start, b.start), min(a.end, b.end))
    pieces.push(Disagreement { first: a.label, second: b.label, start, end })
    if a.end == end { i += 1 }
    if b.end == end { j += 1 }
  }

  pieces
}

pub fn is_disagreement(piece: Disagreement) -> Bool {
  piece.first != piece.second and piece.first != unscored and piece.second != unscored
}

pub fn frames_of(pieces: [Disagreement]) -> Int { pieces.sum(it => it.end - it.start) }

// The textbook's formula, on the pieces that both scored.
pub fn kappa(pieces: [Disagreement], labels: [Str]) -> F64? {
  if pieces.all(it => it.first == pieces[0].first and it.second == it.first) { return none }

  // It goes by the shares that differ, since one that's nearly 1 would lose its last digits.
  total = F64(frames_of(pieces))
  observed = F64(frames_of(pieces.filter(it => it.first != it.second))) / total
  var chance = 0.0
  for label in labels {
    first_share = F64(frames_of(pieces.filter(it => it.first == label))) / total
    chance += first_share * F64(frames_of(pieces.filter(it => it.second != label))) / total
  }

  1.0 - observed / chance
}
