// What the index stands for: a list with a code for each frame. Only claims use it, so it's never
// built, and may be as long as an Int can count. A `ProofOnly` parameter named `shown` passes it
// to a function's proof. A test can pass an empty one, since nothing reads it as the code runs.

import ./words { ones_below }

pub spec fn repeated(code: Int, frames: Int) -> [Int] {
  claim result.size == max(frames, 0) and every each in result { each == code }

  if frames <= 0 { [] } else { repeated(code, frames - 1) + [code] }
}

// All of these frames have one code, and the frames on either side of them don't have it.
pub spec fn is_bout(video: [Int], start: Int, end: Int) -> Bool {
  opaque

  0 <= start < end <= video.size
    and (every frame in start..end { video[frame] == video[start] })
    and (start == 0 or video[start - 1] != video[start])
    and (end == video.size or video[end] != video[start])
}

pub proof fn bout_is_inside(video: [Int], start: Int, end: Int) {
  about is_bout(video, start, end)
  claim if is_bout(video, start, end) { 0 <= start < end <= video.size }
}

// Rank, for frames: how many before `end` have a code.
pub spec fn frames_before(video: [Int], code: Int, end: Int) -> Int {
  claim 0 <= result <= max(end, 0)

  if end <= 0 {
    0
  } else {
    frames_before(video, code, end - 1) + Int(video.get(end - 1) == code)
  }
}

pub spec fn starts_bout(video: [Int], code: Int, frame: Int) -> Bool {
  0 <= frame < video.size and video[frame] == code and (frame == 0 or video[frame - 1] != code)
}

// Rank, for bouts: how many with a code start before `end`.
pub spec fn bouts_before(video: [Int], code: Int, end: Int) -> Int {
  claim 0 <= result <= max(end, 0)

  if end <= 0 { return 0 }
  bouts_before(video, code, end - 1) + Int(starts_bout(video, code, end - 1))
}

// Select, for frames: this one has a code, and so do `number` before it.
pub spec fn is_nth_frame(video: [Int], code: Int, number: Int, frame: Int) -> Bool {
  0 <= frame < video.size and video[frame] == code and frames_before(video, code, frame) == number
}

// Select, for bouts: this one has a code, and so do `number` before it.
pub spec fn is_nth_bout(video: [Int], code: Int, number: Int, start: Int, end: Int) -> Bool {
  starts_bout(video, code, start)
    and is_bout(video, start, end)
    and bouts_before(video, code, start) == number
}

pub proof fn ranks_rise(video: [Int], code: Int, start: Int, end: Int) {
  require start <= end
  decreases end - start
  claim frames_before(video, code, start) <= frames_before(video, code, end)
  claim bouts_before(video, code, start) <= bouts_before(video, code, end)

  if start < end { ranks_rise(video, code, start, end - 1) }
}

// How both ranks change from a bout's start to a frame that's in it, or ends it.
pub proof fn ranks_in_bout(video: [Int], code: Int, start: Int, end: Int, at: Int) {
  require is_bout(video, start, end), start <= at <= end
  claim frames_before(video, code, at)
    == frames_before(video, code, start) + if video[start] == code { at - start } else { 0 }
  claim bouts_before(video, code, at)
    == bouts_before(video, code, start) + Int(video[start] == code and at > start)
  claim if at < end { video[at] == video[start] }
  claim if at < end {
    starts_bout(video, code, at) == (at == start and video[start] == code)
  }

  if at > start { ranks_in_bout(video, code, start, end, at - 1) }
}

// No bout of a code starts from `from` until this frame, where one does, or ever if it's none.
pub spec fn is_next_start(video: [Int], code: Int, from: Int, found: Int?) -> Bool {
  frame = found else video.size
  from <= frame
    and bouts_before(video, code, frame) == bouts_before(video, code, from)
    and (found is none or starts_bout(video, code, frame))
}

// The same, for any frame with the code.
pub spec fn is_next_frame(video: [Int], code: Int, from: Int, found: Int?) -> Bool {
  frame = found else video.size
  from <= frame
    and frames_before(video, code, frame) == frames_before(video, code, from)
    and (found is none or video.get(frame) == code)
}

// From a cue on, `onset` is the first start of a bout of one code, and `other` is the first frame
// of another. The later of the two may be left out, or `other` if they're the same.
pub spec fn is_race(video: [Int], codes: (Int, Int), cue: Int, onset: Int?, other: Int?) -> Bool {
  first = min(onset else video.size, other else video.size)
  cue <= first
    and bouts_before(video, codes.0, first) == bouts_before(video, codes.0, cue)
    and frames_before(video, codes.1, first) == frames_before(video, codes.1, cue)
    and (if onset is some(frame) { starts_bout(video, codes.0, frame) })
    and (if other is some(frame) { video.get(frame) == codes.1 })
    and (if starts_bout(video, codes.0, first) { onset == first })
}

// It's enough to find each of the two by itself, from a frame that neither comes before.
pub proof fn finds_race(
  video: [Int],
  codes: (Int, Int),
  cue: Int,
  from: Int,
  onset: Int?,
  other: Int?,
) {
  require is_next_start(video, codes.0, from, onset), is_next_frame(video, codes.1, from, other)
  require cue <= from, bouts_before(video, codes.0, from) == bouts_before(video, codes.0, cue)
  require frames_before(video, codes.1, from) == frames_before(video, codes.1, cue)
  claim is_race(video, codes, cue, onset, other)
}

// Where a rank doesn't rise, there's nothing for it to count.
pub proof fn level_means_none(video: [Int], code: Int, start: Int, end: Int) {
  require 0 <= start <= end <= video.size
  claim if frames_before(video, code, end) == frames_before(video, code, start) {
    every frame in start..end { video[frame] != code }
  }

  claim if bouts_before(video, code, end) == bouts_before(video, code, start) {
    every frame in start..end { not starts_bout(video, code, frame) }
  }

  if start < end { level_means_none(video, code, start, end - 1) }
}

// A bout of this code starts before the frame, and carries on into it.
pub spec fn is_under_way(video: [Int], code: Int, frame: Int) -> Bool {
  0 < frame < video.size and video[frame - 1] == code and video[frame] == code
}

// If no bout is under way and none starts, no frame has the code.
pub proof fn no_bouts(video: [Int], code: Int, start: Int, end: Int) {
  require 0 <= start <= end <= video.size, not is_under_way(video, code, start)
  require bouts_before(video, code, end) == bouts_before(video, code, start)
  claim frames_before(video, code, end) == frames_before(video, code, start)
  claim every frame in start..end { video[frame] != code }

  if start < end { no_bouts(video, code, start, end - 1) }
}

// Each bit marks an edge at which a bout of a code starts. They're its bouts from `number` on.
pub spec fn are_bouts_from(
  video: [Int],
  code: Int,
  number: Int,
  edges: [Int],
  chosen: u64,
) -> Bool {
  edges.size == 65 and every slot in 0..64 {
    if has_bit(chosen, slot) {
      is_nth_bout(video, code, number + ones_below(chosen, slot), edges[slot], edges[slot + 1])
    }
  }
}

pub spec fn changes_at(video: [Int], frame: Int) -> Bool {
  0 < frame < video.size and video[frame - 1] != video[frame]
}

// How many bouts of any code start before `end`.
pub spec fn all_bouts_before(video: [Int], end: Int) -> Int {
  if end <= 0 {
    0
  } else {
    all_bouts_before(video, end - 1) + Int(end == 1 or changes_at(video, end - 1))
  }
}

// More frames of one code add a bout, unless they carry on the last.
pub proof fn adds_bout(video: [Int], code: Int, frames: Int, end: Int) {
  require 0 <= end <= video.size + frames, frames >= 0

  spec is_new = end > video.size and (video.is_empty() or video[video.size - 1] != code)
  claim all_bouts_before(video + repeated(code, frames), end)
    == all_bouts_before(video, min(end, video.size)) + Int(is_new)

  if end > 0 { adds_bout(video, code, frames, end - 1) }
}
