// What the index stands for: a list with a code for each frame. Only claims use it, so it's never
// built, and may be as long as an Int can count.

pub spec fn repeated(code: Int, frames: Int) -> [Int] {
  claim result.size == max(frames, 0) and every each in result { each == code }

  if frames <= 0 { [] } else { repeated(code, frames - 1) + [code] }
}

// All of these frames have one code, and the frames on either side of them don't have it.
pub spec fn is_bout(video: [Int], start: Int, end: Int) -> Bool {
  opaque

  0 <= start < end <= video.size
    and (every frame in start..end { video[frame] == video[start] })
    and (start == 0 or video[start - 1] != video[start])
    and (end == video.size or video[end] != video[start])
}

pub proof fn bout_is_inside(video: [Int], start: Int, end: Int) {
  about is_bout(video, start, end)
  claim if is_bout(video, start, end) { 0 <= start < end <= video.size }
}

// Only the latest bout can change as a video grows.
pub proof fn bout_stays(video: [Int], more: [Int], start: Int, end: Int) {
  require is_bout(video, start, end), end < video.size or more.size == 0 or more[0] != video[start]
  claim is_bout(video + more, start, end)
}

// Rank, for frames: how many before `end` have a code.
pub spec fn frames_before(video: [Int], code: Int, end: Int) -> Int {
  claim 0 <= result <= max(end, 0)

  if end <= 0 {
    0
  } else {
    frames_before(video, code, end - 1) + Int(video.get(end - 1) == code)
  }
}

pub spec fn starts_bout(video: [Int], code: Int, frame: Int) -> Bool {
  0 <= frame < video.size and video[frame] == code and (frame == 0 or video[frame - 1] != code)
}

// Rank, for bouts: how many with a code start before `end`.
pub spec fn bouts_before(video: [Int], code: Int, end: Int) -> Int {
  claim 0 <= result <= max(end, 0)

  if end <= 0 { return 0 }
  bouts_before(video, code, end - 1) + Int(starts_bout(video, code, end - 1))
}

// Select, for frames: this one has a code, and so do `number` before it.
pub spec fn is_nth_frame(video: [Int], code: Int, number: Int, frame: Int) -> Bool {
  0 <= frame < video.size and video[frame] == code and frames_before(video, code, frame) == number
}

// Select, for bouts: this one has a code, and so do `number` before it.
pub spec fn is_nth_bout(video: [Int], code: Int, number: Int, start: Int, end: Int) -> Bool {
  starts_bout(video, code, start)
    and is_bout(video, start, end)
    and bouts_before(video, code, start) == number
}

pub proof fn ranks_rise(video: [Int], code: Int, start: Int, end: Int) {
  require start <= end
  decreases end - start
  claim frames_before(video, code, start) <= frames_before(video, code, end)
  claim bouts_before(video, code, start) <= bouts_before(video, code, end)

  if start < end { ranks_rise(video, code, start, end - 1) }
}

// How both ranks change from a bout's start to a frame that's in it, or ends it.
pub proof fn ranks_in_bout(video: [Int], code: Int, start: Int, end: Int, at: Int) {
  require is_bout(video, start, end), start <= at <= end
  claim frames_before(video, code, at)
    == frames_before(video, code, start) + if video[start] == code { at - start } else { 0 }
  claim bouts_before(video, code, at)
    == bouts_before(video, code, start) + Int(video[start] == code and at > start)
  claim if at < end { video[at] == video[start] }
  claim if at < end {
    starts_bout(video, code, at) == (at == start and video[start] == code)
  }

  unfold is_bout(video, start, end)
  if at > start { ranks_in_bout(video, code, start, end, at - 1) }
}

// No bout of a code starts from `from` until this frame, where one does, or ever if it's none.
pub spec fn is_next_start(video: [Int], code: Int, from: Int, found: Int?) -> Bool {
  frame = found else video.size
  from <= frame
    and bouts_before(video, code, frame) == bouts_before(video, code, from)
    and (found is none or starts_bout(video, code, frame))
}

// The same, for any frame with the code.
pub spec fn is_next_frame(video: [Int], code: Int, from: Int, found: Int?) -> Bool {
  frame = found else video.size
  from <= frame
    and frames_before(video, code, frame) == frames_before(video, code, from)
    and (found is none or video.get(frame) == code)
}
