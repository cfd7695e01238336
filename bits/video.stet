// What the index stands for: a list with a code for each frame. Only claims use it, so it's never
// built, and may be as long as an Int can count.

pub spec fn repeated(code: Int, frames: Int) -> [Int] {
  claim result.size == max(frames, 0) and every each in result { each == code }

  if frames <= 0 { [] } else { repeated(code, frames - 1) + [code] }
}

// All of these frames have one code, and the frames on either side of them don't have it.
pub spec fn is_bout(video: [Int], start: Int, end: Int) -> Bool {
  opaque

  0 <= start < end <= video.size
    and (every frame in start..end { video[frame] == video[start] })
    and (start == 0 or video[start - 1] != video[start])
    and (end == video.size or video[end] != video[start])
}

pub proof fn bout_is_inside(video: [Int], start: Int, end: Int) {
  about is_bout(video, start, end)
  claim if is_bout(video, start, end) { 0 <= start < end <= video.size }
}

// Only the latest bout can change as a video grows.
pub proof fn bout_stays(video: [Int], more: [Int], start: Int, end: Int) {
  require is_bout(video, start, end), end < video.size or more.size == 0 or more[0] != video[start]
  claim is_bout(video + more, start, end)
}
