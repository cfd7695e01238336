// The rules of cleaning, on a list with a code for each frame. Only claims use them.
//
// `shortest` has each code's shortest bout, and `longest` its longest pause. The last code is
// that of unscored footage.

part proofs/cleaning_rules, proofs/cleaning_results

import ./bits/video { is_bout, starts_bout }

pub spec fn gap_code(limits: [Int]) -> Int { limits.size - 1 }

// Each of the video's codes has a limit, which is 0 for unscored footage.
pub spec fn are_limits(video: [Int], limits: [Int]) -> Bool {
  limits.size > 0
    and limits[gap_code(limits)] == 0
    and every code in video { 0 <= code < limits.size }
}

// A bout starts here, or the video ends.
pub spec fn is_edge(video: [Int], frame: Int) -> Bool {
  frame == 0 or frame == video.size or 0 < frame < video.size and video[frame - 1] != video[frame]
}

spec fn bout_start(video: [Int], frame: Int) -> Int {
  claim result <= frame

  if frame <= 0 or is_edge(video, frame) { frame } else { bout_start(video, frame - 1) }
}

spec fn bout_end(video: [Int], frame: Int) -> Int {
  decreases video.size - frame
  claim result > frame

  next = frame + 1
  if next >= video.size or is_edge(video, next) { next } else { bout_end(video, next) }
}

pub spec fn is_in_short_bout(video: [Int], shortest: [Int], frame: Int) -> Bool {
  opaque

  0 <= frame < video.size
    and 0 <= video[frame] < shortest.size
    and bout_end(video, frame) - bout_start(video, frame) < shortest[video[frame]]
}

// The code just before the series of short bouts that a frame is in, or its own if it isn't in one.
// What's outside the video counts as unscored.
pub spec fn code_before(video: [Int], shortest: [Int], frame: Int) -> Int {
  decreases frame + 1

  if not 0 <= frame < video.size { return gap_code(shortest) }
  if not is_in_short_bout(video, shortest, frame) { return video[frame] }
  code_before(video, shortest, frame - 1)
}

// The same, for the code just after the series.
pub spec fn code_after(video: [Int], shortest: [Int], frame: Int) -> Int {
  decreases video.size - frame

  if not 0 <= frame < video.size { return gap_code(shortest) }
  if not is_in_short_bout(video, shortest, frame) { return video[frame] }
  code_after(video, shortest, frame + 1)
}

// A frame's code once the short bouts have gone.
pub spec fn smoothed_code(video: [Int], shortest: [Int], frame: Int) -> Int {
  opaque

  before = code_before(video, shortest, frame)
  if before != gap_code(shortest) { before } else { code_after(video, shortest, frame) }
}

pub spec fn smoothed(video: [Int], shortest: [Int]) -> [Int] {
  opaque

  claim result.size == video.size
  claim every frame, code in result { code == smoothed_code(video, shortest, frame) }

  range_list(0, video.size).map(frame => smoothed_code(video, shortest, frame))
}

// How many short bouts of a code start before `end`.
pub spec fn count_short(video: [Int], shortest: [Int], code: Int, end: Int) -> Int {
  if end <= 0 { return 0 }
  is_one = starts_bout(video, code, end - 1) and is_in_short_bout(video, shortest, end - 1)
  count_short(video, shortest, code, end - 1) + Int(is_one)
}

// These frames are all that's between two bouts of one behavior. They're no more than its longest
// pause, and none is unscored.
pub spec fn can_bridge(video: [Int], longest: [Int], start: Int, end: Int) -> Bool {
  opaque

  0 < start < end < video.size
    and video[start - 1] == video[end]
    and 0 <= video[end] < gap_code(longest)
    and end - start <= longest[video[end]]
    and every frame in start..end {
      video[frame] != video[end] and video[frame] != gap_code(longest)
    }
}

// The first frame with a code from this one on, or the video's end.
spec fn next_with(video: [Int], code: Int, frame: Int) -> Int {
  require frame >= 0
  decreases video.size - frame
  claim frame <= result <= max(frame, video.size)
    and (result >= video.size or video[result] == code)
  claim every passed in frame..result { video[passed] != code }

  if frame >= video.size or video[frame] == code {
    frame
  } else {
    next_with(video, code, frame + 1)
  }
}

// The end of the bridged pause that a frame is in, or the frame itself if it's in none. A pause is
// bridged if it can be, and doesn't start inside an earlier one that was.
pub spec fn bridge_end(video: [Int], longest: [Int], frame: Int) -> Int {
  claim result == frame or 0 < frame < result < video.size

  if not 0 < frame < video.size { return frame }
  earlier = bridge_end(video, longest, frame - 1)
  if earlier >= frame { return earlier }
  end = next_with(video, video[frame - 1], frame)
  if can_bridge(video, longest, frame, end) { end } else { frame }
}

pub spec fn is_bridged(video: [Int], longest: [Int], frame: Int) -> Bool {
  bridge_end(video, longest, frame) > frame
}

pub spec fn bridged(video: [Int], longest: [Int]) -> [Int] {
  opaque

  claim result.size == video.size
  claim every frame, code in result { code == video[bridge_end(video, longest, frame)] }

  range_list(0, video.size).map(frame => video[bridge_end(video, longest, frame)])
}

// How many bridged pauses follow a bout of a code, and start no later than `last`.
pub spec fn count_bridged(video: [Int], longest: [Int], code: Int, last: Int) -> Int {
  if last <= 0 { return 0 }
  starts = is_bridged(video, longest, last) and not is_bridged(video, longest, last - 1)
  count_bridged(video, longest, code, last - 1) + Int(starts and video.get(last - 1) == code)
}

// The frame is in a series of short bouts that has a behavior on neither side.
pub spec fn is_stranded(video: [Int], shortest: [Int], frame: Int) -> Bool {
  is_in_short_bout(video, shortest, frame)
    and code_before(video, shortest, frame) == gap_code(shortest)
    and code_after(video, shortest, frame) == gap_code(shortest)
}

pub spec fn has_no_short_bout(video: [Int], shortest: [Int]) -> Bool {
  opaque

  every start in 0..video.size {
    every end in 0..video.size + 1 {
      if is_bout(video, start, end) { end - start >= (shortest.get(video[start]) else 0) }
    }
  }
}

pub spec fn has_nothing_to_bridge(video: [Int], longest: [Int]) -> Bool {
  opaque

  every start in 0..video.size {
    every end in 0..video.size { not can_bridge(video, longest, start, end) }
  }
}
