// What follows from the rules of cleaning: which frames they leave alone, and that they leave
// nothing more to clean.

part of cleaning_rules

spec fn no_frame_is_short(video: [Int], shortest: [Int]) -> Bool {
  every frame in 0..video.size { not is_in_short_bout(video, shortest, frame) }
}

proof fn finds_bout(video: [Int], frame: Int) {
  require 0 <= frame < video.size
  claim is_bout(video, bout_start(video, frame), bout_end(video, frame))

  reaches_end(video, frame)
}

proof fn reaches_end(video: [Int], frame: Int) {
  require 0 <= frame < video.size
  decreases video.size - frame

  spec end = bout_end(video, frame)
  claim is_edge(video, end) and every at in frame..end { video[at] == video[frame] }

  if not is_edge(video, frame + 1) { reaches_end(video, frame + 1) }
}

proof fn short_frames_are_short_bouts(video: [Int], shortest: [Int]) {
  claim if no_frame_is_short(video, shortest) { has_no_short_bout(video, shortest) }

  claim every frame in 0..video.size {
    if has_no_short_bout(video, shortest) { not is_in_short_bout(video, shortest, frame) }
  } by {
    finds_bout(video, frame)
  }
}

// A bout whose frames all keep their code can only grow.
proof fn stays_long(video: [Int], changed: [Int], shortest: [Int], frame: Int) {
  require 0 <= frame < video.size, changed.size == video.size
  require not is_in_short_bout(video, shortest, frame)
  require every at in bout_start(video, frame)..bout_end(video, frame) {
    changed.get(at) == video[frame]
  }

  claim not is_in_short_bout(changed, shortest, frame)
}

// The first step only changes short bouts, and only leaves them unscored if they're stranded.
pub proof fn smooths_frame(video: [Int], shortest: [Int], frame: Int) {
  require are_limits(video, shortest), 0 <= frame < video.size

  spec (code, gap) = (smoothed(video, shortest)[frame], gap_code(shortest))
  claim code == video[frame] or is_in_short_bout(video, shortest, frame)
  claim (code == gap) == (video[frame] == gap or is_stranded(video, shortest, frame))
}

proof fn kept_bout_is_long(video: [Int], shortest: [Int], frame: Int) {
  require are_limits(video, shortest), 0 <= frame < video.size
  require not is_in_short_bout(video, shortest, frame)
  claim not is_in_short_bout(smoothed(video, shortest), shortest, frame)

  finds_bout(video, frame)
  end = bout_end(video, frame)
  judges_bout(video, shortest, bout_start(video, frame), end, end)
  stays_long(video, smoothed(video, shortest), shortest, frame)
}

// A series that takes the behavior before it joins a bout that's long enough.
proof fn joins_earlier_bout(video: [Int], shortest: [Int], frame: Int) {
  require are_limits(video, shortest), code_before(video, shortest, frame) != gap_code(shortest)
  decreases frame
  claim not is_in_short_bout(smoothed(video, shortest), shortest, frame)

  if is_in_short_bout(video, shortest, frame) {
    joins_earlier_bout(video, shortest, frame - 1)
  } else {
    kept_bout_is_long(video, shortest, frame)
  }
}

// So does one that takes the behavior after it.
proof fn joins_later_bout(video: [Int], shortest: [Int], frame: Int) {
  require are_limits(video, shortest), code_after(video, shortest, frame) != gap_code(shortest)
  require smoothed_code(video, shortest, frame) == code_after(video, shortest, frame)
  decreases video.size - frame
  claim not is_in_short_bout(smoothed(video, shortest), shortest, frame)

  if is_in_short_bout(video, shortest, frame) {
    joins_later_bout(video, shortest, frame + 1)
  } else {
    kept_bout_is_long(video, shortest, frame)
  }
}

proof fn smoothing_leaves_nothing_short(video: [Int], shortest: [Int], frame: Int) {
  require are_limits(video, shortest)
  claim not is_in_short_bout(smoothed(video, shortest), shortest, frame)

  if code_before(video, shortest, frame) != gap_code(shortest) {
    joins_earlier_bout(video, shortest, frame)
  } else if code_after(video, shortest, frame) != gap_code(shortest) {
    joins_later_bout(video, shortest, frame)
  }
}

// A bridged frame is in a pause that could be bridged, so it changes from one behavior to another.
pub proof fn bridges_frame(video: [Int], longest: [Int], frame: Int) {
  spec (end, gap) = (bridge_end(video, longest, frame), gap_code(longest))

  claim if end > frame {
    video[frame] != video[end] and video[frame] != gap and video[end] != gap
  }

  if frame > 0 { bridges_frame(video, longest, frame - 1) }
}

// A pause that swallows a bout's first frame swallows all of it.
proof fn swallows_bout(video: [Int], longest: [Int], frame: Int) {
  require 0 <= frame < video.size, not is_bridged(video, longest, frame)
  claim not is_bridged(video, longest, bout_start(video, frame))

  if not is_edge(video, frame) { swallows_bout(video, longest, frame - 1) }
}

proof fn bridging_leaves_nothing_short(video: [Int], shortest: [Int], longest: [Int], frame: Int) {
  require no_frame_is_short(video, shortest), 0 <= frame < video.size
  decreases video.size - frame
  claim not is_in_short_bout(bridged(video, longest), shortest, frame)

  if is_bridged(video, longest, frame) {
    bridging_leaves_nothing_short(video, shortest, longest, frame + 1)
  } else {
    finds_bout(video, frame)
    swallows_bout(video, longest, frame)
    stays_long(video, bridged(video, longest), shortest, frame)
  }
}

// If a pause could still be bridged, one that's no longer started there before, and would have
// been.
proof fn bridging_leaves_no_pause(video: [Int], longest: [Int], start: Int, end: Int) {
  claim not can_bridge(bridged(video, longest), longest, start, end)

  cleaned = bridged(video, longest)
  if can_bridge(cleaned, longest, start, end) {
    prove every frame in start..end { video[frame] != gap_code(longest) } by {
      bridges_frame(video, longest, frame)
    }
  }
}

pub proof fn leaves_nothing_to_clean(video: [Int], shortest: [Int], longest: [Int]) {
  require are_limits(video, shortest)

  spec smooth = smoothed(video, shortest)
  spec cleaned = bridged(smooth, longest)
  claim has_no_short_bout(cleaned, shortest) and has_nothing_to_bridge(cleaned, longest)

  prove every frame in 0..video.size { not is_in_short_bout(smooth, shortest, frame) } by {
    smoothing_leaves_nothing_short(video, shortest, frame)
  }

  prove every frame in 0..video.size { not is_in_short_bout(cleaned, shortest, frame) } by {
    bridging_leaves_nothing_short(smooth, shortest, longest, frame)
  }

  short_frames_are_short_bouts(cleaned, shortest)
  prove every start in 0..video.size {
    every end in 0..video.size { not can_bridge(cleaned, longest, start, end) }
  } by {
    bridging_leaves_no_pause(smooth, longest, start, end)
  }
}

pub proof fn leaves_clean_alone(video: [Int], shortest: [Int], longest: [Int]) {
  require has_no_short_bout(video, shortest), has_nothing_to_bridge(video, longest)
  claim bridged(smoothed(video, shortest), longest) == video

  short_frames_are_short_bouts(video, shortest)
  prove smoothed(video, shortest) == video
}
