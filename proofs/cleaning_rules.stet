// Lemmas that apply the rules of cleaning to whole bouts.

part of cleaning_rules

// A bout is short as a whole, and is counted once.
pub proof fn judges_bout(video: [Int], shortest: [Int], start: Int, end: Int, at: Int) {
  require are_limits(video, shortest), is_bout(video, start, end), start <= at <= end

  spec is_short = end - start < shortest[video[start]]
  claim every frame in start..at { is_in_short_bout(video, shortest, frame) == is_short }
  claim is_short
    or every frame in start..at { smoothed_code(video, shortest, frame) == video[start] }
  claim every code in 0..shortest.size {
    count_short(video, shortest, code, at)
      == count_short(video, shortest, code, start)
        + Int(is_short and code == video[start] and at > start)
  }

  if at > start { judges_bout(video, shortest, start, end, at - 1) }
}

pub proof fn relabels_series(video: [Int], shortest: [Int], start: Int, end: Int) {
  require every frame in start..end { is_in_short_bout(video, shortest, frame) }

  spec (before, after) = (code_before(video, shortest, start - 1), code_after(video, shortest, end))
  claim every frame in start..end {
    smoothed_code(video, shortest, frame)
      == if before == gap_code(shortest) { after } else { before }
  }
}

// If a bout's first frame isn't swallowed, none of it is.
proof fn keeps_bout(video: [Int], longest: [Int], start: Int, end: Int, at: Int) {
  require is_bout(video, start, end), not is_bridged(video, longest, start), start <= at < end
  claim every frame in start..at + 1 { not is_bridged(video, longest, frame) }
  claim every code in 0..longest.size {
    count_bridged(video, longest, code, at) == count_bridged(video, longest, code, start)
  }

  if at > start { keeps_bout(video, longest, start, end, at - 1) }
}

// A pause is bridged as a whole, and no other starts inside it.
proof fn fills_pause(video: [Int], longest: [Int], start: Int, at: Int) {
  spec end = bridge_end(video, longest, start)

  require start <= at <= end

  claim every frame in start..at + 1 { bridge_end(video, longest, frame) == end }
  claim every code in 0..longest.size {
    count_bridged(video, longest, code, at) == count_bridged(video, longest, code, start)
  }

  if at > start { fills_pause(video, longest, start, at - 1) }
}

// What happens from the start of one bout that isn't swallowed to the start of the next.
pub proof fn bridges_from(video: [Int], longest: [Int], start: Int, end: Int) {
  require is_bout(video, start, end), not is_bridged(video, longest, start)

  spec next = bridge_end(video, longest, end)
  claim every other: Int {
    can_bridge(video, longest, end, other) == (other == next and next > end)
  }

  claim is_edge(video, next) and not is_bridged(video, longest, next)
  claim every frame in start..next { bridged(video, longest)[frame] == video[start] }
  claim every code in 0..longest.size {
    count_bridged(video, longest, code, next)
      == count_bridged(video, longest, code, start) + Int(code == video[start] and next > end)
  }

  keeps_bout(video, longest, start, end, end - 1)
  fills_pause(video, longest, end, next)
}
