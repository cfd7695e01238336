// Lemmas that apply the rules of cleaning to whole bouts.

part of cleaning_rules

proof fn finds_edges(video: [Int], start: Int, end: Int, frame: Int) {
  require is_bout(video, start, end), start <= frame < end
  claim bout_start(video, frame) == start
  claim bout_end(video, frame) == end
}

// A bout is short as a whole, and is counted once.
pub proof fn judges_bout(video: [Int], shortest: [Int], start: Int, end: Int, at: Int) {
  require are_limits(video, shortest), is_bout(video, start, end), start <= at <= end

  spec is_short = end - start < shortest[video[start]]
  claim every frame in start..at { is_in_short_bout(video, shortest, frame) == is_short }
  claim is_short
    or every frame in start..at { smoothed_code(video, shortest, frame) == video[start] }
  claim every code in 0..shortest.size {
    count_short(video, shortest, code, at)
      == count_short(video, shortest, code, start)
        + Int(is_short and code == video[start] and at > start)
  }

  if at > start {
    judges_bout(video, shortest, start, end, at - 1)
    finds_edges(video, start, end, at - 1)
  }
}

// Every frame of a series of short bouts has the same neighbors.
proof fn shares_neighbors(video: [Int], shortest: [Int], start: Int, end: Int, at: Int) {
  require every frame in start..end { is_in_short_bout(video, shortest, frame) }
  require start <= at < end
  claim code_before(video, shortest, at) == code_before(video, shortest, start - 1)
  claim code_after(video, shortest, at) == code_after(video, shortest, end)
}

pub proof fn relabels_series(video: [Int], shortest: [Int], start: Int, end: Int) {
  require every frame in start..end { is_in_short_bout(video, shortest, frame) }

  spec (before, after) = (code_before(video, shortest, start - 1), code_after(video, shortest, end))
  claim every frame in start..end {
    smoothed_code(video, shortest, frame)
      == if before == gap_code(shortest) { after } else { before }
  } by {
    shares_neighbors(video, shortest, start, end, frame)
  }
}
