// Lemmas that tie a list of starts and a list of totals to a video's bouts.

part of runs

// These are the first bouts of a code, and the totals are its frames before each and after the
// last.
spec fn are_runs(video: [Int], code: Int, starts: [Int], totals: [Int]) -> Bool {
  opaque

  totals.size == starts.size + 1 and totals[0] == 0 and every number, start in starts {
    is_nth_bout(video, code, number, start, start + totals[number + 1] - totals[number])
      and totals[number] == frames_before(video, code, start)
  }
}

// What a run's place in the lists says about the ranks at its ends, and at a position.
proof fn run_ranks(runs: Runs, number: Int, position: Int) {
  require 0 <= number < runs.starts.size

  spec (shown, code, start) = (runs.video, runs.code, runs.starts.members[number])
  spec (before, after) = (runs.totals.members[number], runs.totals.members[number + 1])
  spec end = start + after - before
  claim is_nth_bout(shown, code, number, start, end)
  claim if position <= start {
    frames_before(shown, code, position) <= before and bouts_before(shown, code, position) <= number
  }

  claim if position >= end { frames_before(shown, code, position) >= after }
  claim if position > start { bouts_before(shown, code, position) > number }
  claim if start <= position <= end {
    frames_before(shown, code, position) == before + position - start
  }

  claim if start <= position < end { shown[position] == code }
}

// Both ranks at a position, given how many runs start before it.
proof fn ranks_at(runs: Runs, count: Int, position: Int) {
  spec (starts, totals) = (runs.starts.members, runs.totals.members)

  require 0 <= count <= starts.size, position <= runs.video.size
  require count == 0 or starts[count - 1] < position
  require count == starts.size or position <= starts[count]

  claim bouts_before(runs.video, runs.code, position) == count
  claim frames_before(runs.video, runs.code, position)
    == if count == 0 {
      0
    } else {
      min(totals[count - 1] + position - starts[count - 1], totals[count])
    }

  if count > 0 { run_ranks(runs, count - 1, position) }
  if count < starts.size { run_ranks(runs, count, position) }
}
