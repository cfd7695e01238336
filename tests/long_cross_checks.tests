// Cross-checks of recordings that are too long to expand into frames.

import random
import ../bouts { Disagreement, cross_check, disagreements }
import ./helpers/long_checks { expect_summary }
import ./helpers/long_videos {
  Phase, Phases, any_edge, busy_phases, index_of_bouts, random_video, varied_names,
}
import ./helpers/plain_bouts { is_disagreement }

fn expect_cross_checks(behaviors: (Size, Size), these: [Phase], those: [Phase], seed: Int) {
  first_names = varied_names(behaviors.0)
  second_names = varied_names(behaviors.1).reversed()
  (a, b) = (random_video(first_names, these, seed), random_video(second_names, those, seed + 1))
  (first, second) = (index_of_bouts(first_names, a), index_of_bouts(second_names, b))
  frames = min(first.frames, second.frames)
  var rng = random.new(seed), edges: List<Int> = [0, frames]
  for video in [a, b] {
    edges.push(any_edge(edit rng, plain_bouts.bouts_in(video, 0, frames)))
  }

  edges.sort()
  for (from, to) in [(0, 3), (1, 2), (0, 1), (2, 3)] {
    (start, end) = (edges[from], edges[to])
    check = cross_check(first, second, start, end)
    var cells = Map<(Text, Text), Int>(), different = List<Disagreement>()
    pieces =
      plain_bouts.overlay(plain_bouts.bouts_in(a, start, end), plain_bouts.bouts_in(b, start, end))
    for it in pieces {
      cells.get_or_insert((it.first, it.second), 0) += it.end - it.start
      if is_disagreement(it) { different.push(it) }
    }

    for (row, column), expected in cells { expect check.frames(row, column) == expected }
    expect check.agreed + check.disagreed + check.unscored == end - start
    expect check.disagreed == different.sum(it => it.end - it.start)
    expect disagreements(first, second, start, end).list() == different
    expect_summary(check, pieces, first_names)
  }
}

test "long labelings are cross-checked" (a: u8, b: u8, these: Phases, those: Phases, seed: u32) {
  expect_cross_checks((a % 20, b % 20), these, those, seed)
}

test "thousands of bouts are cross-checked" {
  behaviors = each((8, 8), (14, 14), (15, 15), (3, 16), (16, 3))
  (first, second) = each((6, 6), (0, 0), (1, 7), (7, 1), (16, 16))
  expect_cross_checks(behaviors, busy_phases(first, 26), busy_phases(second, 26), 1)
}
