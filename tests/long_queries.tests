// Totals, rank, select and delays, on recordings that are too long to expand into frames.

import random
import ./helpers/long_checks { expect_each_bout, expect_window }
import ./helpers/long_videos {
  Phase, Phases, any_edge, busy_phases, index_of_bouts, random_video, varied_names,
}

fn expect_matches(behaviors: Size, phases: [Phase], seed: Int) {
  names = varied_names(behaviors)
  video = random_video(names, phases, seed)
  index = index_of_bouts(names, video)
  expect_each_bout(index, video)
  expect_window(index, video, 0, index.frames)
  var rng = random.new(seed)
  for _ in 0..8 {
    (a, b) = (any_edge(edit rng, video), any_edge(edit rng, video))
    expect_window(index, video, min(a, b), max(a, b))
  }
}

test "a long recording matches a plain list of bouts" (behaviors: u8, phases: Phases, seed: u32) {
  expect_matches(behaviors % 24, phases, seed)
}

test "thousands of bouts match a plain list" {
  (behaviors, scale, outage) =
    each((8, 6, 24), (14, 0, 0), (15, 0, 0), (16, 6, 24), (3, 11, 0), (8, 6, 40))
  expect_matches(behaviors, busy_phases(scale, outage), 1)
}
