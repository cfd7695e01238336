// Cleaning of recordings that are too long to expand into frames.

import random
import ../bouts { Criterion }
import ./helpers/long_checks { expect_each_bout, expect_window }
import ./helpers/long_videos { Phases, any_edge, index_of_bouts, random_video, varied_names }
import ./helpers/plain_cleaning { expect_same_cleaning }

test "a long recording is cleaned into an ordinary index" (count: u8, phases: Phases, seed: u32) {
  names = varied_names(count % 24)
  video = random_video(names, phases, seed)
  var rng = random.new(seed)
  criteria = names.map(behavior => {
    frames = rng.choice(video)?.frames() else 0
    Criterion {
      behavior,
      shortest_bout: rng.below(2) * frames,
      longest_pause: rng.below(20) * frames,
    }
  })

  index = index_of_bouts(names, video)
  expect_same_cleaning(index, criteria)
  cleaned = index.clean(criteria).index
  bouts = cleaned.bouts_in(0, cleaned.frames).list()
  expect_each_bout(cleaned, bouts)
  expect_window(cleaned, bouts, any_edge(edit rng, video), cleaned.frames)
}
