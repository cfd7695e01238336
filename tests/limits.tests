// Recordings that reach the end of a block, of 32 bits and of an Int.

import ../bouts { Bout, Criterion, cross_check, disagreements, unscored }
import ./helpers/long_checks { expect_each_bout, expect_summary, expect_window }
import ./helpers/long_videos { Phase, index_of_bouts, random_video, varied_names }
import ./helpers/plain_bouts { is_disagreement }
import ./helpers/plain_cleaning { expect_same_cleaning }

// With 14 behaviors, every code is in use but the one for a block's empty slots.
test "a recording can end at a block's end, or on either side of it" {
  names = varied_names(each(1, 14, 15))
  labels = names + [unscored]
  video = List.filled_by(each(63, 64, 65, 128, 512, 513), number => {
    Bout { label: labels[number % labels.size], start: 2 * number, end: 2 * number + 2 }
  })

  index = index_of_bouts(names, video)
  expect_each_bout(index, video)
  for start in index.frames - 4..=index.frames { expect_window(index, video, start, index.frames) }
  expect cross_check(index, index, 0, index.frames).disagreed == 0
  expect disagreements(index, index, 0, index.frames).count() == 0
}

test "short bouts can carry on past the last frame that fits in 32 bits" {
  names = varied_names(8)
  pause = (1 << 32) - each(1, 3000)
  videos = List.filled_by(2, seed => {
    short = random_video(names, [Phase { stretches: 255, scale: 6, labels: 200 }], seed)
    later = short.map(bout => Bout { ..bout, start: bout.start + pause, end: bout.end + pause })
    label = if later[0].label == unscored { names[0] } else { unscored }
    [Bout { label, start: 0, end: pause }] + later
  })

  (first, second) = (index_of_bouts(names, videos[0]), index_of_bouts(names, videos[1]))
  expect_each_bout(first, videos[0])
  expect_window(first, videos[0], pause - 1, first.frames - 1)
  expected = plain_bouts.overlay(videos[0], videos[1]).filter(is_disagreement)
  expect disagreements(first, second, 0, min(first.frames, second.frames)).list() == expected
}

// Nothing is proved about a call that panics or never ends, as one that overflowed or went through
// the frames would.
test "every call answers on a recording of no frames, or as many as an Int can count" {
  names = varied_names(each(2, 14, 15, 40))
  (last, count) = (Int.max_value(), each(0, 1, 2, 64, 65, 200))
  labels = [names[0], unscored, names[names.size - 1]]

  // One bout takes all the frames that the others leave.
  long = each(0, count / 2, count - 1)
  edges = List.filled_by(count + 1, at => if at <= max(long, 0) { at } else { last - count + at })
  video = List.filled_by(count, at => {
    Bout { label: labels[at % 3], start: edges[at], end: edges[at + 1] }
  })

  index = index_of_bouts(names, video)
  expect_each_bout(index, video)
  for start in [0, index.frames / 2, max(index.frames - 1, 0), index.frames] {
    expect_window(index, video, start, index.frames)
  }

  check = cross_check(index, index, 0, index.frames)
  expect_summary(check, plain_bouts.overlay(video, video), names)
  expect disagreements(index, index, 0, index.frames).count() == 0
  for (shortest_bout, longest_pause) in [(0, last), (2, last), (last, 0)] {
    expect_same_cleaning(index, names.map(behavior => Criterion {
      behavior,
      shortest_bout,
      longest_pause,
    }))
  }
}
