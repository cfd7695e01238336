import random

// A bout's code and length.
type Video = List<(Int, Int)>

fn build(video: Video, label_count: Size) -> (Boundaries, FewLabels) {
  var boundaries = Boundaries(), labels = FewLabels(label_count), end = 0
  for chunk in video.chunks(block_size) {
    var edges = [end; block_size + 1], codes = [0; block_size]
    for k in 0..block_size {
      (code, length) = chunk.get(k) else (0, 0)
      (codes[k], edges[k + 1]) = (code, edges[k] + length)
    }

    boundaries.push(edges)
    labels.push(codes, chunk.size)
    end = edges[block_size]
  }

  boundaries.finish()
  labels.finish(boundaries)
  (boundaries, labels)
}

// Replays the video with running totals, and asks about each bout.
fn expect_matches(video: Video, label_count: Size) {
  (boundaries, labels) = build(video, label_count)
  var frames = List.filled(label_count, 0), bouts = List.filled(label_count, 0), start = 0
  for number, (code, length) in video {
    (block, slot, end) = (number / block_size, number % block_size, start + length)
    expect labels.code(block, slot) == code
    expect labels.bout(boundaries, code, bouts[code]) == Place { slot, start, end }
    expect labels.bouts_from(code, bouts[code]).1.trailing_zeros() == slot
    expect labels.next_start(boundaries, code, boundaries.block(block), slot) == start
    for inside in [0, length - 1] {
      expect labels.frame(boundaries, code, frames[code] + inside) == start + inside
      expect labels.frames_before(boundaries, code, start + inside) == frames[code] + inside
    }

    frames[code] += length
    bouts[code] += 1
    expect labels.bouts_before(boundaries, code, start + 1) == bouts[code]
    var totals = List<Int>()
    labels.each_total(boundaries, end, (_, total) => totals.push(total))
    expect totals == frames
    start = end
  }

  for code in 0..label_count {
    expect labels.frames(code) == frames[code] and labels.bout_count(code) == bouts[code]
  }
}

test "bouts of any length match running totals" (bouts: u8, labels: u8, scale: u8, seed: u32) {
  var rng = random.new(seed)
  label_count = 1 + labels % most_labels
  video = List.filled_by(bouts, _ => (rng.below(label_count), 1 + rng.below(1 << (scale % 24))))
  expect_matches(video, label_count)
}

test "one label can fill the widest block that isn't wide" {
  long = (0, 0xffff - 63)
  expect_matches(List.filled(63, (0, 1)) + [long, long] + List.filled(63, (0, 1)), 1)
}
