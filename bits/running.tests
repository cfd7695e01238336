import random

// A bout's code and length.
type Video = List<(Int, Int)>

fn build(video: Video, label_count: Size) -> (Blocks, List<Running>) {
  var blocks = Blocks(), end = 0
  for chunk in video.chunks(block_size) {
    var edges = [end; block_size + 1], codes = [0; block_size]
    for k in 0..block_size {
      (code, length) = chunk.get(k) else (no_bout, 0)
      (codes[k], edges[k + 1]) = (code, edges[k] + length)
    }

    blocks.push(edges, codes)
    end = edges[block_size]
  }

  blocks.finish()
  (blocks, for_labels(blocks, label_count, proof_only([])))
}

// Replays the video with running totals, and asks about each bout.
fn expect_matches(video: Video, label_count: Size) {
  (blocks, labels) = build(video, label_count)
  var frames = List.filled(label_count, 0), bouts = List.filled(label_count, 0), start = 0
  for number, (code, length) in video {
    (block, slot, end) = (number / block_size, number % block_size, start + length)
    expect blocks.bodies[block].code(slot) == code
    expect labels[code].bout(blocks, bouts[code]) == Place { slot, start, end }
    expect labels[code].bouts_from(blocks, bouts[code]).1.trailing_zeros() == slot
    expect labels[code].race(labels[(code + 1) % label_count], blocks, start).0 == start
    for inside in [0, length - 1] {
      expect labels[code].frame(blocks, frames[code] + inside) == start + inside
      expect labels[code].next_frame(blocks, start + inside) == start + inside
      expect labels[code].frames_before(blocks, start + inside) == frames[code] + inside
    }

    frames[code] += length
    bouts[code] += 1
    expect labels[code].bouts_before(blocks, start + 1) == bouts[code]
    expect totals(labels, blocks, 0, end)[..label_count] == frames
    expect labels[code].frames_in(blocks, start, end) == length
    start = end
  }

  for code in 0..label_count {
    expect labels[code].frame_count() == frames[code] and labels[code].bout_count() == bouts[code]
  }
}

test "bouts of any length match running totals" (bouts: u8, labels: u8, scale: u8, seed: u32) {
  var rng = random.new(seed)
  label_count = 1 + labels % most_labels
  video = List.filled_by(bouts, _ => (rng.below(label_count), 1 + rng.below(1 << (scale % 24))))
  expect_matches(video, label_count)
}

test "one label can fill the widest block that isn't wide" {
  long = (0, 0xffff - 63)
  expect_matches(List.filled(63, (0, 1)) + [long, long] + List.filled(63, (0, 1)), 1)
}
