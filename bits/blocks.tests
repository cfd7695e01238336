import random

// Returns the edges of bouts of these lengths, in whole blocks.
fn plain_blocks(lengths: [Int]) -> List<Edges> {
  var blocks = List<Edges>(), end = 0
  for chunk in lengths.chunks(block_size) {
    var edges = [end; block_size + 1]
    for k in 0..block_size { edges[k + 1] = edges[k] + (chunk.get(k) else 0) }
    blocks.push(edges)
    end = edges[block_size]
  }

  blocks
}

fn expect_matches(lengths: [Int]) {
  plain = plain_blocks(lengths)
  var blocks = Blocks()
  for edges in plain { blocks.push(edges, [0; block_size]) }
  blocks.finish()

  for block, edges in plain {
    var found = [0; block_size + 1]
    blocks.read_edges(block, edit found)
    expect found == edges
    for slot in 0..min(block_size, lengths.size - block * block_size) {
      place = Place { slot, start: edges[slot], end: edges[slot + 1] }
      expect blocks.place(block, slot) == place
      for frame in [place.start, place.end - 1] {
        expect blocks.block_at(frame) == block
        expect blocks.place_at(block, frame) == place
      }
    }
  }
}

// A stretch of bouts that are each up to 2^scale frames.
data Cluster { count: u8, scale: Int } where 0 <= scale <= 52
type Clusters = List<Cluster> where it.size <= 6

test "clustered bouts agree with a plain list" (clusters: Clusters, seed: u32) {
  var rng = random.new(seed)
  expect_matches(
    clusters.flat_map(it => List.filled_by(it.count, _ => 1 + rng.below(1 << it.scale)))
  )
}

test "a block's span can be on either side of each width" {
  short = List.filled(block_size - 1, 1)
  for bits in 16..=56 by 8 {
    for span in [(1 << bits) - 1, 1 << bits] {
      long: List<Int> = [span - short.size]
      expect_matches(long + short + short + long + [3])
    }
  }

  expect_matches([1, Int.max_value() - 2, 1])
}

test "a window's bouts are estimated by the blocks that it touches" {
  var blocks = Blocks()
  for block in 0..3 {
    var edges = [0; block_size + 1]
    for k in 0..=block_size { edges[k] = block * block_size + k }
    blocks.push(edges, List.filled_by(block_size, k => k % 2))
  }

  expect blocks.most_bouts_in(64, 128) == 64 and blocks.most_bouts_in(63, 129) == 192
  expect blocks.most_bouts_in(0, 0) == 0 and blocks.most_bouts_in(192, 192) == 0
}
