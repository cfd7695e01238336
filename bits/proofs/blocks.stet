// Lemmas about how a block's edges are stored.

part of blocks

// The body has the top of each offset, and the tails have the bytes below that.
spec fn is_stored(edges: [Int], body: Body, tails: [[u8; block_size]]) -> Bool {
  opaque

  edges.size == block_size + 1
    and tails.size <= 6
    and (every k in 0..block_size + 1 {
      body.edges[k] == (edges[k] - edges[0]) >> (8 * tails.size)
    })
    and every byte, tail in tails {
      every k in 0..block_size { tail[k] == ((edges[k + 1] - edges[0]) >> (8 * byte)) & 0xff }
    }
}

proof fn puts_byte_back(offset: Int, byte: Int) {
  require 0 <= offset <= Int.max_value(), 0 <= byte < 6
  claim ((offset >> (8 * (byte + 1))) << 8) | ((offset >> (8 * byte)) & 0xff)
    == offset >> (8 * byte)
}

spec fn has_offsets(body: Body, edges: [Int]) -> Bool {
  edges.size == block_size + 1
    and every k in 0..block_size + 1 { body.edges[k] == edges[k] - edges[0] }
}

// Bouts that have other codes add nothing.
proof fn skips_others(body: Body, edges: [Int], code: Int, end: Int, from: Int, to: Int) {
  require edges.size == block_size + 1, 0 <= from <= to <= block_size
  require every k in from..to { body.nibble(k) != code }
  claim body.sum_of(edges, code, end, to) == body.sum_of(edges, code, end, from)

  if from < to { skips_others(body, edges, code, end, from, to - 1) }
}

// `left` has a bit for each bout with a code, from a slot on.
spec fn marks_from(left: u64, body: Body, code: Int, from: Int) -> Bool {
  0 <= from <= block_size
    and every k in 0..block_size { has_bit(left, k) == (k >= from and body.nibble(k) == code) }
}

// A block that ends before the latest bout stays right as the video grows.
pub proof fn still_shows(blocks: Blocks, block: Int, frames: [Int], more: [Int]) {
  require blocks.shows(block, frames), blocks.start_of(blocks.bodies.size) < frames.size
  claim blocks.shows(block, frames + more)
}
