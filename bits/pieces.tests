// The claims would hold even if a merge always gave up, and left its work to the slower code.

fn blocks_of(bout_frames: Int) -> Blocks {
  var blocks = Blocks()
  for block in 0..6 {
    var edges = [0; block_size + 1]
    for k in 0..=block_size { edges[k] = (block * block_size + k) * bout_frames }
    blocks.push(edges, List.filled_by(block_size, k => k % 2))
  }

  blocks.finish()
  blocks
}

// Returns where the first batch stops, if the two can be merged 16 bouts at a time.
fn first_stop(first_frames: Int, second_frames: Int) -> Int? {
  (first, second) = (blocks_of(first_frames), blocks_of(second_frames))
  matching = Matching { first_unscored: 2, second_unscored: 2, first_codes: [0; nibble_count] }
  end = min(first.end(5), second.end(5))
  var pieces = Pieces {}
  is_merged = pieces.merge(first, second, matching, 0, end, proof_only([]), proof_only([]))
  if is_merged { pieces.edges[pieces.count] } else { none }
}

// A batch has four blocks of the one whose bouts are shorter, unless a block spans over 16 bits.
test first_stop {
  1, 1       => 256
  30, 40     => 7680
  1023, 1000 => 256_000
  1024, 30   => none
  30, 1024   => none
}
