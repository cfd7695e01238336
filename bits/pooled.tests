test "lists read back, before and after they move" (
  bits: [List<u8>; 4],
  widths: [words.Width; 3],
  neighbor: List<u8>,
) {
  lists = Lists {
    lows: View { bits: bits[0], width: widths[0] },
    highs: bits[1],
    zeros_before_ones: View { bits: bits[2], width: widths[1] },
    ones_before_zeros: View { bits: bits[3], width: widths[2] },
  }

  var pooled = Pooled(lists)
  expect pooled.lists() == lists
  pool = Frozen.of(neighbor + pooled.bytes() + neighbor)
  expect pooled.move_to(pool, neighbor.size) == pool.size - neighbor.size
  expect pooled.lists() == lists
}
