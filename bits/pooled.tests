data Vector { bits: [List<u8>; 4], widths: [words.Width; 3] }

fn lists_of(vector: Vector) -> Lists {
  Lists {
    lows: View { bits: vector.bits[0], width: vector.widths[0] },
    highs: vector.bits[1],
    zeros_before_ones: View { bits: vector.bits[2], width: vector.widths[1] },
    ones_before_zeros: View { bits: vector.bits[3], width: vector.widths[2] },
  }
}

test "lists read back, before and after they're gathered into one pool" (vectors: List<Vector>) {
  var all = vectors.map(vector => Pooled(lists_of(vector)))
  for at, own in all { expect own.lists() == lists_of(vectors[at]) }
  total_bytes = all.sum(own => own.size_in_bytes())
  gather(total_bytes, (edit gathering) => {
    for edit own in all { own.join(edit gathering) }
  })

  for at, own in all {
    expect own.lists() == lists_of(vectors[at]) and own.pool.size == total_bytes
  }
}
