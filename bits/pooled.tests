test "lists read back, before and after they move" (lists: [List<u8>; 4], neighbor: List<u8>) {
  var pooled = Pooled(lists[0], lists[1], lists[2], lists[3])
  for k in 0..4 { expect pooled.get(k) == lists[k] }
  pool = Frozen.of(neighbor + pooled.bytes() + neighbor)
  expect pooled.move_to(pool, neighbor.size) == pool.size - neighbor.size
  for k in 0..4 { expect pooled.get(k) == lists[k] }
}
