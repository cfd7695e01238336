// Four lists of bytes that no longer change, kept end to end in a pool that others can share. A
// list that's allocated by itself has a header and is rounded up, which adds a lot to a short one.

pub type Part = Int where 0 <= it < 4
pub type Pool = Frozen<List<u8>>

pub type Pooled {
  pool: Pool,
  // Where each list starts, and then where the last one ends.
  edges: [Size; 5],
  pub readonly lists: ProofOnly<List<List<u8>>>,
} where edges[0] <= edges[1] <= edges[2] <= edges[3] <= edges[4] <= pool.size
  claim @lists.size == 4
  claim every k in 0..4 { @pool[@edges[k]..@edges[k + 1]] == @lists[k] }

// Copies the lists into a pool of their own.
pub fn Pooled.new(a: [u8], b: [u8], c: [u8], d: [u8]) -> Pooled {
  claim result.lists[0] == a and result.lists[1] == b
  claim result.lists[2] == c and result.lists[3] == d

  pool = Frozen.of(a + b + c + d)
  edges: [Size; 5] = [0, a.size, a.size + b.size, a.size + b.size + c.size, pool.size]
  Pooled { pool, edges, lists: proof_only([a, b, c, d]) }
}

pub inline fn Pooled.get(self, k: Part) -> [u8] {
  claim result == @lists[k]

  @pool[@edges[k]..@edges[k + 1]]
}

// Returns all four lists, end to end.
pub fn Pooled.bytes(self) -> [u8] { @pool[@edges[0]..@edges[4]] }

// Moves to a pool that has a copy of its bytes at `start`, and returns where they end.
pub fn Pooled.move_to(edit self, pool: Pool, start: Size) -> Size {
  require pool.slice(start, start + @bytes().size) == @bytes()
  claim @lists == old @lists

  shift = start - @edges[0]
  edges: [Size; 5] = [
    start,
    @edges[1] + shift,
    @edges[2] + shift,
    @edges[3] + shift,
    @edges[4] + shift,
  ]
  self = Pooled { pool, edges, lists: @lists }
  @edges[4]
}
