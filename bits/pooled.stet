// A sparse vector's four lists, kept end to end in a pool that other vectors can share. A list
// that's allocated by itself has a header and is rounded up, which adds a lot to a short one.

import ./packed { View }
import ./words

// The lists of the encoding that sparse.stet describes.
pub data Lists { lows: View, highs: [u8], zeros_before_ones: View, ones_before_zeros: View }

type Pool = Frozen<List<u8>>

// An index can have thousands of vectors, so their widths are kept in a byte each.
type ByteWidth = u8 where it <= words.max_width

pub type Pooled {
  pool: Pool,
  // Where each list starts, and then where the last one ends.
  edges: [Size; 5],
  low_width: ByteWidth,
  zeros_width: ByteWidth,
  ones_width: ByteWidth,
} where edges[0] <= edges[1] <= edges[2] <= edges[3] <= edges[4] <= pool.size

// Copies the lists into a pool of their own.
pub fn Pooled.new(lists: Lists) -> Pooled {
  claim result.lists() == lists

  (a, b) = (lists.lows.bits, lists.highs)
  (c, d) = (lists.zeros_before_ones.bits, lists.ones_before_zeros.bits)
  pool = Frozen.of(a + b + c + d)
  edges: [Size; 5] = [0, a.size, a.size + b.size, a.size + b.size + c.size, pool.size]
  Pooled {
    pool,
    edges,
    low_width: u8(lists.lows.width),
    zeros_width: u8(lists.zeros_before_ones.width),
    ones_width: u8(lists.ones_before_zeros.width),
  }
}

// It's inline, so a caller only pays for the lists that it reads.
pub inline fn Pooled.lists(self) -> Lists {
  Lists {
    lows: View { bits: @pool[@edges[0]..@edges[1]], width: @low_width },
    highs: @pool[@edges[1]..@edges[2]],
    zeros_before_ones: View { bits: @pool[@edges[2]..@edges[3]], width: @zeros_width },
    ones_before_zeros: View { bits: @pool[@edges[3]..@edges[4]], width: @ones_width },
  }
}

pub fn Pooled.size_in_bytes(self) -> Int { @bytes().size }

// Returns all four lists, end to end.
fn Pooled.bytes(self) -> [u8] { @pool[@edges[0]..@edges[4]] }

// A pool that vectors are joining. There's no `pool` until all of them have been copied.
pub type Gathering { copies: List<u8> = [], pool: Pool? = none, moved_bytes: Size = 0 }

// Moves vectors that have `total_bytes` between them into one pool. That can't be shared until it's
// full, so `join_all` runs twice: first each vector is copied, and then each moves to its copy. A
// vector finds its copy by its turn, so both runs must `join` the same ones in the same order.
pub inline fn gather(total_bytes: Size, join_all: fn(edit Gathering)) {
  var copying = Gathering {}
  copying.copies.reserve_exact(total_bytes)
  join_all(edit copying)
  var moving = Gathering { pool: Frozen.of(take copying.copies) }
  join_all(edit moving)
}

pub fn Pooled.join(edit self, edit gathering: Gathering) {
  claim @lists() == (old self).lists()

  match gathering.pool {
    none => gathering.copies.extend(@bytes())
    some(pool) => gathering.moved_bytes = @move_to(pool, gathering.moved_bytes)
  }
}

// Moves to a pool that has a copy of its bytes at `start`, and returns where they end.
fn Pooled.move_to(edit self, pool: Pool, start: Size) -> Size {
  require pool.slice(start, start + @bytes().size) == @bytes()
  claim @lists() == (old self).lists()

  shift = start - @edges[0]
  edges: [Size; 5] = [
    start,
    @edges[1] + shift,
    @edges[2] + shift,
    @edges[3] + shift,
    @edges[4] + shift,
  ]
  self = Pooled { ..self, pool, edges }
  @edges[4]
}
