import random

fn sparse_of(members: [Int], largest: Int) -> Sparse {
  var writer = Writer(members.size, largest)
  for member in members { writer.push(member) }
  writer.finish()
}

// Checks every operation against the plain list, at each member and on both sides of it.
fn expect_matches(members: [Int], largest: Int) {
  sparse = sparse_of(members, largest)
  var walker = sparse.seek(0), positions: List<Int> = [0, largest / 3, largest / 2, largest]
  for rank, member in members {
    expect sparse.select(rank) == member
    expect sparse.next(edit walker) == member
    positions.push(member)
    if member > 0 { positions.push(member - 1) }
    if member < largest { positions.push(member + 1) }
  }

  for position in positions {
    rank = members.partition_point(member => member < position)
    var cursor = sparse.seek(position)
    expect cursor.rank == rank
    if rank > 0 { expect sparse.before(cursor) == members[rank - 1] }
    if rank < members.size { expect sparse.next(edit cursor) == members[rank] }
  }
}

test "every vector of up to ten bits agrees with a plain list" {
  for size in 1..=10 {
    for bits in 0..1 << size {
      members = List.filled_by(size, bit => bit).filter(bit => ((bits >> bit) & 1) == 1)
      expect_matches(members, size - 1)
    }
  }
}

// A stretch of members whose gaps are up to 2^scale.
data Cluster { count: u8, scale: Int } where 0 <= scale <= 48
type Clusters = List<Cluster> where it.size <= 12

test "clustered members agree with a plain list" (clusters: Clusters, slack: u32, seed: u32) {
  var rng = random.new(seed), members = List<Int>(), free = 0
  for cluster in clusters {
    for _ in 0..=cluster.count {
      members.push(free + rng.below(1 << cluster.scale))
      free = members[members.size - 1] + 1
    }
  }

  expect_matches(members, free + slack)
}

test "long runs of empty buckets and crowded buckets are searched correctly" {
  for count in [63, 64, 65, 127, 128, 129, 383, 384, 385, 3000] {
    crowd = List.filled_by(count, rank => rank * 3)
    far = 1 << 40
    spread = crowd + crowd.map(member => far + member) + crowd.map(member => 5 * far + member)
    expect_matches(spread, 6 * far)
  }
}

test "members can be as large as an Int" {
  largest = Int.max_value()
  expect_matches([], largest)
  expect_matches([largest], largest)
  expect_matches([0, 1, largest - 1, largest], largest)
}

test "a member takes under four bits more than the logarithm of the mean gap" {
  for gap_bits in [0, 6, 40] {
    members = List.filled_by(10_000, rank => rank << gap_bits)
    expect sparse_of(members, 10_000 << gap_bits).size_in_bytes() * 8 < 10_000 * (gap_bits + 4)
  }
}
