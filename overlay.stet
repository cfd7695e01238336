// Lays one labeling over another, and cuts a window into pieces in which neither changes. A
// cross-check counts those pieces, and `disagreements` lists the ones that differ.

part of bouts

type Verdict = agreed | disagreed | unscored

// Goes through the window `at..end`, a batch of pieces at a time.
type Overlay {
  first: read Index,
  second: read Index,
  at: Int,
  end: Int,
  // It's there if both have few labels.
  matching: Matching?,
  shift: Shift,
  // Whether a batch has to say which of its pieces differ.
  marks_differing: Bool,
  pieces: Pieces = Pieces {},
  these: Reader = Reader {},
  those: Reader = Reader {},
}
  claim @these.is_for(@first) and @those.is_for(@second)
  claim @first.has_window(@at, @end) and @second.has_window(@at, @end)
  claim @second.labels.size <= 1 << @shift
  claim if @matching is some(matching) {
    @first.lengths is :few(_)
      and @second.lengths is :few(_)
      and @shift == nibble_bits
      and are_matched(@first.labels, @second.labels, matching)
  }

spec fn are_matched(first: [Text], second: [Text], matching: Matching) -> Bool {
  matching.first_unscored == first.size - 1
    and matching.second_unscored == second.size - 1
    and every column, b in second {
      every row, a in first { (matching.first_codes[column] == row) == (a == b) }
    }
}

spec fn Overlay.is_of(self, first: Index, second: Index, end: Int) -> Bool {
  identical(@first, first) and identical(@second, second) and @end == end
}

// The batch has the pieces from `start` on, and marks those that differ if it has to.
spec fn Overlay.has_batch(self, start: Int) -> Bool {
  @pieces.cuts(@first.video, @second.video, @shift, start, @end)
    and if @marks_differing {
      every piece in 0..most_pieces {
        bit_at(@pieces.differing, piece) == differs(@first, @second, @pieces, piece)
      }
    }
}

spec fn differs(first: Index, second: Index, pieces: Pieces, piece: Int) -> Bool {
  0 <= piece < pieces.count
    and pieces.edges[piece] < pieces.edges[piece + 1]
    and has_verdict(first, second, pieces.edges[piece], :disagreed)
}

fn Overlay.new(first: Index, second: Index, start: Int, end: Int, marks_differing: Bool) -> Overlay
    fails Problem {
  claim succeeds == (first.has_window(start, end) and second.has_window(start, end))
  claim if succeeds {
    result.is_of(first, second, end)
      and result.at == start
      and result.pieces.count == 0
      and result.marks_differing == marks_differing
  }

  check_window(start, end, first.frames)
  check_window(start, end, second.frames)
  var matching: Matching? = none
  if first.lengths is :few(_) and second.lengths is :few(_) {
    var codes = [u32(0); nibble_count]
    for code, label in second.labels {
      invariant every column, b in second.labels[..code] {
        every row, a in first.labels { (codes[column] == row) == (a == b) }
      }

      codes[code] = u32(first.codes.get(label) else first.labels.size)
    }

    matching = Matching {
      first_unscored: unscored_code(first.labels),
      second_unscored: unscored_code(second.labels),
      first_codes: codes,
    }
  }

  shift = max(unscored_code(second.labels).bit_width(), nibble_bits)
  Overlay { first, second, at: start, end, matching, shift, marks_differing }
}

inline fn Overlay.compare(self, first: Int, second: Int) -> Verdict {
  proved require 0 <= first < @first.labels.size and 0 <= second < @second.labels.size
  claim result == verdict_of(@first.labels[first], @second.labels[second])

  if first == unscored_code(@first.labels) or second == unscored_code(@second.labels) {
    return :unscored
  }

  is_same = match @matching {
    some(matching) => first == Int(matching.first_codes[second])
    none => @first.labels[first] == @second.labels[second]
  }

  if is_same { :agreed } else { :disagreed }
}

// Makes the next batch, or returns false at the end of the window.
fn Overlay.advance(edit self) -> Bool {
  claim @is_of(old @first, old @second, old @end) and result == (old @at < @end)
  claim if result {
    @has_batch(old @at) and @at == @pieces.edges[@pieces.count]
  } else {
    identical(self, old self)
  }

  if @at == @end { return false }
  is_merged = @matching is some(matching)
    and @pieces.merge(
      @first.blocks, @second.blocks, matching, @at, @end, @first.video, @second.video,
    )
  proof if is_merged and @matching is some(matching) {
    prove every piece in 0..most_pieces {
      bit_at(@pieces.differing, piece) == differs(@first, @second, @pieces, piece)
    }
  }

  if not is_merged { @merge_one_by_one() }
  @at = @pieces.edges[@pieces.count]
  true
}

// Makes a batch of any labels and lengths, up to where either labeling's block ends.
simd fn Overlay.merge_one_by_one(edit self) {
  proved require @at < @end
  claim @has_batch(@at)

  @these.seek(@first, @at)
  @those.seek(@second, @at)
  (these, those) = (@these, @those)
  stop = min(@end, min(these.edges[block_size], those.edges[block_size]))
  @pieces.differing.fill(0)
  var at = @at, i: Int = these.slot, j: Int = those.slot, count = 0
  while at < stop {
    invariant at >= @at and 0 <= count <= most_pieces and (count > 0 or at == @at)
    invariant at >= stop or these.is_at(i, at) and those.is_at(j, at)
    invariant count == 0 or @pieces.edges[0] == @at
    invariant every k in 0..count {
      (from, to) =
        (@pieces.edges[k], if k + 1 < count { @pieces.edges[k + 1] } else { min(at, stop) })
      @at <= from < to
        and is_piece(@first.video, @second.video, @shift, @pieces.pairs[k], from, to, @end)
    }

    invariant every k in 0..most_pieces {
      bit_at(@pieces.differing, k)
        == (@marks_differing
          and k < count
          and has_verdict(@first, @second, @pieces.edges[k], :disagreed))
    }

    (first, second) = (these.codes[i], those.codes[j])
    proof overlap_is_piece(self, i, j, at)
    @pieces.edges[count] = at
    @pieces.pairs[count] = pairing.pack(first, second, @shift)
    if @marks_differing {
      is_differing = @compare(first, second) is :disagreed
      words.set_if(edit @pieces.differing, count, is_differing)
    }

    (first_end, second_end) = (these.edges[i + 1], those.edges[j + 1])
    at = min(first_end, second_end)
    i += Int(first_end <= second_end)
    j += Int(second_end <= first_end)
    count += 1
  }

  @pieces.edges[count] = stop
  @pieces.count = count
}

// Goes through the rest of the window, and returns its confusion matrix.
inline fn Overlay.count_all(edit self) -> Confusion {
  claim @is_of(old @first, old @second, old @end)
  claim result.rows == @first.labels.size and @second.labels.size <= 1 << result.shift
  claim every row, a in @first.labels {
    every column, b in @second.labels {
      result.get(row, column) == count_labeled(@first, @second, a, b, old @at, @end)
    }
  }

  spec start = @at
  expected_pieces = @first.blocks.most_bouts_in(@at, @end) + @second.blocks.most_bouts_in(@at, @end)
  var confusion = Confusion(@first.labels.size, @shift, expected_pieces)
  loop {
    // Each cell has its pair's frames so far.
    invariant confusion.rows == @first.labels.size and confusion.shift == @shift
    invariant every pair in 0..confusion.rows << @shift {
      confusion.frames_of(pair) == @count_pair(pair, start, @at)
    }

    spec from = @at
    if not @advance() { break }
    confusion.add(@pieces)
    prove every pair in 0..confusion.rows << @shift {
      confusion.frames_of(pair) == @count_pair(pair, start, @at)
    } by {
      pieces_add_up(self, from, pair, @pieces.count)
    }
  }

  prove every row, a in @first.labels {
    every column, b in @second.labels {
      confusion.get(row, column) == count_labeled(@first, @second, a, b, start, @end)
    }
  } by {
    pairs_are_labels(self, row, column, start, @end)
  }

  confusion
}
