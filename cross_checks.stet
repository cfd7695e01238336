// Compares two labelings of the same video, such as a person's and a classifier's. Their behaviors
// are matched by name, so the two needn't list the same ones, or list them in the same order.

part of bouts

// Each frame of the window is agreed or disagreed, or unscored if either labeling left it so.
pub type CrossCheck {
  pub readonly agreed: Int,
  pub readonly disagreed: Int,
  pub readonly unscored: Int,
  first_codes: Map<Text, Int>,
  second_codes: Map<Text, Int>,
  // A row for each of the first labeling's codes, with a column for each of the second's.
  confusion: Confusion,
}
  claim every _, row in @first_codes { 0 <= row < @confusion.rows }
  claim every _, column in @second_codes { 0 <= column < 1 << @confusion.shift }

// Counts the frames of a window by the pair of labels that they were given. It takes time and
// memory for each bout in the window, and for each label.
pub fn cross_check(first: Index, second: Index, start: Int, end: Int) -> CrossCheck fails Problem {
  claim succeeds == (first.has_window(start, end) and second.has_window(start, end))
  claim if succeeds {
    result.agreed == count_verdict(first, second, :agreed, start, end)
      and result.disagreed == count_verdict(first, second, :disagreed, start, end)
      and result.unscored == count_verdict(first, second, :unscored, start, end)
  }

  claim if succeeds {
    result.agreed + result.disagreed + result.unscored == end - start
  }

  claim if succeeds {
    every a in first.labels {
      every b in second.labels {
        result.frames(a, b) == count_labeled(first, second, a, b, start, end)
      }
    }
  }

  // A name that a labeling doesn't list has no cell, so `frames` refuses it.
  claim if succeeds {
    result.first_codes == first.codes and result.second_codes == second.codes
  }

  var overlay = Overlay(first, second, start, end, marks_differing: false)
  confusion = overlay.count_all()
  (gap_row, gap_column) = (unscored_code(first.labels), unscored_code(second.labels))
  var agreed = 0, not_scored = 0
  proof tallies_all(first, second, start, end)
  for row, label in first.labels[..gap_row] {
    invariant are_tallied(first, second, agreed, not_scored, row, 0, start, end)

    proof tallies_behavior(first, second, row, start, end)
    if second.codes.get(label) is some(column) { agreed += confusion.get(row, column) }
    not_scored += confusion.get(row, gap_column)
  }

  for column in 0..second.labels.size {
    invariant are_tallied(first, second, agreed, not_scored, gap_row, column, start, end)

    proof tallies_cell(first, second, gap_row, column, start, end)
    not_scored += confusion.get(gap_row, column)
  }

  proof tallies_row(first, second, gap_row, start, end)
  CrossCheck {
    agreed,
    disagreed: end - start - agreed - not_scored,
    unscored: not_scored,
    first_codes: first.codes,
    second_codes: second.codes,
    confusion,
  }
}

// Goes through the rest of the window, and returns its confusion matrix.
inline fn Overlay.count_all(edit self) -> Confusion {
  claim @is_of(old @first, old @second, old @end)
  claim result.rows == @first.labels.size and @second.labels.size <= 1 << result.shift
  claim every row, a in @first.labels {
    every column, b in @second.labels {
      result.get(row, column) == count_labeled(@first, @second, a, b, old @at, @end)
    }
  }

  spec start = @at
  expected_pieces = @first.blocks.most_bouts_in(@at, @end) + @second.blocks.most_bouts_in(@at, @end)
  var confusion = Confusion(@first.labels.size, @shift, expected_pieces)
  loop {
    // Each cell has its pair's frames so far.
    invariant confusion.rows == @first.labels.size and confusion.shift == @shift
    invariant every pair in 0..confusion.rows << @shift {
      confusion.frames_of(pair) == @count_pair(pair, start, @at)
    }

    spec from = @at
    if not @advance() { break }
    confusion.add(@pieces)
    prove every pair in 0..confusion.rows << @shift {
      confusion.frames_of(pair) == @count_pair(pair, start, @at)
    } by {
      pieces_add_up(self, from, pair, @pieces.count)
    }
  }

  prove every row, a in @first.labels {
    every column, b in @second.labels {
      confusion.get(row, column) == count_labeled(@first, @second, a, b, start, @end)
    }
  } by {
    pairs_are_labels(self, row, column, start, @end)
  }

  confusion
}

// Returns a cell of the confusion matrix: the frames that got one label from the first labeling and
// another from the second. Either can be `unscored`.
pub fn CrossCheck.frames(self, first: Str, second: Str) -> Int fails Problem {
  claim never panics
  claim succeeds == (@first_codes.has(first) and @second_codes.has(second))

  @confusion.get(code_of(@first_codes, first), code_of(@second_codes, second))
}

// Returns the share of the frames that both scored on which they agree, or none if there are none.
pub fn CrossCheck.agreement(self) -> F64? {
  claim (result is none) == (@agreed + @disagreed == 0)
  claim if result is some(share) { identical(share, F64(@agreed) / F64(@agreed + @disagreed)) }

  scored = @agreed + @disagreed
  if scored == 0 { none } else { F64(@agreed) / F64(scored) }
}

// Returns Cohen's kappa, over the frames that both scored. It's 1 for full agreement and 0 for what
// chance would give. It's none if there are no such frames, or both gave them all the same label.
pub fn CrossCheck.kappa(self) -> F64? {
  // The unscored row and column come last.
  (first_frames, second_frames) = @confusion.margins(@first_codes.size - 1, @second_codes.size - 1)
  var by_chance = i128(0)
  for label, row in @first_codes {
    column = @second_codes.get(label) else continue
    if label == unscored { continue }
    by_chance += i128(first_frames[row]) * i128(second_frames[column])
  }

  // Both shares are scaled by the square of `scored`, so nothing is rounded before the division.
  scored = i128(@agreed + @disagreed)
  if by_chance == scored * scored { return none }
  F64(scored * i128(@agreed) - by_chance) / F64(scored * scored - by_chance)
}

// An unbroken stretch that the two labelings gave different behaviors.
pub data Disagreement { first: Str, second: Str, start: Int, end: Int }

// Returns the disagreements in a window, in order, cut down to the part that's inside it.
pub fn disagreements(first: Index, second: Index, start: Int, end: Int) -> Disagreements
    fails Problem {
  claim succeeds == (first.has_window(start, end) and second.has_window(start, end))
  claim if succeeds {
    result.overlay.is_of(first, second, end) and result.at() == start
  }

  Disagreements { overlay: Overlay(first, second, start, end, marks_differing: true) }
}

// `waiting` has a bit for each piece still to come, of the 64 that start at `first_piece`.
pub type Disagreements {
  overlay: Overlay,
  first_piece: Int = 0,
  waiting: u64 = 0,
  // How many of the batch's pieces have been dealt with.
  passed: ProofOnly<Int> = proof_only(0),
}
  claim @overlay.marks_differing
  claim @overlay.pieces.count == 0
    or @overlay.has_batch(@overlay.pieces.edges[0])
      and @overlay.at == @overlay.pieces.edges[@overlay.pieces.count]
  claim @first_piece % 64 == 0 and 0 <= @first_piece <= @passed <= @first_piece + 64
  claim every piece in @first_piece..@first_piece + 64 {
    has_bit(@waiting, piece - @first_piece)
      == (piece >= @passed and differs(@overlay.first, @overlay.second, @overlay.pieces, piece))
  }

// The frames from here to the window's end are still to come.
spec fn Disagreements.at(self) -> Int { @overlay.start_of(@passed) }

pub Disagreements is Iterator {
  fn next(edit self) -> Disagreement? {
    spec first = old @overlay.first
    spec second = old @overlay.second
    spec end = old @overlay.end

    claim @overlay.is_of(first, second, end) and @at() >= (old self).at()
    claim if result is some(found) {
      is_disagreement(first, second, found, end)
        and (old self).at() <= found.start
        and found.end == @at()
    }

    // No frame on which they disagree is skipped.
    claim never_disagree(first, second, (old self).at(), result?.start else end)

    while @waiting == 0 {
      // The pieces that it has passed over had no disagreement.
      invariant @overlay.is_of(first, second, end) and @at() >= (old self).at()
      invariant never_disagree(first, second, (old self).at(), @at())

      proof skips_pieces(@overlay, @passed, @first_piece + 64)
      @first_piece += 64
      @passed = proof_only(@first_piece)
      if @first_piece >= @overlay.pieces.count {
        if not @overlay.advance() { return none }
        @first_piece = 0
        @passed = proof_only(0)
      }

      @waiting = @overlay.pieces.differing.load_le64(@first_piece >> 3)
      proof words.loads_bits(@overlay.pieces.differing, @first_piece >> 3)

      // The word has the marks of the next 64 pieces.
      prove every later in @first_piece..@first_piece + 64 {
        has_bit(@waiting, later - @first_piece) == bit_at(@overlay.pieces.differing, later)
      }
    }

    piece = @first_piece + @waiting.trailing_zeros()
    prove differs(first, second, @overlay.pieces, piece)
    proof skips_pieces(@overlay, @passed, piece)
    @waiting = masks.clear_first_set_bit(@waiting)
    @passed = proof_only(piece + 1)
    pair = @overlay.pieces.pairs[piece]
    found = Disagreement {
      first: @overlay.first.labels[pair >> @overlay.shift],
      second: @overlay.second.labels[pair & @overlay.mask],
      start: @overlay.pieces.edges[piece],
      end: @overlay.pieces.edges[piece + 1],
    }

    proof piece_disagrees(@overlay, piece, found)
    found
  }
}

type Verdict = agreed | disagreed | unscored

// Goes through the window `at..end`, a batch of pieces at a time.
type Overlay {
  first: read Index,
  second: read Index,
  at: Int,
  end: Int,
  // It's there if both have few labels.
  matching: Matching?,
  // A pair of codes has the second in this many bits.
  shift: Shift,
  mask: Int,
  // Whether a batch has to say which of its pieces differ.
  marks_differing: Bool,
  pieces: Pieces = Pieces {},
  these: Reader = Reader {},
  those: Reader = Reader {},
}
  claim @these.is_for(@first) and @those.is_for(@second)
  claim @first.has_window(@at, @end) and @second.has_window(@at, @end)
  claim @second.labels.size <= 1 << @shift and @mask == (1 << @shift) - 1
  claim if @matching is some(matching) {
    @first.labeling is :few(_)
      and @second.labeling is :few(_)
      and @shift == 4
      and are_matched(@first.labels, @second.labels, matching)
  }

spec fn are_matched(first: [Text], second: [Text], matching: Matching) -> Bool {
  matching.first_unscored == first.size - 1
    and matching.second_unscored == second.size - 1
    and every column, b in second {
      every row, a in first { (matching.first_codes[column] == row) == (a == b) }
    }
}

spec fn Overlay.is_of(self, first: Index, second: Index, end: Int) -> Bool {
  identical(@first, first) and identical(@second, second) and @end == end
}

// The batch has the pieces from `start` on, and marks those that differ if it has to.
spec fn Overlay.has_batch(self, start: Int) -> Bool {
  @pieces.cuts(@first.video, @second.video, @shift, start, @end)
    and if @marks_differing {
      every piece in 0..most_pieces {
        bit_at(@pieces.differing, piece) == differs(@first, @second, @pieces, piece)
      }
    }
}

spec fn differs(first: Index, second: Index, pieces: Pieces, piece: Int) -> Bool {
  0 <= piece < pieces.count
    and pieces.edges[piece] < pieces.edges[piece + 1]
    and has_verdict(first, second, pieces.edges[piece], :disagreed)
}

fn Overlay.new(first: Index, second: Index, start: Int, end: Int, marks_differing: Bool) -> Overlay
    fails Problem {
  claim succeeds == (first.has_window(start, end) and second.has_window(start, end))
  claim if succeeds {
    result.is_of(first, second, end)
      and result.at == start
      and result.pieces.count == 0
      and result.marks_differing == marks_differing
  }

  check_window(start, end, first.frames)
  check_window(start, end, second.frames)
  var matching: Matching? = none
  if first.labeling is :few(_) and second.labeling is :few(_) {
    var codes = [u32(0); 16]
    for code, label in second.labels {
      invariant every column, b in second.labels[..code] {
        every row, a in first.labels { (codes[column] == row) == (a == b) }
      }

      codes[code] = u32(first.codes.get(label) else first.labels.size)
    }

    matching = Matching {
      first_unscored: unscored_code(first.labels),
      second_unscored: unscored_code(second.labels),
      first_codes: codes,
    }
  }

  shift = max(unscored_code(second.labels).bit_width(), 4)
  Overlay {
    first,
    second,
    at: start,
    end,
    matching,
    shift,
    mask: (1 << shift) - 1,
    marks_differing,
  }
}

inline fn Overlay.compare(self, first: Int, second: Int) -> Verdict {
  proved require 0 <= first < @first.labels.size and 0 <= second < @second.labels.size
  claim result == verdict_of(@first.labels[first], @second.labels[second])

  if first == unscored_code(@first.labels) or second == unscored_code(@second.labels) {
    return :unscored
  }

  is_same = match @matching {
    some(matching) => first == Int(matching.first_codes[second])
    none => @first.labels[first] == @second.labels[second]
  }

  if is_same { :agreed } else { :disagreed }
}

// Makes the next batch, or returns false at the end of the window.
fn Overlay.advance(edit self) -> Bool {
  claim @is_of(old @first, old @second, old @end) and result == (old @at < @end)
  claim if result {
    @has_batch(old @at) and @at == @pieces.edges[@pieces.count]
  } else {
    identical(self, old self)
  }

  if @at == @end { return false }
  is_merged = @matching is some(matching)
    and @pieces.merge(
      @first.blocks, @second.blocks, matching, @at, @end, @first.video, @second.video,
    )
  proof if is_merged and @matching is some(matching) {
    prove every piece in 0..most_pieces {
      bit_at(@pieces.differing, piece) == differs(@first, @second, @pieces, piece)
    }
  }

  if not is_merged { @merge_one_by_one() }
  @at = @pieces.edges[@pieces.count]
  true
}

// Makes a batch of any labels and lengths, up to where either labeling's block ends.
simd fn Overlay.merge_one_by_one(edit self) {
  proved require @at < @end
  claim @has_batch(@at)

  @these.seek(@first, @at)
  @those.seek(@second, @at)
  (these, those) = (@these, @those)
  stop = min(@end, min(these.edges[block_size], those.edges[block_size]))
  @pieces.differing.fill(0)
  var at = @at, i: Int = these.slot, j: Int = those.slot, count = 0
  while at < stop {
    invariant at >= @at and 0 <= count <= most_pieces and (count > 0 or at == @at)
    invariant at >= stop or these.is_at(i, at) and those.is_at(j, at)
    invariant count == 0 or @pieces.edges[0] == @at
    invariant every k in 0..count {
      (from, to) =
        (@pieces.edges[k], if k + 1 < count { @pieces.edges[k + 1] } else { min(at, stop) })
      @at <= from < to
        and is_piece(@first.video, @second.video, @shift, @pieces.pairs[k], from, to, @end)
    }

    invariant every k in 0..most_pieces {
      bit_at(@pieces.differing, k)
        == (@marks_differing
          and k < count
          and has_verdict(@first, @second, @pieces.edges[k], :disagreed))
    }

    (first, second) = (these.codes[i], those.codes[j])
    proof overlap_is_piece(self, i, j, at)
    proof unpacks(first, second, @shift)
    @pieces.edges[count] = at
    @pieces.pairs[count] = (first << @shift) | second
    if @marks_differing {
      is_differing = @compare(first, second) is :disagreed
      words.set_if(edit @pieces.differing, count, is_differing)
    }

    (first_end, second_end) = (these.edges[i + 1], those.edges[j + 1])
    at = min(first_end, second_end)
    i += Int(first_end <= second_end)
    j += Int(second_end <= first_end)
    count += 1
  }

  @pieces.edges[count] = stop
  @pieces.count = count
}
