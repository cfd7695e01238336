// Lists the stretches that two labelings of the same video gave different behaviors.

part of bouts

// An unbroken stretch that the two labelings gave different behaviors.
pub data Disagreement { first: Str, second: Str, start: Int, end: Int }

// Returns the disagreements in a window, in order, cut down to the part that's inside it.
pub fn disagreements(first: Index, second: Index, start: Int, end: Int) -> Disagreements
    fails Problem {
  claim succeeds == (first.has_window(start, end) and second.has_window(start, end))
  claim if succeeds {
    result.overlay.is_of(first, second, end) and result.at() == start
  }

  Disagreements { overlay: Overlay(first, second, start, end, marks_differing: true) }
}

// `waiting` has a bit for each piece still to come, of the 64 that start at `first_piece`.
pub type Disagreements {
  overlay: Overlay,
  first_piece: Int = 0,
  waiting: u64 = 0,
  // How many of the batch's pieces have been dealt with.
  passed: ProofOnly<Int> = proof_only(0),
}
  claim @overlay.marks_differing
  claim @overlay.pieces.count == 0
    or @overlay.has_batch(@overlay.pieces.edges[0])
      and @overlay.at == @overlay.pieces.edges[@overlay.pieces.count]
  claim @first_piece % 64 == 0 and 0 <= @first_piece <= @passed <= @first_piece + 64
  claim every piece in @first_piece..@first_piece + 64 {
    has_bit(@waiting, piece - @first_piece)
      == (piece >= @passed and differs(@overlay.first, @overlay.second, @overlay.pieces, piece))
  }

// The frames from here to the window's end are still to come.
spec fn Disagreements.at(self) -> Int { @overlay.start_of(@passed) }

pub Disagreements is Iterator {
  fn next(edit self) -> Disagreement? {
    spec first = old @overlay.first
    spec second = old @overlay.second
    spec end = old @overlay.end

    claim @overlay.is_of(first, second, end) and @at() >= (old self).at()
    claim if result is some(found) {
      is_disagreement(first, second, found, end)
        and (old self).at() <= found.start
        and found.end == @at()
    }

    // No frame on which they disagree is skipped.
    claim never_disagree(first, second, (old self).at(), result?.start else end)

    while @waiting == 0 {
      // The pieces that it has passed over had no disagreement.
      invariant @overlay.is_of(first, second, end) and @at() >= (old self).at()
      invariant never_disagree(first, second, (old self).at(), @at())

      proof skips_pieces(@overlay, @passed, @first_piece + 64)
      @first_piece += 64
      @passed = proof_only(@first_piece)
      if @first_piece >= @overlay.pieces.count {
        if not @overlay.advance() { return none }
        @first_piece = 0
        @passed = proof_only(0)
      }

      @waiting = @overlay.pieces.differing.load_le64(@first_piece >> 3)
      proof words.loads_bits(@overlay.pieces.differing, @first_piece >> 3)

      // The word has the marks of the next 64 pieces.
      prove every later in @first_piece..@first_piece + 64 {
        has_bit(@waiting, later - @first_piece) == bit_at(@overlay.pieces.differing, later)
      }
    }

    piece = @first_piece + @waiting.trailing_zeros()
    prove differs(first, second, @overlay.pieces, piece)
    proof skips_pieces(@overlay, @passed, piece)
    @waiting = masks.clear_first_set_bit(@waiting)
    @passed = proof_only(piece + 1)
    (first_code, second_code) = pairing.unpack(@overlay.pieces.pairs[piece], @overlay.shift)
    found = Disagreement {
      first: @overlay.first.labels[first_code],
      second: @overlay.second.labels[second_code],
      start: @overlay.pieces.edges[piece],
      end: @overlay.pieces.edges[piece + 1],
    }

    proof piece_disagrees(@overlay, piece, found)
    found
  }
}
