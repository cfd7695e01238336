// Lemmas that add up a cross-check's pieces, first by pair and then by verdict.

part of bouts

// How many of a window's frames have a pair of codes.
spec fn Overlay.count_pair(self, pair: Int, start: Int, end: Int) -> Int {
  pairs_before(@first.video, @second.video, @shift, pair, end)
    - pairs_before(@first.video, @second.video, @shift, pair, start)
}

spec fn pairs_before(first: [Int], second: [Int], shift: Shift, pair: Int, end: Int) -> Int {
  if end <= 0 { return 0 }
  has_pair =
    end <= min(first.size, second.size) and (first[end - 1] << shift) + second[end - 1] == pair
  pairs_before(first, second, shift, pair, end - 1) + Int(has_pair)
}

proof fn piece_has_pair(
  first: [Int],
  second: [Int],
  shift: Shift,
  own: Int,
  pair: Int,
  from: Int,
  to: Int,
) {
  require 0 <= from <= to <= min(first.size, second.size)
  require every frame in from..to { (first[frame] << shift) + second[frame] == own }
  claim pairs_before(first, second, shift, pair, to)
    == pairs_before(first, second, shift, pair, from) + if own == pair { to - from } else { 0 }

  if from < to {
    piece_has_pair(first, second, shift, own, pair, from, to - 1)
  }
}

proof fn pieces_add_up(overlay: Overlay, start: Int, pair: Int, count: Int) {
  spec (first, second, batch) = (overlay.first.video, overlay.second.video, overlay.pieces)

  require batch.cuts(first, second, overlay.shift, start, overlay.end), 0 <= count <= batch.count

  claim frames_with(batch, pair, count) == overlay.count_pair(pair, start, batch.edges[count])

  if count > 0 {
    pieces_add_up(overlay, start, pair, count - 1)
    (own, from, to) = (batch.pairs[count - 1], batch.edges[count - 1], batch.edges[count])
    piece_has_pair(first, second, overlay.shift, own, pair, from, to)
  }
}

proof fn pairs_are_labels(overlay: Overlay, row: Int, column: Int, start: Int, end: Int) {
  spec (first, second) = (overlay.first, overlay.second)

  require 0 <= row < first.labels.size,
    0 <= column < second.labels.size,
    0 <= start <= end <= overlay.end

  claim overlay.count_pair((row << overlay.shift) + column, start, end)
    == count_labeled(first, second, first.labels[row], second.labels[column], start, end)

  if start < end {
    pairs_are_labels(overlay, row, column, start, end - 1)
    labels_are_codes(first, row)
    labels_are_codes(second, column)
  }
}

// A window's frames with a verdict, among those whose cell comes before this one.
spec fn tallied(
  first: Index,
  second: Index,
  verdict: Verdict,
  row: Int,
  column: Int,
  start: Int,
  end: Int,
) -> Int {
  require first.has_window(start, end), second.has_window(start, end)
  decreases end - start

  if start == end { return 0 }
  (a, b) = (first.video[end - 1], second.video[end - 1])
  is_tallied = (a < row or a == row and b < column) and has_verdict(first, second, end - 1, verdict)
  tallied(first, second, verdict, row, column, start, end - 1) + Int(is_tallied)
}

// The agreed and unscored frames of the cells before this one.
spec fn are_tallied(
  first: Index,
  second: Index,
  agreed: Int,
  not_scored: Int,
  row: Int,
  column: Int,
  start: Int,
  end: Int,
) -> Bool {
  require first.has_window(start, end), second.has_window(start, end)

  agreed == tallied(first, second, :agreed, row, column, start, end)
    and not_scored == tallied(first, second, :unscored, row, column, start, end)
}

proof fn tallies_cell(first: Index, second: Index, row: Int, column: Int, start: Int, end: Int) {
  require first.has_window(start, end), second.has_window(start, end)
  require 0 <= row < first.labels.size, 0 <= column < second.labels.size

  spec (a, b) = (first.labels[row], second.labels[column])
  claim every verdict: Verdict {
    tallied(first, second, verdict, row, column + 1, start, end)
      == tallied(first, second, verdict, row, column, start, end)
        + if verdict_of(a, b) == verdict {
          count_labeled(first, second, a, b, start, end)
        } else {
          0
        }
  }

  if start < end { tallies_cell(first, second, row, column, start, end - 1) }
}

// A behavior's row has at most one cell that's agreed, and one that's unscored.
proof fn tallies_behavior(first: Index, second: Index, row: Int, start: Int, end: Int) {
  require first.has_window(start, end), second.has_window(start, end)
  require 0 <= row < first.labels.size - 1

  spec label = first.labels[row]
  claim tallied(first, second, :agreed, row + 1, 0, start, end)
    == tallied(first, second, :agreed, row, 0, start, end)
      + count_labeled(first, second, label, label, start, end)
  claim tallied(first, second, :unscored, row + 1, 0, start, end)
    == tallied(first, second, :unscored, row, 0, start, end)
      + count_labeled(first, second, label, unscored, start, end)
  claim second.codes.has(label) or count_labeled(first, second, label, label, start, end) == 0

  if start < end { tallies_behavior(first, second, row, start, end - 1) }
}

proof fn tallies_row(first: Index, second: Index, row: Int, start: Int, end: Int) {
  require first.has_window(start, end), second.has_window(start, end)
  claim every verdict: Verdict {
    tallied(first, second, verdict, row, second.labels.size, start, end)
      == tallied(first, second, verdict, row + 1, 0, start, end)
  }

  if start < end { tallies_row(first, second, row, start, end - 1) }
}

proof fn tallies_all(first: Index, second: Index, start: Int, end: Int) {
  require first.has_window(start, end), second.has_window(start, end)
  claim are_tallied(first, second, 0, 0, 0, 0, start, end)
  claim every verdict: Verdict {
    tallied(first, second, verdict, first.labels.size, 0, start, end)
      == count_verdict(first, second, verdict, start, end)
  }

  claim count_verdict(first, second, :agreed, start, end)
      + count_verdict(first, second, :disagreed, start, end)
      + count_verdict(first, second, :unscored, start, end)
    == end - start

  if start < end { tallies_all(first, second, start, end - 1) }
}

spec fn Reader.is_at(self, slot: Int, frame: Int) -> Bool {
  @block >= 0 and 0 <= slot < block_size and @edges[slot] <= frame < @edges[slot + 1]
}

// Two bouts overlap in one piece.
proof fn overlap_is_piece(overlay: Overlay, i: Int, j: Int, at: Int) {
  spec (these, those, first, second) =
    (overlay.these, overlay.those, overlay.first.video, overlay.second.video)

  require these.is_at(i, at), those.is_at(j, at), at < overlay.end

  spec to = min(overlay.end, min(these.edges[i + 1], those.edges[j + 1]))
  claim at >= 0 and first[at] == these.codes[i] and second[at] == those.codes[j]
  claim is_piece(
    first,
    second,
    overlay.shift,
    (first[at] << overlay.shift) + second[at],
    at,
    to,
    overlay.end,
  )
}

// Where one of the batch's pieces starts. Those after the last start where the next batch will.
spec fn Overlay.start_of(self, piece: Int) -> Int {
  if 0 <= piece < @pieces.count { @pieces.edges[piece] } else { @at }
}

proof fn skips_pieces(overlay: Overlay, from: Int, to: Int) {
  spec (first, second, batch) = (overlay.first, overlay.second, overlay.pieces)

  require batch.count == 0
    or overlay.has_batch(batch.edges[0]) and overlay.at == batch.edges[batch.count]
  require 0 <= from <= to, every piece in from..to { not differs(first, second, batch, piece) }

  claim overlay.start_of(from) <= overlay.start_of(to)
  claim never_disagree(first, second, overlay.start_of(from), overlay.start_of(to))

  if from < to { skips_pieces(overlay, from, to - 1) }
}

proof fn piece_disagrees(overlay: Overlay, piece: Int, found: Disagreement) {
  spec (first, second, batch) = (overlay.first, overlay.second, overlay.pieces)

  require overlay.has_batch(batch.edges[0]), differs(first, second, batch, piece)
  require found.start == batch.edges[piece], found.end == batch.edges[piece + 1]
  require first.labels.get(batch.pairs[piece] >> overlay.shift) == found.first
  require second.labels.get(batch.pairs[piece] & ((1 << overlay.shift) - 1)) == found.second

  claim is_disagreement(first, second, found, overlay.end)

  pairing.unpacks(first.video[found.start], second.video[found.start], overlay.shift)
}
