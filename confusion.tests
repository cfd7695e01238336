data Piece { row: Int, column: Int, frames: u16 } where 0 <= row < 3, 0 <= column < 4
type Batch = List<Piece> where it.size <= 20

test "both layouts give a plain count's cells and margins" (batches: List<Batch>) {
  expected_pieces = each(0, 100)
  var confusion = Confusion(3, 2, expected_pieces)
  expect (confusion.cells is :dense(_)) == (expected_pieces > 0)
  for batch in batches {
    var pieces = Pieces { count: batch.size }
    for k, piece in batch {
      pieces.pairs[k] = piece.row * 4 + piece.column
      pieces.edges[k + 1] = pieces.edges[k] + piece.frames
    }

    confusion.add(pieces)
  }

  var plain = [[0; 4]; 3]
  for batch in batches {
    for piece in batch { plain[piece.row][piece.column] += piece.frames }
  }

  for row, cells in plain {
    for column, frames in cells { expect confusion.get(row, column) == frames }
  }

  (row_totals, column_totals) = confusion.margins(2, 3)
  expect row_totals == plain[..2].map(cells => cells[..3].sum())
  expect column_totals == List.filled_by(3, column => plain[..2].sum(cells => cells[column]))
}
