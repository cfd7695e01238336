// A confusion matrix. It only has a cell for every pair of labels if there are enough pieces to pay
// for them, so a short window is cheap however many labels there are.

import ./bits/pairing { Shift }
import ./bits/pieces { Pieces }

// Clearing and reading this many cells takes about as long as looking one up in a Map.
const cells_for_each_piece = 8

// A cell is found by the pair of its row and its column.
pub type Confusion { pub readonly rows: Size, pub readonly shift: Shift, cells: Cells }
  claim @rows << @shift <= Int.max_value()
  claim if @cells is :dense(cells) { cells.size == @rows << @shift }

// The frames of every pair, or of just those that have been added.
type Cells = dense(List<Int>) | sparse(Map<Int, Int>)

pub spec fn Confusion.frames_of(self, pair: Int) -> Int {
  match @cells {
    :dense(cells) => cells.get(pair) else 0
    :sparse(cells) => cells.get(pair) else 0
  }
}

// The frames of those of the first `count` pieces that have a pair.
pub spec fn frames_with(pieces: Pieces, pair: Int, count: Int) -> Int {
  require 0 <= count <= pieces.count

  if count == 0 { return 0 }
  frames = pieces.edges[count] - pieces.edges[count - 1]
  frames_with(pieces, pair, count - 1) + if pieces.pairs[count - 1] == pair { frames } else { 0 }
}

// Returns a matrix of zeros. It takes any number of pieces, but is quickest with about this many.
pub fn Confusion.new(rows: Size, shift: Shift, expected_pieces: Int) -> Confusion {
  claim result.rows == rows and result.shift == shift
  claim every pair in 0..rows << shift { result.frames_of(pair) == 0 }

  pairs = rows << shift
  is_dense = pairs / cells_for_each_piece <= expected_pieces
  Confusion {
    rows,
    shift,
    cells: if is_dense { :dense(List.filled(pairs, 0)) } else { :sparse(Map()) },
  }
}

pub fn Confusion.add(edit self, pieces: Pieces) {
  claim @rows == old @rows and @shift == old @shift
  claim every pair in 0..@rows << @shift {
    @frames_of(pair) == (old self).frames_of(pair) + frames_with(pieces, pair, pieces.count)
  }

  match edit @cells {
    :dense(cells) => add_dense(edit cells, pieces)
    :sparse(cells) => add_sparse(edit cells, pieces)
  }
}

simd fn add_dense(edit cells: [Int], pieces: Pieces) {
  claim every pair, frames in cells {
    frames == (old cells)[pair] + frames_with(pieces, pair, pieces.count)
  }

  edges = pieces.edges[..pieces.count + 1]
  for k, pair in pieces.pairs[..pieces.count] { cells[pair] += edges[k + 1] - edges[k] }
}

fn add_sparse(edit cells: Map<Int, Int>, pieces: Pieces) {
  claim every pair in 0..Int.max_value() {
    (cells.get(pair) else 0)
      == ((old cells).get(pair) else 0) + frames_with(pieces, pair, pieces.count)
  }

  for k, pair in pieces.pairs[..pieces.count] {
    cells.get_or_insert(pair, 0) += pieces.edges[k + 1] - pieces.edges[k]
  }
}

pub fn Confusion.get(self, row: Int, column: Int) -> Int {
  proved require 0 <= row < @rows and 0 <= column < 1 << @shift
  claim never panics
  claim result == @frames_of((row << @shift) + column)

  pair = pairing.pack(row, column, @shift)
  match @cells {
    :dense(cells) => cells[pair]
    :sparse(cells) => cells.get(pair) else 0
  }
}

// Returns the total of each row and of each column, in the matrix's first `rows` and `columns`.
pub fn Confusion.margins(self, rows: Size, columns: Size) -> (List<Int>, List<Int>) {
  var row_totals = List.filled(rows, 0), column_totals = List.filled(columns, 0)
  match @cells {
    :dense(cells) => {
      for row in 0..rows {
        row_cells = cells[pairing.pack(row, 0, @shift)..][..columns]
        row_totals[row] = row_cells.sum()
        for column, frames in row_cells { column_totals[column] += frames }
      }
    }
    :sparse(cells) => {
      for pair, frames in cells {
        (row, column) = pairing.unpack(pair, @shift)
        if row >= rows or column >= columns { continue }
        row_totals[row] += frames
        column_totals[column] += frames
      }
    }
  }

  (row_totals, column_totals)
}
