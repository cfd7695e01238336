// Compares two labelings of the same video, such as a person's and a classifier's. Their behaviors
// are matched by name, so the two needn't list the same ones, or list them in the same order.

part of bouts

// Each frame of the window is agreed or disagreed, or unscored if either labeling left it so.
pub type CrossCheck {
  pub readonly agreed: Int,
  pub readonly disagreed: Int,
  pub readonly unscored: Int,
  first_codes: Map<Text, Int>,
  second_codes: Map<Text, Int>,
  // A row for each of the first labeling's codes, with a column for each of the second's.
  confusion: List<List<Int>>,
}

// Counts the frames of a window by the pair of labels that they were given. It takes time for each
// bout in the window, and memory for each pair of labels.
pub fn cross_check(first: Index, second: Index, start: Int, end: Int) -> CrossCheck fails Problem {
  var overlay = Overlay(first, second, start, end, marks_differing: false)
  var cells = List.filled(first.labels.size << overlay.shift, 0)
  while overlay.advance() { add_pieces(edit cells, overlay.pieces) }

  var agreed = 0, disagreed = 0, not_scored = 0
  confusion = List.filled_by(first.labels.size, row => {
    copy cells[row << overlay.shift..][..second.labels.size]
  })

  for row, row_cells in confusion {
    for column, frames in row_cells {
      match overlay.compare(row, column) {
        :agreed => agreed += frames
        :disagreed => disagreed += frames
        :unscored => not_scored += frames
      }
    }
  }

  CrossCheck {
    agreed,
    disagreed,
    unscored: not_scored,
    first_codes: first.codes,
    second_codes: second.codes,
    confusion,
  }
}

simd fn add_pieces(edit cells: [Int], pieces: Pieces) {
  edges = pieces.edges[..pieces.count + 1]
  for k, pair in pieces.pairs[..pieces.count] { cells[pair] += edges[k + 1] - edges[k] }
}

// Returns a cell of the confusion matrix: the frames that got one label from the first labeling and
// another from the second. Either can be `unscored`.
pub fn CrossCheck.frames(self, first: Str, second: Str) -> Int fails Problem {
  @confusion[code_of(@first_codes, first)][code_of(@second_codes, second)]
}

// Returns the share of the frames that both scored on which they agree, or none if there are none.
pub fn CrossCheck.agreement(self) -> F64? {
  scored = @agreed + @disagreed
  if scored == 0 { none } else { F64(@agreed) / F64(scored) }
}

// Returns Cohen's kappa, over the frames that both scored. It's 1 for full agreement and 0 for what
// chance would give. It's none if there are no such frames, or both gave them all the same label.
pub fn CrossCheck.kappa(self) -> F64? {
  // The unscored row and column come last.
  rows = @confusion[..@confusion.size - 1]
  var by_chance = i128(0)
  for label, row in @first_codes {
    column = @second_codes.get(label) else continue
    if label == unscored { continue }
    first_frames = rows[row][..@second_codes.size - 1].sum()
    second_frames = rows.sum(cells => cells[column])
    by_chance += i128(first_frames) * i128(second_frames)
  }

  // Both shares are scaled by the square of `scored`, so nothing is rounded before the division.
  scored = i128(@agreed + @disagreed)
  if by_chance == scored * scored { return none }
  F64(scored * i128(@agreed) - by_chance) / F64(scored * scored - by_chance)
}

// An unbroken stretch that the two labelings gave different behaviors.
pub data Disagreement { first: Str, second: Str, start: Int, end: Int }

// Returns the disagreements in a window, in order, cut down to the part that's inside it.
pub fn disagreements(first: Index, second: Index, start: Int, end: Int) -> Disagreements
    fails Problem {
  Disagreements { overlay: Overlay(first, second, start, end, marks_differing: true) }
}

// `waiting` has a bit for each piece still to come, of the 64 that start at `first_piece`.
pub type Disagreements { overlay: Overlay, first_piece: Int = 0, waiting: u64 = 0 }

pub Disagreements is Iterator {
  fn next(edit self) -> Disagreement? {
    while @waiting == 0 {
      @first_piece += 64
      if @first_piece >= @overlay.pieces.count {
        if not @overlay.advance() { return none }
        @first_piece = 0
      }

      @waiting = @overlay.pieces.differing.load_le64(@first_piece >> 3)
    }

    piece = @first_piece + @waiting.trailing_zeros()
    @waiting = masks.clear_first_set_bit(@waiting)
    pair = @overlay.pieces.pairs[piece]
    Disagreement {
      first: @overlay.first.labels[pair >> @overlay.shift],
      second: @overlay.second.labels[pair & @overlay.mask],
      start: @overlay.pieces.edges[piece],
      end: @overlay.pieces.edges[piece + 1],
    }
  }
}

type Verdict = agreed | disagreed | unscored

// Goes through the window `at..end`, a batch of pieces at a time.
type Overlay {
  first: read Index,
  second: read Index,
  at: Int,
  end: Int,
  // It's there if both have few labels.
  matching: Matching?,
  // A pair of codes has the second in this many bits.
  shift: Int where 0 <= it < 64,
  mask: Int,
  // Whether a batch has to say which of its pieces differ.
  marks_differing: Bool,
  pieces: Pieces = Pieces {},
  these: Reader = Reader {},
  those: Reader = Reader {},
}
  claim @these.is_for(@first) and @those.is_for(@second)
  claim @end <= @first.frames and @end <= @second.frames
  claim if @matching is not none { @first.labeling is :few(_) and @second.labeling is :few(_) }

fn Overlay.new(first: Index, second: Index, start: Int, end: Int, marks_differing: Bool) -> Overlay
    fails Problem {
  check_window(start, end, first.frames)
  check_window(start, end, second.frames)
  var matching: Matching? = none
  if first.labeling is :few(_) and second.labeling is :few(_) {
    var codes = [u32(0); 16]
    for code, label in second.labels {
      codes[code] = u32(first.codes.get(label) else first.labels.size)
    }

    matching = Matching {
      first_unscored: unscored_code(first.labels),
      second_unscored: unscored_code(second.labels),
      first_codes: codes,
    }
  }

  shift = max(unscored_code(second.labels).bit_width(), 4)
  Overlay {
    first,
    second,
    at: start,
    end,
    matching,
    shift,
    mask: (1 << shift) - 1,
    marks_differing,
  }
}

inline fn Overlay.compare(self, first: Int, second: Int) -> Verdict {
  if first == unscored_code(@first.labels) or second == unscored_code(@second.labels) {
    return :unscored
  }

  is_same = match @matching {
    some(matching) => first == Int(matching.first_codes[second])
    none => @first.labels[first] == @second.labels[second]
  }

  if is_same { :agreed } else { :disagreed }
}

// Makes the next batch, or returns false at the end of the window.
fn Overlay.advance(edit self) -> Bool {
  if @at == @end { return false }
  is_merged = @matching is some(matching)
    and @pieces.merge(
      @first.blocks, @second.blocks, matching, @at, @end, @first.video, @second.video,
    )
  if not is_merged { @merge_one_by_one() }
  @at = @pieces.edges[@pieces.count]
  true
}

// Makes a batch of any labels and lengths, up to where either labeling's block ends.
simd fn Overlay.merge_one_by_one(edit self) {
  require 0 <= @at < @end

  @these.seek(@first, @at)
  @those.seek(@second, @at)
  (these, those) = (@these, @those)
  stop = min(@end, min(these.edges[block_size], those.edges[block_size]))
  @pieces.differing.fill(0)
  var at = @at, i: Int = these.slot, j: Int = those.slot, count = 0
  while at < stop {
    (first, second) = (these.codes[i], those.codes[j])
    @pieces.edges[count] = at
    @pieces.pairs[count] = (first << @shift) | second
    if @marks_differing {
      @pieces.differing[count >> 3] |= u8(Int(@compare(first, second) is :disagreed)) << (count & 7)
    }

    (first_end, second_end) = (these.edges[i + 1], those.edges[j + 1])
    at = min(first_end, second_end)
    i += Int(first_end <= second_end)
    j += Int(second_end <= first_end)
    count += 1
  }

  @pieces.edges[count] = stop
  @pieces.count = count
}
