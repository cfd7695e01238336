// Compares two labelings of the same video, such as a person's and a classifier's. Their behaviors
// are matched by name, so the two needn't list the same ones, or list them in the same order.

part of bouts

// Each frame of the window is agreed or disagreed, or unscored if either labeling left it so.
pub type CrossCheck {
  pub readonly agreed: Int,
  pub readonly disagreed: Int,
  pub readonly unscored: Int,
  first_codes: Map<Text, Int>,
  second_codes: Map<Text, Int>,
  // A row for each of the first labeling's codes, with a column for each of the second's.
  confusion: List<List<Int>>,
}

// Counts the frames of a window by the pair of labels that they were given. It takes time for each
// bout in the window, and memory for each pair of labels.
pub fn cross_check(first: Index, second: Index, start: Int, end: Int) -> CrossCheck fails Problem {
  var overlay = Overlay(first, second, start, end)
  var confusion = List.filled(first.labels.size, List.filled(second.labels.size, 0))
  while overlay.at < end {
    piece_start = overlay.at
    overlay.advance()
    confusion[overlay.first_code][overlay.second_code] += overlay.at - piece_start
  }

  var agreed = 0, disagreed = 0, not_scored = 0
  for row, cells in confusion {
    for column, frames in cells {
      match compare_labels(first.labels[row], second.labels[column]) {
        :agreed => agreed += frames
        :disagreed => disagreed += frames
        :unscored => not_scored += frames
      }
    }
  }

  CrossCheck {
    agreed,
    disagreed,
    unscored: not_scored,
    first_codes: first.codes,
    second_codes: second.codes,
    confusion,
  }
}

// Returns a cell of the confusion matrix: the frames that got one label from the first labeling and
// another from the second. Either can be `unscored`.
pub fn CrossCheck.frames(self, first: Str, second: Str) -> Int fails Problem {
  @confusion[code_of(@first_codes, first)][code_of(@second_codes, second)]
}

// Returns the share of the frames that both scored on which they agree, or none if there are none.
pub fn CrossCheck.agreement(self) -> F64? {
  scored = @agreed + @disagreed
  if scored == 0 { none } else { F64(@agreed) / F64(scored) }
}

// Returns Cohen's kappa, over the frames that both scored. It's 1 for full agreement and 0 for what
// chance would give. It's none if there are no such frames, or both gave them all the same label.
pub fn CrossCheck.kappa(self) -> F64? {
  // The unscored row and column come last.
  rows = @confusion[..@confusion.size - 1]
  var by_chance = i128(0)
  for label, row in @first_codes {
    column = @second_codes.get(label) else continue
    if label == unscored { continue }
    first_frames = rows[row][..@second_codes.size - 1].sum()
    second_frames = rows.sum(cells => cells[column])
    by_chance += i128(first_frames) * i128(second_frames)
  }

  // Both shares are scaled by the square of `scored`, so nothing is rounded before the division.
  scored = i128(@agreed + @disagreed)
  if by_chance == scored * scored { return none }
  F64(scored * i128(@agreed) - by_chance) / F64(scored * scored - by_chance)
}

// An unbroken stretch that the two labelings gave different behaviors.
pub data Disagreement { first: Str, second: Str, start: Int, end: Int }

// Returns the disagreements in a window, in order, cut down to the part that's inside it.
pub fn disagreements(first: Index, second: Index, start: Int, end: Int) -> Disagreements
    fails Problem {
  Disagreements { overlay: Overlay(first, second, start, end) }
}

pub type Disagreements { overlay: Overlay }

pub Disagreements is Iterator {
  fn next(edit self) -> Disagreement? {
    while @overlay.at < @overlay.first.end {
      start = @overlay.at
      @overlay.advance()
      first = @overlay.first.index.labels[@overlay.first_code]
      second = @overlay.second.index.labels[@overlay.second_code]
      if compare_labels(first, second) is :disagreed {
        return Disagreement { first, second, start, end: @overlay.at }
      }
    }

    none
  }
}

type Verdict = agreed | disagreed | unscored

fn compare_labels(first: Str, second: Str) -> Verdict {
  if first == unscored or second == unscored { return :unscored }
  if first == second { :agreed } else { :disagreed }
}

// Goes through a window in pieces, each of which ends where either labeling changes. The codes are
// those of the piece that ends at `at`.
type Overlay { first: Bouts, second: Bouts, at: Int, first_code: Int = 0, second_code: Int = 0 }

fn Overlay.new(first: Index, second: Index, start: Int, end: Int) -> Overlay fails Problem {
  Overlay { first: first.bouts_in(start, end), second: second.bouts_in(start, end), at: start }
}

inline fn Overlay.advance(edit self) {
  if @first.at == @at { @first_code = @first.advance() }
  if @second.at == @at { @second_code = @second.advance() }
  @at = min(@first.at, @second.at)
}
