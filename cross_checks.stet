// Compares two labelings of the same video, such as a person's and a classifier's. Their behaviors
// are matched by name, so the two needn't list the same ones, or list them in the same order.

part of bouts

// Each frame of the window is agreed or disagreed, or unscored if either labeling left it so.
pub type CrossCheck {
  pub readonly agreed: Int,
  pub readonly disagreed: Int,
  pub readonly unscored: Int,
  first_codes: Map<Text, Int>,
  second_codes: Map<Text, Int>,
  // A row for each of the first labeling's codes, with a column for each of the second's.
  confusion: Confusion,
}
  claim every _, row in @first_codes { 0 <= row < @confusion.rows }
  claim every _, column in @second_codes { 0 <= column < 1 << @confusion.shift }

// Counts the frames of a window by the pair of labels that they were given. It takes time and
// memory for each bout in the window, and for each label.
pub fn cross_check(first: Index, second: Index, start: Int, end: Int) -> CrossCheck fails Problem {
  claim succeeds == (first.has_window(start, end) and second.has_window(start, end))
  claim if succeeds {
    result.agreed == count_verdict(first, second, :agreed, start, end)
      and result.disagreed == count_verdict(first, second, :disagreed, start, end)
      and result.unscored == count_verdict(first, second, :unscored, start, end)
  }

  claim if succeeds {
    result.agreed + result.disagreed + result.unscored == end - start
  }

  claim if succeeds {
    every a in first.labels {
      every b in second.labels {
        result.frames(a, b) == count_labeled(first, second, a, b, start, end)
      }
    }
  }

  // A name that a labeling doesn't list has no cell, so `frames` refuses it.
  claim if succeeds {
    result.first_codes == first.codes and result.second_codes == second.codes
  }

  var overlay = Overlay(first, second, start, end, marks_differing: false)
  confusion = overlay.count_all()
  (gap_row, gap_column) = (unscored_code(first.labels), unscored_code(second.labels))
  var agreed = 0, not_scored = 0
  proof tallies_all(first, second, start, end)
  for row, label in first.labels[..gap_row] {
    invariant are_tallied(first, second, agreed, not_scored, row, 0, start, end)

    proof tallies_behavior(first, second, row, start, end)
    if second.codes.get(label) is some(column) { agreed += confusion.get(row, column) }
    not_scored += confusion.get(row, gap_column)
  }

  for column in 0..second.labels.size {
    invariant are_tallied(first, second, agreed, not_scored, gap_row, column, start, end)

    proof tallies_cell(first, second, gap_row, column, start, end)
    not_scored += confusion.get(gap_row, column)
  }

  proof tallies_row(first, second, gap_row, start, end)
  CrossCheck {
    agreed,
    disagreed: end - start - agreed - not_scored,
    unscored: not_scored,
    first_codes: first.codes,
    second_codes: second.codes,
    confusion,
  }
}

// Returns a cell of the confusion matrix: the frames that got one label from the first labeling and
// another from the second. Either can be `unscored`.
pub fn CrossCheck.frames(self, first: Str, second: Str) -> Int fails Problem {
  claim never panics
  claim succeeds == (@first_codes.has(first) and @second_codes.has(second))

  @confusion.get(code_of(@first_codes, first), code_of(@second_codes, second))
}

// Returns the share of the frames that both scored on which they agree, or none if there are none.
pub fn CrossCheck.agreement(self) -> F64? {
  claim (result is none) == (@agreed + @disagreed == 0)
  claim if result is some(share) { identical(share, F64(@agreed) / F64(@agreed + @disagreed)) }

  scored = @agreed + @disagreed
  if scored == 0 { none } else { F64(@agreed) / F64(scored) }
}

// Returns Cohen's kappa, over the frames that both scored. It's 1 for full agreement and 0 for what
// chance would give. It's none if there are no such frames, or both gave them all the same label.
pub fn CrossCheck.kappa(self) -> F64? {
  // The unscored row and column come last.
  (first_frames, second_frames) = @confusion.margins(@first_codes.size - 1, @second_codes.size - 1)
  var by_chance = i128(0)
  for label, row in @first_codes {
    column = @second_codes.get(label) else continue
    if label == unscored { continue }
    by_chance += i128(first_frames[row]) * i128(second_frames[column])
  }

  // Both shares are scaled by the square of `scored`, so nothing is rounded before the division.
  scored = i128(@agreed + @disagreed)
  if by_chance == scored * scored { return none }
  F64(scored * i128(@agreed) - by_chance) / F64(scored * scored - by_chance)
}
