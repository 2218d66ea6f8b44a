// A pattern with its starting labels. However they were chosen, they have to get past `Puzzle.of`.
import ./deduction { completes }
import ./pattern { Pattern }
import ./rules { Label }

pub type Puzzle {
  pub readonly pattern: Pattern,
  pub readonly givens: List<Label>,
  pub readonly answer: List<Label>,
}
  // The answer keeps the starting labels, and both rules hold at every inner point.
  claim completes(@pattern, @answer, @givens)
  // No other labeling does that.
  claim every other: List<Label> {
    if completes(@pattern, other, @givens) { other == @answer }
  }
  claim @pattern.folds_flat_at_each_point(@answer)

// Returns none unless deduction settles every crease, and the result folds flat round each point.
pub fn Puzzle.of(pattern: Pattern, givens: [Label]) -> Puzzle? {
  answer = deduction.deduce(pattern, givens)
  if not pattern.is_solved_by(answer) or not pattern.folds_flat_at_each_point(answer) {
    return none
  }

  Puzzle { pattern, givens, answer }
}
