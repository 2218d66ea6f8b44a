// A pattern with its starting labels. However they were chosen, they have to get past `Puzzle.of`.
import ./deduction { completes }
import ./pattern { Pattern }
import ./rules { Label }

pub type Puzzle {
  pub readonly pattern: Pattern,
  pub readonly givens: List<Label>,
  pub readonly answer: List<Label>,
}
  // The answer keeps the starting labels, and both rules hold at every inner point.
  claim completes(@pattern, @answer, @givens)
  // No other labeling does that.
  claim every other: List<Label> {
    if completes(@pattern, other, @givens) { other == @answer }
  }
  claim @pattern.folds_flat_at_each_point(@answer)

// This says what an answer is again, with none of the code that deduction and the game use.
spec fn Puzzle.is_answered_by(self, labels: [Label]) -> Bool {
  labels.size == @pattern.creases.size
    and (every at, label in labels {
      label != :blank and (@givens[at] == :blank or @givens[at] == label)
    })
    and every point in @pattern.points {
      rules.both_rules_hold(point.wedges, point.creases.map(at => labels[at]))
    }
}

pub proof fn has_just_one_answer(puzzle: Puzzle, labels: List<Label>) {
  claim puzzle.is_answered_by(labels) == (labels == puzzle.answer)

  if labels.size == puzzle.pattern.creases.size {
    prove every point in puzzle.pattern.points {
      rules.obeys(point.wedges, point.labels(labels))
        == rules.both_rules_hold(point.wedges, point.creases.map(at => labels[at]))
    } by {
      rules.obeys_means_both_rules(point.wedges, point.labels(labels))
    }
  }
}

// Returns none unless deduction settles every crease, and the result folds flat round each point.
pub fn Puzzle.of(pattern: Pattern, givens: [Label]) -> Puzzle? {
  require givens.size == pattern.creases.size
  claim never panics except ["deep recursion"]
  claim terminates
  claim if result is some(puzzle) {
    identical(puzzle.pattern, pattern) and puzzle.givens == givens
  }

  answer = deduction.deduce(pattern, givens)
  if not pattern.is_solved_by(answer) or not pattern.folds_flat_at_each_point(answer) {
    return none
  }

  Puzzle { pattern, givens, answer }
}
