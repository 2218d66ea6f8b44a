// Chooses a pattern's starting labels. This only proposes them, and `Puzzle.of` decides.
import random { Rng }

import ../logic/deduction { Step }
import ../logic/pattern { Pattern }
import ../logic/rules { Label, relabeled }
import ../logic/standing { Standing }

// Each starting label is the most telling of this many that are picked at random.
const steps_compared = 6

// Whether each point that gained a label is still open, or lies flat.
fn is_promising(pattern: Pattern, before: [Label], after: [Label]) -> Bool {
  every crease in 0..after.size {
    before[crease] == after[crease] or pattern.ends[crease].all(at => {
      point = pattern.points[at]
      Standing.of(point.wedges, point.labels(after)) is :open | :flat
    })
  }
}

fn telling_step(pattern: Pattern, known: [Label], edit rng: Rng) -> Step? {
  var steps = List<Step>()
  for crease, label in known {
    if label == :blank {
      steps.extend([Step { crease, label: :ridge }, Step { crease, label: :valley }])
    }
  }

  rng.shuffle(edit steps)
  var blanks_left = List<(Step, Int)>()
  for step in steps {
    then = deduction.suppose(pattern, known, step)
    if is_promising(pattern, known, then) {
      blanks_left.push((step, then.count(it => it == :blank)))
    }

    if blanks_left.size == steps_compared { break }
  }

  blanks_left.min_by(it => it.1).map(it => it.0)
}

// Adds labels until deduction leaves no blank. Returns none at a dead end.
pub fn enough(pattern: Pattern, edit rng: Rng) -> List<Label>? {
  var givens = List.filled(pattern.creases.size, Label.blank)
  var known = givens
  while known.has(:blank) {
    step = try telling_step(pattern, known, edit rng)
    givens[step.crease] = step.label
    known = deduction.suppose(pattern, known, step)
  }

  givens
}

// Takes away each label that `solve` can recover from the others.
pub fn trimmed(givens: [Label], solve: fn([Label]) -> List<Label>) -> List<Label> {
  var kept: List<Label> = givens
  for crease, label in givens {
    if label == :blank { continue }
    fewer = relabeled(kept, crease, :blank)
    if not solve(fewer).has(:blank) { kept = fewer }
  }

  kept
}
