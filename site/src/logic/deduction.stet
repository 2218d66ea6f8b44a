// Deduction: finding labels that every answer has to have. Nothing here guesses.
import ./pattern { Pattern, Point }
import ./rules { Label, can_obey, extends, relabeled }

pub data Step { crease: Int, label: Label }

// Whether `answer` solves the pattern without changing any of these labels.
pub spec fn completes(pattern: Pattern, answer: [Label], labels: [Label]) -> Bool {
  extends(answer, labels) and pattern.is_solved_by(answer)
}

// Finds a blank crease for which the rules at this one point allow just one label.
pub fn forced_at(point: Point, labels: [Label]) -> Step? {
  claim if result is some(step) { labels[step.crease] == :blank and step.label != :blank }
  claim if result is some(step) {
    every answer: List<Label> {
      if extends(answer, labels) and rules.obeys(point.wedges, point.labels(answer)) {
        answer[step.crease] == step.label
      }
    }
  }

  here = point.labels(labels)
  for i, crease in point.creases {
    if here[i] != :blank { continue }
    can_be_ridge = can_obey(point.wedges, relabeled(here, i, :ridge))
    can_be_valley = can_obey(point.wedges, relabeled(here, i, :valley))
    if can_be_ridge != can_be_valley {
      return Step { crease, label: if can_be_ridge { :ridge } else { :valley } }
    }
  }

  none
}

// Takes every forced step at the points in `waiting`, and at those that the new labels reach.
fn spread(pattern: Pattern, labels: [Label], take waiting: List<Int>) -> List<Label> {
  claim extends(result, labels)
  claim every answer: List<Label> {
    if completes(pattern, answer, labels) { extends(answer, result) }
  }

  var known: List<Label> = labels
  while waiting.pop() is some(at) {
    step = forced_at(pattern.points[at], known) else continue
    known[step.crease] = step.label
    waiting.append(pattern.ends_of(step.crease))
  }

  known
}

// Adds all that follows from looking at one point at a time.
pub fn settle(pattern: Pattern, labels: [Label]) -> List<Label> {
  claim extends(result, labels)
  claim every answer: List<Label> {
    if completes(pattern, answer, labels) { extends(answer, result) }
  }

  spread(pattern, labels, List.filled_by(pattern.points.size, at => at))
}

// What would follow if this step were taken.
pub fn suppose(pattern: Pattern, labels: [Label], step: Step) -> List<Label> {
  spread(pattern, relabeled(labels, step.crease, step.label), pattern.ends_of(step.crease))
}
