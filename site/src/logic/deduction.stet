// Deduction: finding labels that every answer has to have. Nothing here guesses.
import ./pattern { Pattern, Point }
import ./rules { Label, can_obey, extends, relabeled }

pub data Step { crease: Int, label: Label }

// Whether `answer` solves the pattern without changing any of these labels.
pub spec fn completes(pattern: Pattern, answer: [Label], labels: [Label]) -> Bool {
  extends(answer, labels) and pattern.is_solved_by(answer)
}

// Whether both rules could still hold at the point, if its crease i had this label.
spec fn can_be(point: Point, labels: [Label], i: Int, label: Label) -> Bool {
  can_obey(point.wedges, relabeled(point.labels(labels), i, label))
}

// Finds a blank crease for which the rules at this one point allow just one label.
pub fn forced_at(point: Point, labels: [Label]) -> Step? {
  require every crease in point.creases { 0 <= crease < labels.size }
  claim never panics except ["deep recursion"]
  claim terminates
  claim if result is some(step) { point.creases.has(step.crease) }
  claim if result is some(step) { labels[step.crease] == :blank and step.label != :blank }
  claim if result is some(step) {
    every answer: List<Label> {
      if extends(answer, labels) and rules.obeys(point.wedges, point.labels(answer)) {
        answer[step.crease] == step.label
      }
    }
  }

  // It misses nothing, so a player is never told that no point helps while one does.
  claim (result is none) == every i, crease in point.creases {
    labels[crease] != :blank
      or can_be(point, labels, i, :ridge) == can_be(point, labels, i, :valley)
  }

  here = point.labels(labels)
  for i, crease in point.creases {
    if here[i] != :blank { continue }
    can_be_ridge = can_obey(point.wedges, relabeled(here, i, :ridge))
    can_be_valley = can_obey(point.wedges, relabeled(here, i, :valley))
    if can_be_ridge != can_be_valley {
      return Step { crease, label: if can_be_ridge { :ridge } else { :valley } }
    }
  }

  none
}

// Takes every forced step at the points in `waiting`, and at those that the new labels reach.
fn spread(pattern: Pattern, labels: [Label], take waiting: List<Int>) -> List<Label> {
  proved require labels.size == pattern.creases.size
  proved require every at in waiting { 0 <= at < pattern.points.size }
  claim never panics except ["deep recursion"]
  claim terminates
  claim extends(result, labels)
  claim every answer: List<Label> {
    if completes(pattern, answer, labels) { extends(answer, result) }
  }

  var known: List<Label> = labels
  while waiting.pop() is some(at) {
    decreases (known.count(it => it == :blank), waiting.size)
    invariant every next in waiting { 0 <= next < pattern.points.size }

    step = forced_at(pattern.points[at], known) else continue
    known[step.crease] = step.label
    waiting.extend(pattern.ends[step.crease])
  }

  known
}

// Adds all that follows from looking at one point at a time.
pub fn settle(pattern: Pattern, labels: [Label]) -> List<Label> {
  require labels.size == pattern.creases.size
  claim never panics except ["deep recursion"]
  claim terminates
  claim extends(result, labels)
  claim every answer: List<Label> {
    if completes(pattern, answer, labels) { extends(answer, result) }
  }

  spread(pattern, labels, List.filled_by(pattern.points.size, at => at))
}

// What would follow if this step were taken.
pub fn suppose(pattern: Pattern, labels: [Label], step: Step) -> List<Label> {
  require labels.size == pattern.creases.size and 0 <= step.crease < labels.size
  claim never panics except ["deep recursion"]
  claim terminates
  claim result.size == labels.size
  claim every answer: List<Label> {
    if completes(pattern, answer, labels) and answer[step.crease] == step.label {
      extends(answer, result)
    }
  }

  spread(pattern, relabeled(labels, step.crease, step.label), pattern.ends[step.crease])
}

// Tries one blank crease both ways, and finds another that comes out the same each time.
pub fn either_way(pattern: Pattern, labels: [Label], tried: Int) -> Step? {
  require labels.size == pattern.creases.size and 0 <= tried < labels.size
  claim never panics except ["deep recursion"]
  claim terminates
  claim if result is some(step) { labels[step.crease] == :blank and step.label != :blank }
  claim if result is some(step) {
    every answer: List<Label> {
      if completes(pattern, answer, labels) { answer[step.crease] == step.label }
    }
  }

  if labels[tried] != :blank { return none }
  as_ridge = suppose(pattern, labels, Step { crease: tried, label: :ridge })
  if as_ridge == relabeled(labels, tried, :ridge) { return none }
  as_valley = suppose(pattern, labels, Step { crease: tried, label: :valley })
  for crease, label in as_ridge {
    if labels[crease] == :blank and label != :blank and as_valley[crease] == label {
      return Step { crease, label }
    }
  }

  none
}

// Adds all that follows from single points, and from trying one crease both ways.
pub fn deduce(pattern: Pattern, labels: [Label]) -> List<Label> {
  require labels.size == pattern.creases.size
  claim never panics except ["deep recursion"]
  claim terminates
  claim extends(result, labels)
  claim every answer: List<Label> {
    if completes(pattern, answer, labels) { extends(answer, result) }
  }

  decreases labels.count(it => it == :blank)

  known = settle(pattern, labels)
  proof rules.filling_in_only_adds(known, labels)
  proof rules.each_label_is_counted(known)
  proof rules.each_label_is_counted(labels)
  for tried in 0..known.size {
    step = either_way(pattern, known, tried) else continue
    return deduce(pattern, relabeled(known, step.crease, step.label))
  }

  known
}
