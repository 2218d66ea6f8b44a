// Following a guess by forced labels, until a point breaks. Nothing here looks at the answer.
import ./deduction { Step }
import ./pattern { Pattern, Point }
import ./rules { Label, extends, relabeled }

// A point that only jams isn't broken.
pub fn is_broken(point: Point, labels: [Label]) -> Bool {
  require every crease in point.creases { 0 <= crease < labels.size }
  claim result == every full: List<Label> {
    not (extends(full, point.labels(labels)) and rules.obeys(point.wedges, full))
  }

  not rules.can_obey(point.wedges, point.labels(labels))
}

pub spec fn breaks(pattern: Pattern, labels: [Label]) -> Bool {
  any point in pattern.points { is_broken(point, labels) }
}

pub fn broken_point(pattern: Pattern, labels: [Label]) -> Int? {
  require labels.size == pattern.creases.size
  claim (result is not none) == breaks(pattern, labels)
  claim if result is some(at) {
    0 <= at < pattern.points.size and is_broken(pattern.points[at], labels)
  }

  pattern.points.find_where(point => is_broken(point, labels))
}

// Whether the opposite label would break this point.
pub fn forces(point: Point, labels: [Label], step: Step) -> Bool {
  is_broken(point, relabeled(labels, step.crease, rules.other(step.label)))
}

fn is_next(pattern: Pattern, labels: [Label], step: Step) -> Bool {
  require labels.size == pattern.creases.size and 0 <= step.crease < labels.size
  claim never panics except ["deep recursion"]
  claim terminates
  claim result
    == (labels[step.crease] == :blank and any point in pattern.points {
      point.creases.has(step.crease) and forces(point, labels, step)
    })

  labels[step.crease] == :blank
    and pattern.ends[step.crease].any(at => forces(pattern.points[at], labels, step))
}

pub spec fn are_labels_for(pattern: Pattern, steps: [Step]) -> Bool {
  every step in steps {
    0 <= step.crease < pattern.creases.size and step.label != :blank
  }
}

// Whether no point is broken, and none of these steps is forced and still to be taken.
pub spec fn is_at_rest(pattern: Pattern, labels: [Label], steps: [Step]) -> Bool {
  not breaks(pattern, labels) and every step in steps { not is_next(pattern, labels, step) }
}

// More labels never mend a point.
pub proof fn stays_broken(point: Point, fuller: [Label], labels: [Label]) {
  require extends(fuller, labels) and every crease in point.creases { 0 <= crease < labels.size }
  claim if is_broken(point, labels) { is_broken(point, fuller) }
}

pub proof fn still_breaks(pattern: Pattern, fuller: [Label], labels: [Label]) {
  require extends(fuller, labels) and labels.size == pattern.creases.size
  claim if breaks(pattern, labels) { breaks(pattern, fuller) }

  prove every point in pattern.points {
    if is_broken(point, labels) { is_broken(point, fuller) }
  } by {
    stays_broken(point, fuller, labels)
  }
}

// A forced step stays forced, so labels that go on from here can't come to rest without it.
proof fn must_be_taken(
  pattern: Pattern,
  later: [Label],
  labels: [Label],
  steps: [Step],
  step: Step,
) {
  require labels.size == pattern.creases.size
  require are_labels_for(pattern, steps)
  require steps.has(step) and is_next(pattern, labels, step)
  claim if extends(later, labels) and is_at_rest(pattern, later, steps) {
    later[step.crease] == step.label
  }

  if extends(later, labels) and later[step.crease] != step.label {
    opposite = relabeled(labels, step.crease, rules.other(step.label))
    if later[step.crease] == :blank {
      prove every point in pattern.points {
        if forces(point, labels, step) { forces(point, later, step) }
      } by {
        stays_broken(point, relabeled(later, step.crease, rules.other(step.label)), opposite)
      }
    } else {
      still_breaks(pattern, later, opposite)
    }
  }
}

pub proof fn an_answer_breaks_nothing(pattern: Pattern, labels: [Label]) {
  require labels.size == pattern.creases.size
  claim pattern.is_solved_by(labels) == (not labels.has(:blank) and not breaks(pattern, labels))
}

// Takes those of these steps that are forced, or come to be. It stops at the first broken point,
// since every label there would then seem to be forced.
pub fn follow(pattern: Pattern, labels: [Label], steps: [Step]) -> List<Label> {
  require labels.size == pattern.creases.size
  proved require are_labels_for(pattern, steps)
  claim never panics except ["deep recursion"]
  claim terminates
  claim extends(result, labels)
  claim every crease, label in result {
    label == labels[crease] or steps.has(Step { crease, label })
  }

  // It misses no forced step, and takes none that could be avoided.
  claim breaks(pattern, result) or is_at_rest(pattern, result, steps)
  claim every other: List<Label> {
    if extends(other, labels) and is_at_rest(pattern, other, steps) { extends(other, result) }
  }

  var known: List<Label> = labels
  while broken_point(pattern, known) is none {
    decreases known.count(it => it == :blank)

    // Whatever order the steps were taken in, they couldn't come to rest without these labels.
    invariant every other: List<Label> {
      if extends(other, labels) and is_at_rest(pattern, other, steps) { extends(other, known) }
    }

    step = steps.first_where(it => is_next(pattern, known, it)) else break
    prove every other: List<Label> {
      if extends(other, known) and is_at_rest(pattern, other, steps) {
        other[step.crease] == step.label
      }
    } by {
      must_be_taken(pattern, other, known, steps, step)
    }

    known[step.crease] = step.label
  }

  known
}
