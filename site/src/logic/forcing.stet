// Following a guess by forced labels, until a point breaks. Nothing here looks at the answer.
import ./deduction { Step, completes }
import ./pattern { Pattern, Point }
import ./rules { Label, extends, relabeled }

// A point that only jams isn't broken.
pub fn is_broken(point: Point, labels: [Label]) -> Bool {
  not rules.can_obey(point.wedges, point.labels(labels))
}

pub fn broken_point(pattern: Pattern, labels: [Label]) -> Int? {
  pattern.points.find_where(point => is_broken(point, labels))
}

// Whether the opposite label would break this point.
pub fn forces(point: Point, labels: [Label], step: Step) -> Bool {
  is_broken(point, relabeled(labels, step.crease, rules.other(step.label)))
}

fn is_next(pattern: Pattern, labels: [Label], step: Step) -> Bool {
  labels[step.crease] == :blank
    and pattern.ends[step.crease].any(at => forces(pattern.points[at], labels, step))
}

// Takes those of these steps that are forced, or come to be. It stops at the first broken point,
// since every label there would then seem to be forced.
pub fn follow(pattern: Pattern, labels: [Label], steps: [Step]) -> List<Label> {
  var known: List<Label> = labels
  while broken_point(pattern, known) is none {
    step = steps.first_where(it => is_next(pattern, known, it)) else break
    known[step.crease] = step.label
  }

  known
}
