// The searches behind hints, which find labels and the reasons for them. hint.stet decides which of
// them to offer.
import ./deduction { Step }
import ./forcing
import ./game { Game }
import ./pattern { Pattern, Point }
import ./rules { Label }
import ./trial { Trial }

pub type Reason =
  | mistake
  // The crease is one side of a narrow wedge, whose other side is labeled.
  | narrow_wedge(point: Int)
  // The point has a narrow wedge elsewhere, which adds nothing to the difference.
  | wedge_cancels(point: Int)
  | counting(point: Int)
  // This reads the answer. It's a last resort, which none of the napkins on offer needs.
  | told

// A label for one crease, with its reason.
pub data Clue { step: Step, reason: Reason }

fn reason_at(at: Int, point: Point, crease: Int) -> Reason {
  (a, b) = rules.narrow_sides(point.wedges).first() else return :counting(at)
  if crease == point.creases[a] or crease == point.creases[b] {
    :narrow_wedge(at)
  } else {
    :wedge_cancels(at)
  }
}

// Whether a step changes a crease that isn't right yet to what the answer has.
pub spec fn helps(game: Game, step: Step) -> Bool {
  step.label == game.puzzle.answer[step.crease] and step.label != game.labels[step.crease]
}

// Whether a step gives a blank crease the opposite of what the answer has.
pub spec fn is_wrong_guess(game: Game, step: Step) -> Bool {
  0 <= step.crease < game.labels.size
    and game.labels[step.crease] == :blank
    and rules.are_opposite(step.label, game.puzzle.answer[step.crease])
}

pub spec fn is_on_track(game: Game) -> Bool { rules.extends(game.puzzle.answer, game.labels) }

pub spec fn is_stuck(game: Game) -> Bool {
  every point in game.puzzle.pattern.points { deduction.forced_at(point, game.labels) is none }
}

// Whether following up this step leaves a point that can't obey both rules.
pub spec fn is_dead_end(game: Game, step: Step) -> Bool {
  then = deduction.suppose(game.puzzle.pattern, game.labels, step)
  any point in game.puzzle.pattern.points { not rules.can_obey(point.wedges, point.labels(then)) }
}

// Whether the reason is true. Which of the two rules it credits at a point is left to the tests.
pub spec fn is_justified(game: Game, clue: Clue) -> Bool {
  points = game.puzzle.pattern.points
  match clue.reason {
    :mistake => game.labels[clue.step.crease] != :blank
    :narrow_wedge(at) | :wedge_cancels(at) | :counting(at) =>
      0 <= at < points.size and deduction.forced_at(points[at], game.labels) == clue.step
    :told => is_stuck(game)
  }
}

pub fn first_mistake(game: Game) -> Clue? {
  claim if result is some(clue) { helps(game, clue.step) } else { is_on_track(game) }
  claim if result is some(clue) { clue.reason == :mistake and is_justified(game, clue) }

  for crease, label in game.puzzle.answer {
    if game.labels[crease] != :blank and game.labels[crease] != label {
      return Clue { step: Step { crease, label }, reason: :mistake }
    }
  }

  none
}

fn nearest_first(pattern: Pattern, near: Int) -> List<Int> {
  proved require 0 <= near < pattern.points.size
  claim never panics
  claim every at: Int { result.has(at) == (0 <= at < pattern.points.size) }

  List
    .filled_by(pattern.points.size, at => at)
    .sorted_by(at => pattern.points[at].spot.blocks_to(pattern.points[near].spot))
}

// The first sure label that one point forces, at the nearest point that forces any.
pub fn nearest_forced(game: Game, near: Int) -> Clue? {
  proved require is_on_track(game) and 0 <= near < game.puzzle.pattern.points.size
  claim if result is some(clue) { helps(game, clue.step) }
  claim if result is some(clue) { is_justified(game, clue) } else { is_stuck(game) }

  for at in nearest_first(game.puzzle.pattern, near) {
    point = game.puzzle.pattern.points[at]
    step = deduction.forced_at(point, game.labels) else continue
    return Clue { step, reason: reason_at(at, point, step.crease) }
  }

  none
}

// How many creases are labeled once all that this step forces has been followed up, even past a
// broken point. It's none if no point breaks.
fn length_of_dead_end(game: Game, step: Step) -> Int? {
  claim (result is not none) == is_dead_end(game, step)

  then = deduction.suppose(game.puzzle.pattern, game.labels, step)
  if game.puzzle.pattern.points.all(it => rules.can_obey(it.wedges, it.labels(then))) {
    return none
  }

  then.count(label => label != :blank)
}

// A guess that will break a point. It picks the one that forces the fewest labels, since that's the
// easiest to follow.
pub fn doomed_guess(game: Game) -> Step? {
  proved require is_stuck(game)
  claim if result is some(guess) { is_wrong_guess(game, guess) }
  claim if result is some(guess) { is_dead_end(game, guess) }

  var best: Step? = none, shortest = Int.max_value()
  for crease, label in game.puzzle.answer {
    if game.labels[crease] != :blank { continue }
    guess = Step { crease, label: rules.other(label) }
    length = length_of_dead_end(game, guess) else continue
    if length < shortest {
      best = guess
      shortest = length
    }
  }

  best
}

// Whether this point forces a label on a crease that's blank in `known`.
spec fn gives(point: Point, known: [Label], step: Step) -> Bool {
  point.creases.has(step.crease)
    and step.label != :blank
    and known[step.crease] == :blank
    and forcing.forces(point, known, step)
}

pub spec fn is_explained(pattern: Pattern, known: [Label], clue: Clue) -> Bool {
  clue.reason is :narrow_wedge(at) | :wedge_cancels(at) | :counting(at)
    and 0 <= at < pattern.points.size
    and gives(pattern.points[at], known, clue.step)
}

pub spec fn forces_more(pattern: Pattern, known: [Label]) -> Bool {
  any point in pattern.points {
    any step: Step { gives(point, known, step) }
  }
}

// Both labels for each of the point's blank creases.
fn blank_steps(point: Point, known: [Label]) -> List<Step> {
  proved require every crease in point.creases { 0 <= crease < known.size }
  claim every step: Step {
    result.has(step)
      == (point.creases.has(step.crease) and step.label != :blank and known[step.crease] == :blank)
  }

  blanks = point.creases.filter(crease => known[crease] == :blank)
  blanks.map(crease => Step { crease, label: :ridge })
    + blanks.map(crease => Step { crease, label: :valley })
}

fn forced_steps(point: Point, known: [Label]) -> List<Step> {
  proved require every crease in point.creases { 0 <= crease < known.size }
  claim every step: Step { result.has(step) == gives(point, known, step) }

  blank_steps(point, known).filter(step => forcing.forces(point, known, step))
}

// Every label that one point forces, starting with the points nearest to this one.
//
// This is the search for a trial, where `nearest_forced` won't do. That one needs right labels, to
// claim that its clue is right, and a guess may be wrong. It also stops at the first, and a trial's
// hint picks from them all the one that leads to a break. They take a point's creases in different
// orders, so using this one for both would change the hints.
pub fn all_forced(pattern: Pattern, known: [Label], near: Int) -> List<Clue> {
  proved require known.size == pattern.creases.size and 0 <= near < pattern.points.size
  claim never panics except ["deep recursion"]
  claim terminates
  claim every clue in result { is_explained(pattern, known, clue) }
  claim result.is_empty() == not forces_more(pattern, known)

  var clues = List<Clue>()
  order = nearest_first(pattern, near)
  for done, at in order {
    invariant every clue in clues { is_explained(pattern, known, clue) }
    invariant if clues.is_empty() {
      every seen in order[..done] {
        every step: Step { not gives(pattern.points[seen], known, step) }
      }
    }

    point = pattern.points[at]
    for step in forced_steps(point, known) {
      clues.push(Clue { step, reason: reason_at(at, point, step.crease) })
    }
  }

  clues
}

// Labels to add to the pencil so that a point breaks, none of which can be spared. It's empty if no
// point will break.
//
// This starts with every label, and drops each that the break can do without, from the farthest to
// the nearest. That order depends only on the guess, so once one of the labels has been penciled,
// it finds just the rest of them again. Otherwise a later hint could leave an earlier one unneeded.
pub fn way_to_a_break(pattern: Pattern, known: [Label], trial: Trial, guess: Int) -> List<Step> {
  proved require known.size == pattern.creases.size and trial.pencil.size == known.size
  proved require 0 <= guess < known.size
  claim never panics except ["deep recursion"]
  claim terminates

  start = pattern.ends[guess].first() else return []
  var candidates = List<Step>()
  for at in nearest_first(pattern, start) {
    invariant forcing.are_labels_for(pattern, candidates)

    for step in blank_steps(pattern.points[at], known) {
      if trial.pencil[step.crease] != step.label { candidates.push_unique(step) }
    }
  }

  var way = copy candidates, reached = forcing.follow(pattern, known, trial.steps() + way)
  if forcing.broken_point(pattern, reached) is none { return [] }
  for step in reverse candidates {
    invariant forcing.are_labels_for(pattern, way) and reached.size == known.size

    fewer = way.filter(it => it != step)
    if reached[step.crease] == step.label {
      without = forcing.follow(pattern, known, trial.steps() + fewer)
      if forcing.broken_point(pattern, without) is none { continue }
      reached = without
    }

    way = fewer
  }

  way
}
