// The next thing for a stuck player to do, and why.
import ./deduction { Step }
import ./game { Game }
import ./pattern { Pattern, Point }
import ./rules

pub type Reason =
  | mistake
  // The crease is one side of a narrow wedge, whose other side is labeled.
  | narrow_wedge(point: Int)
  // The point has a narrow wedge elsewhere, which adds nothing to the difference.
  | wedge_cancels(point: Int)
  | counting(point: Int)
  // The other label would force labels that break a rule.
  | dead_end
  // This reads the answer. It's a last resort, which none of the napkins on offer needs.
  | told

pub data Hint { step: Step, reason: Reason }

pub fn reason_at(at: Int, point: Point, crease: Int) -> Reason {
  (a, b) = rules.narrow_sides(point.wedges).first() else return :counting(at)
  if crease == point.creases[a] or crease == point.creases[b] {
    :narrow_wedge(at)
  } else {
    :wedge_cancels(at)
  }
}

// Whether a step changes a crease that isn't right yet to what the answer has.
pub spec fn helps(game: Game, step: Step) -> Bool {
  step.label == game.puzzle.answer[step.crease] and step.label != game.labels[step.crease]
}

pub spec fn is_on_track(game: Game) -> Bool { rules.extends(game.puzzle.answer, game.labels) }

spec fn is_stuck(game: Game) -> Bool {
  every point in game.puzzle.pattern.points { deduction.forced_at(point, game.labels) is none }
}

// Whether following up this step leaves a point that can't obey both rules.
spec fn is_dead_end(game: Game, step: Step) -> Bool {
  then = deduction.suppose(game.puzzle.pattern, game.labels, step)
  any point in game.puzzle.pattern.points { not rules.can_obey(point.wedges, point.labels(then)) }
}

// Whether the reason is true. Which of the two rules it credits at a point is left to the tests.
spec fn is_justified(game: Game, hint: Hint) -> Bool {
  points = game.puzzle.pattern.points
  match hint.reason {
    :mistake => game.labels[hint.step.crease] != :blank
    :narrow_wedge(at) | :wedge_cancels(at) | :counting(at) =>
      0 <= at < points.size and deduction.forced_at(points[at], game.labels) == hint.step
    :dead_end => is_stuck(game)
      and is_dead_end(game, Step { crease: hint.step.crease, label: rules.other(hint.step.label) })
    :told => is_stuck(game)
  }
}

pub fn first_mistake(game: Game) -> Hint? {
  claim if result is some(hint) { helps(game, hint.step) } else { is_on_track(game) }
  claim if result is some(hint) { hint.reason == :mistake and is_justified(game, hint) }

  for crease, label in game.puzzle.answer {
    if game.labels[crease] != :blank and game.labels[crease] != label {
      return Hint { step: Step { crease, label }, reason: :mistake }
    }
  }

  none
}

pub fn nearest_first(pattern: Pattern, near: Int) -> List<Int> {
  proved require 0 <= near < pattern.points.size
  claim never panics
  claim every at: Int { result.has(at) == (0 <= at < pattern.points.size) }

  List
    .filled_by(pattern.points.size, at => at)
    .sorted_by(at => pattern.points[at].spot.blocks_to(pattern.points[near].spot))
}

fn from_one_point(game: Game, near: Int) -> Hint? {
  proved require is_on_track(game) and 0 <= near < game.puzzle.pattern.points.size
  claim if result is some(hint) { helps(game, hint.step) }
  claim if result is some(hint) { is_justified(game, hint) } else { is_stuck(game) }

  for at in nearest_first(game.puzzle.pattern, near) {
    point = game.puzzle.pattern.points[at]
    step = deduction.forced_at(point, game.labels) else continue
    return Hint { step, reason: reason_at(at, point, step.crease) }
  }

  none
}

// How many creases are labeled once all that this step forces has been followed up, even past a
// broken point. It's none if no point breaks.
fn length_of_dead_end(game: Game, step: Step) -> Int? {
  claim (result is not none) == is_dead_end(game, step)

  then = deduction.suppose(game.puzzle.pattern, game.labels, step)
  if game.puzzle.pattern.points.all(it => rules.can_obey(it.wedges, it.labels(then))) {
    return none
  }

  then.count(label => label != :blank)
}

// Picks the one that forces the fewest labels, since that's the easiest to follow.
fn from_a_dead_end(game: Game) -> Hint? {
  proved require is_stuck(game)
  claim if result is some(hint) { helps(game, hint.step) }
  claim if result is some(hint) { hint.reason == :dead_end and is_justified(game, hint) }

  var best: Hint? = none, shortest = Int.max_value()
  for crease, label in game.puzzle.answer {
    if game.labels[crease] != :blank { continue }
    length = length_of_dead_end(game, Step { crease, label: rules.other(label) }) else continue
    if length < shortest {
      best = Hint { step: Step { crease, label }, reason: :dead_end }
      shortest = length
    }
  }

  best
}

// A mistake comes first, since whatever is deduced from one may be wrong too.
pub fn Hint.next(game: Game, near: Int) -> Hint? {
  require 0 <= near < game.puzzle.pattern.points.size
  claim never panics except ["deep recursion"]
  claim terminates
  claim if result is some(hint) { helps(game, hint.step) }
  claim (result is none) == (game.labels == game.puzzle.answer)
  claim if result is some(hint) { is_justified(game, hint) }

  // Nobody is accused of a slip that they haven't made, or left to build on one.
  claim if result is some(hint) { (hint.reason == :mistake) == not is_on_track(game) }

  if first_mistake(game) is some(hint) { return hint }
  if from_one_point(game, near) is some(hint) { return hint }
  if from_a_dead_end(game) is some(hint) { return hint }
  crease = try game.labels.find(:blank)
  Hint { step: Step { crease, label: game.puzzle.answer[crease] }, reason: :told }
}
