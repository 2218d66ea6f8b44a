// The next thing for a stuck player to do, and why.
import ./deduction { Step }
import ./game { Game }
import ./pattern { Pattern, Point }
import ./rules

pub type Reason =
  | mistake
  // The crease is one side of a narrow wedge, whose other side is labeled.
  | narrow_wedge(point: Int)
  // The point has a narrow wedge elsewhere, which adds nothing to the difference.
  | wedge_cancels(point: Int)
  | counting(point: Int)
  | either_way(tried: Int)
  // This reads the answer. It's a last resort, in case lucky guesses leave no trial that works.
  | told

pub data Hint { step: Step, reason: Reason }

fn reason_at(at: Int, point: Point, crease: Int) -> Reason {
  (a, b) = rules.narrow_sides(point.wedges).first() else return :counting(at)
  if crease == point.creases[a] or crease == point.creases[b] {
    :narrow_wedge(at)
  } else {
    :wedge_cancels(at)
  }
}

// Whether a step changes a crease that isn't right yet to what the answer has.
spec fn helps(game: Game, step: Step) -> Bool {
  step.label == game.puzzle.answer[step.crease] and step.label != game.labels[step.crease]
}

spec fn is_on_track(game: Game) -> Bool { rules.extends(game.puzzle.answer, game.labels) }

fn first_mistake(game: Game) -> Hint? {
  claim if result is some(hint) { helps(game, hint.step) } else { is_on_track(game) }

  for crease, label in game.puzzle.answer {
    if game.labels[crease] != :blank and game.labels[crease] != label {
      return Hint { step: Step { crease, label }, reason: :mistake }
    }
  }

  none
}

fn nearest_first(pattern: Pattern, near: Int) -> List<Int> {
  List
    .filled_by(pattern.points.size, at => at)
    .sorted_by(at => pattern.points[at].spot.blocks_to(pattern.points[near].spot))
}

fn from_one_point(game: Game, near: Int) -> Hint? {
  proved require is_on_track(game)
  claim if result is some(hint) { helps(game, hint.step) }

  for at in nearest_first(game.puzzle.pattern, near) {
    point = game.puzzle.pattern.points[at]
    step = deduction.forced_at(point, game.labels) else continue
    return Hint { step, reason: reason_at(at, point, step.crease) }
  }

  none
}

// Picks the trial whose two creases are closest, since that's the easiest to follow.
fn from_a_trial(game: Game) -> Hint? {
  proved require is_on_track(game)
  claim if result is some(hint) { helps(game, hint.step) }

  pattern = game.puzzle.pattern
  var best: Hint? = none, least_gap = Int.max_value()
  for tried, crease in pattern.creases {
    step = deduction.either_way(pattern, game.labels, tried) else continue
    gap = crease.from.blocks_to(pattern.creases[step.crease].from)
    if gap < least_gap {
      best = Hint { step, reason: :either_way(tried) }
      least_gap = gap
    }
  }

  best
}

// A mistake comes first, since whatever is deduced from one may be wrong too.
pub fn Hint.next(game: Game, near: Int) -> Hint? {
  claim if result is some(hint) { helps(game, hint.step) }
  claim (result is none) == (game.labels == game.puzzle.answer)

  if first_mistake(game) is some(hint) { return hint }
  if from_one_point(game, near) is some(hint) { return hint }
  if from_a_trial(game) is some(hint) { return hint }
  crease = try game.labels.find(:blank)
  Hint { step: Step { crease, label: game.puzzle.answer[crease] }, reason: :told }
}
