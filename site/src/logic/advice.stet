// What a hint offers, in a trial or out of one, and what taking it does.
import ./deduction { Step }
import ./forcing
import ./game { Game }
import ./hint { Hint }
import ./pattern { Pattern }
import ./rules { Label }
import ./trial { Trial }

pub type Advice =
  // A sure label. In a trial with a guess, this only ever mends a slip.
  | label(Hint)
  // Begin a trial with the opposite of this hint's label, which will break a point.
  | guess(Hint)
  | pencil(Hint)
  | conclude(point: Int)
  | keep
  | rub_out

fn both_labels(crease: Int) -> List<Step> {
  [Step { crease, label: :ridge }, Step { crease, label: :valley }]
}

// Every label that one point forces, starting with the points nearest to this one.
fn forced_hints(pattern: Pattern, known: [Label], near: Int) -> List<Hint> {
  var hints = List<Hint>()
  for at in hint.nearest_first(pattern, near) {
    point = pattern.points[at]
    for step in point.creases.flat_map(crease => both_labels(crease)) {
      if known[step.crease] == :blank and forcing.forces(point, known, step) {
        hints.push(Hint { step, reason: hint.reason_at(at, point, step.crease) })
      }
    }
  }

  hints
}

// Labels to add to the pencil so that a point breaks, none of which can be spared. It's empty if no
// point will break.
//
// This starts with every label, and drops each that the break can do without, from the farthest to
// the nearest. That order depends only on the guess, so once one of the labels has been penciled,
// it finds just the rest of them again. Otherwise a later hint could leave an earlier one unneeded.
fn way_to_a_break(pattern: Pattern, known: [Label], trial: Trial, guess: Int) -> List<Step> {
  start = pattern.ends[guess].first() else return []
  nearest = hint.nearest_first(pattern, start).flat_map(at => pattern.points[at].creases)
  candidates = Set.of(nearest.filter(crease => known[crease] == :blank))
    .into_list()
    .flat_map(crease => both_labels(crease))
    .filter(step => trial.pencil[step.crease] != step.label)

  var way = copy candidates, reached = forcing.follow(pattern, known, trial.steps() + way)
  if forcing.broken_point(pattern, reached) is none { return [] }
  for step in reverse candidates {
    fewer = way.filter(it => it != step)
    if reached[step.crease] == step.label {
      without = forcing.follow(pattern, known, trial.steps() + fewer)
      if forcing.broken_point(pattern, without) is none { continue }
      reached = without
    }

    way = fewer
  }

  way
}

fn in_a_trial(game: Game, trial: Trial, guess: Int, near: Int) -> Advice {
  pattern = game.puzzle.pattern
  if hint.first_mistake(game) is some(slip) { return :label(slip) }
  finding = trial.finding(pattern, game.labels)
  if finding is :conclusive(at) { return :conclude(at) }

  known = trial.grounded(pattern, game.labels)
  forced = forced_hints(pattern, known, near)
  if forced.first() is some(nearest) {
    way = way_to_a_break(pattern, known, trial, guess)
    return :pencil(forced.first_where(it => way.has(it.step)) else nearest)
  }

  if finding == :no_break and not game.all_labels().has(:blank) { :keep } else { :rub_out }
}

pub fn Advice.next(game: Game, near: Int) -> Advice? {
  if game.trial is some(trial) and trial.guess is some(guess) {
    return in_a_trial(game, trial, guess, near)
  }

  next = try Hint.next(game, near)
  if next.reason == :dead_end { :guess(next) } else { :label(next) }
}

pub fn Advice.apply(self, edit game: Game) {
  match self {
    :label(next) => {
      game.rub_out()
      game.label(next.step.crease, next.step.label)
    }
    :guess(next) => {
      game.begin_trial()
      game.label(next.step.crease, rules.other(next.step.label))
    }
    :pencil(next) => game.label(next.step.crease, next.step.label)
    :conclude(_) => game.conclude()
    :keep => game.keep()
    :rub_out => game.rub_out()
  }
}
