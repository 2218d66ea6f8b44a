// What a hint offers, in a trial or out of one, and what taking it does.
import ./deduction { Step }
import ./forcing
import ./game { Game }
import ./hint { Hint, helps, is_on_track }
import ./pattern { Pattern, Point }
import ./rules { Label }
import ./trial { Trial }

pub type Advice =
  // A sure label. In a trial with a guess, this only ever mends a slip.
  | label(Hint)
  // Begin a trial with the opposite of this hint's label, which will break a point.
  | guess(Hint)
  | pencil(Hint)
  | conclude(point: Int)
  | keep
  | rub_out

// Whether this advice is sound for the game as it stands.
spec fn Advice.suits(self, game: Game) -> Bool {
  match self {
    :label(next) | :guess(next) if not (0 <= next.step.crease < game.labels.size) => false
    :label(next) => helps(game, next.step) and not game.is_penciled(next.step.crease)
    :guess(next) => helps(game, next.step) and game.trial?.guess is none
    :pencil(_) => game.trial is not none
    :conclude(at) => game.finding() == some(:conclusive(at))
    :keep => game.all_labels() == game.puzzle.answer
    :rub_out => true
  }
}

// Whether this point forces a label on a crease that's blank in `known`.
spec fn gives(point: Point, known: [Label], step: Step) -> Bool {
  point.creases.has(step.crease)
    and step.label != :blank
    and known[step.crease] == :blank
    and forcing.forces(point, known, step)
}

spec fn is_explained(pattern: Pattern, known: [Label], next: Hint) -> Bool {
  next.reason is :narrow_wedge(at) | :wedge_cancels(at) | :counting(at)
    and 0 <= at < pattern.points.size
    and gives(pattern.points[at], known, next.step)
}

spec fn forces_more(pattern: Pattern, known: [Label]) -> Bool {
  any point in pattern.points {
    any step: Step { gives(point, known, step) }
  }
}

// The ticket's list, for a trial that has a guess.
spec fn Advice.is_first_that_applies(self, game: Game) -> Bool {
  if not is_on_track(game) { return self is :label(slip) and slip.reason == :mistake }
  if game.finding() is some(:conclusive(at)) { return self == :conclude(at) }
  if forces_more(game.puzzle.pattern, game.grounded()) {
    return self is :pencil(next) and is_explained(game.puzzle.pattern, game.grounded(), next)
  }

  is_full = not game.all_labels().has(:blank)
  self
    == if is_full and not forcing.breaks(game.puzzle.pattern, game.all_labels()) {
      :keep
    } else {
      :rub_out
    }
}

// Both labels for each of the point's blank creases.
fn blank_steps(point: Point, known: [Label]) -> List<Step> {
  proved require every crease in point.creases { 0 <= crease < known.size }
  claim every step: Step {
    result.has(step)
      == (point.creases.has(step.crease) and step.label != :blank and known[step.crease] == :blank)
  }

  blanks = point.creases.filter(crease => known[crease] == :blank)
  blanks.map(crease => Step { crease, label: :ridge })
    + blanks.map(crease => Step { crease, label: :valley })
}

fn forced_steps(point: Point, known: [Label]) -> List<Step> {
  proved require every crease in point.creases { 0 <= crease < known.size }
  claim every step: Step { result.has(step) == gives(point, known, step) }

  blank_steps(point, known).filter(step => forcing.forces(point, known, step))
}

// Every label that one point forces, starting with the points nearest to this one.
fn forced_hints(pattern: Pattern, known: [Label], near: Int) -> List<Hint> {
  proved require known.size == pattern.creases.size and 0 <= near < pattern.points.size
  claim never panics except ["deep recursion"]
  claim terminates
  claim every next in result { is_explained(pattern, known, next) }
  claim result.is_empty() == not forces_more(pattern, known)

  var hints = List<Hint>()
  order = hint.nearest_first(pattern, near)
  for done, at in order {
    invariant every next in hints { is_explained(pattern, known, next) }
    invariant if hints.is_empty() {
      every seen in order[..done] {
        every step: Step { not gives(pattern.points[seen], known, step) }
      }
    }

    point = pattern.points[at]
    for step in forced_steps(point, known) {
      hints.push(Hint { step, reason: hint.reason_at(at, point, step.crease) })
    }
  }

  hints
}

// Labels to add to the pencil so that a point breaks, none of which can be spared. It's empty if no
// point will break.
//
// This starts with every label, and drops each that the break can do without, from the farthest to
// the nearest. That order depends only on the guess, so once one of the labels has been penciled,
// it finds just the rest of them again. Otherwise a later hint could leave an earlier one unneeded.
fn way_to_a_break(pattern: Pattern, known: [Label], trial: Trial, guess: Int) -> List<Step> {
  proved require known.size == pattern.creases.size and trial.pencil.size == known.size
  proved require 0 <= guess < known.size
  claim never panics except ["deep recursion"]
  claim terminates

  start = pattern.ends[guess].first() else return []
  var candidates = List<Step>()
  for at in hint.nearest_first(pattern, start) {
    invariant forcing.are_labels_for(pattern, candidates)

    for step in blank_steps(pattern.points[at], known) {
      if trial.pencil[step.crease] != step.label { candidates.push_unique(step) }
    }
  }

  var way = copy candidates, reached = forcing.follow(pattern, known, trial.steps() + way)
  if forcing.broken_point(pattern, reached) is none { return [] }
  for step in reverse candidates {
    invariant forcing.are_labels_for(pattern, way) and reached.size == known.size

    fewer = way.filter(it => it != step)
    if reached[step.crease] == step.label {
      without = forcing.follow(pattern, known, trial.steps() + fewer)
      if forcing.broken_point(pattern, without) is none { continue }
      reached = without
    }

    way = fewer
  }

  way
}

fn in_a_trial(game: Game, trial: Trial, guess: Int, near: Int) -> Advice {
  proved require game.trial == trial and trial.guess == guess
  proved require 0 <= near < game.puzzle.pattern.points.size
  claim never panics except ["deep recursion"]
  claim terminates
  claim result.suits(game) and result.is_first_that_applies(game)

  pattern = game.puzzle.pattern
  if hint.first_mistake(game) is some(slip) { return :label(slip) }
  finding = trial.finding(pattern, game.labels)
  if finding is :conclusive(at) { return :conclude(at) }

  known = trial.grounded(pattern, game.labels)
  forced = forced_hints(pattern, known, near)
  if forced.first() is some(nearest) {
    way = way_to_a_break(pattern, known, trial, guess)
    return :pencil(forced.first_where(it => way.has(it.step)) else nearest)
  }

  proof forcing.an_answer_breaks_nothing(pattern, game.all_labels())

  if finding == :no_break and not game.all_labels().has(:blank) { :keep } else { :rub_out }
}

pub fn Advice.next(game: Game, near: Int) -> Advice? {
  require 0 <= near < game.puzzle.pattern.points.size
  claim never panics except ["deep recursion"]
  claim terminates
  claim (result is none) == (game.labels == game.puzzle.answer)
  claim if result is some(advice) { advice.suits(game) }
  claim if result is some(advice) and game.trial?.guess is not none {
    advice.is_first_that_applies(game)
  }

  if game.trial is some(trial) and trial.guess is some(guess) {
    return in_a_trial(game, trial, guess, near)
  }

  next = try Hint.next(game, near)
  if next.reason == :dead_end { :guess(next) } else { :label(next) }
}

pub fn Advice.apply(self, edit game: Game) {
  spec is_sound = @suits(old game)

  // A hint never gives a wrong sure label to a player whose sure labels are right.
  claim if is_sound and is_on_track(old game) { is_on_track(game) }

  // Pencil only becomes sure by Keep.
  claim if is_sound and self != :keep and old game.trial is some(trial) {
    every step in trial.steps() { game.labels[step.crease] != step.label }
  }

  match self {
    :label(next) => {
      game.rub_out()
      game.label(next.step.crease, next.step.label)
    }
    :guess(next) => {
      game.begin_trial()
      game.label(next.step.crease, rules.other(next.step.label))
    }
    :pencil(next) => game.label(next.step.crease, next.step.label)
    :conclude(_) => game.conclude()
    :keep => game.keep()
    :rub_out => game.rub_out()
  }
}
