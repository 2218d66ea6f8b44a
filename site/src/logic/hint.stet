// A hint: what the head waiter offers next, in a trial or out of one, and what taking it does. The
// searches that it draws on are in clue.stet.
import ./clue { Clue, helps, is_on_track }
import ./deduction { Step }
import ./forcing
import ./game { Game }
import ./trial { Trial }

pub type Hint =
  // A sure label. In a trial with a guess, this only ever mends a slip.
  | label(Clue)
  // Begin a trial with this guess, which will break a point.
  | guess(Step)
  | pencil(Clue)
  | conclude(point: Int)
  | keep
  | rub_out

// Whether this hint is sound for the game as it stands.
spec fn Hint.suits(self, game: Game) -> Bool {
  match self {
    :label(next) => 0 <= next.step.crease < game.labels.size
      and helps(game, next.step)
      and not game.is_penciled(next.step.crease)
    :guess(step) => clue.is_wrong_guess(game, step) and game.trial?.guess is none
    :pencil(_) => game.trial is not none
    :conclude(at) => game.finding() == some(:conclusive(at))
    :keep => game.all_labels() == game.puzzle.answer
    :rub_out => true
  }
}

// Whether what a hint says is true, where there's no guess to follow up.
spec fn Hint.is_justified(self, game: Game) -> Bool {
  match self {
    // Nobody is accused of a slip that they haven't made, or left to build on one.
    :label(next) =>
      clue.is_justified(game, next) and (next.reason == :mistake) == not is_on_track(game)
    :guess(step) => is_on_track(game) and clue.is_stuck(game) and clue.is_dead_end(game, step)
    else => false
  }
}

// The order of hints in a trial that has a guess, as README.md lists it under Hints.
spec fn Hint.is_first_that_applies(self, game: Game) -> Bool {
  if not is_on_track(game) { return self is :label(slip) and slip.reason == :mistake }
  if game.finding() is some(:conclusive(at)) { return self == :conclude(at) }
  if clue.forces_more(game.puzzle.pattern, game.grounded()) {
    return self is :pencil(next) and clue.is_explained(game.puzzle.pattern, game.grounded(), next)
  }

  is_full = not game.all_labels().has(:blank)
  self
    == if is_full and not forcing.breaks(game.puzzle.pattern, game.all_labels()) {
      :keep
    } else {
      :rub_out
    }
}

// A mistake comes first, since whatever is deduced from one may be wrong too.
fn without_a_guess(game: Game, near: Int) -> Hint? {
  proved require game.trial?.guess is none and 0 <= near < game.puzzle.pattern.points.size
  claim never panics except ["deep recursion"]
  claim terminates
  claim (result is none) == (game.labels == game.puzzle.answer)
  claim if result is some(hint) { hint.suits(game) and hint.is_justified(game) }

  if clue.first_mistake(game) is some(slip) { return :label(slip) }
  if clue.nearest_forced(game, near) is some(next) { return :label(next) }
  if clue.doomed_guess(game) is some(step) { return :guess(step) }
  crease = try game.labels.find(:blank)
  :label(Clue { step: Step { crease, label: game.puzzle.answer[crease] }, reason: :told })
}

fn with_a_guess(game: Game, trial: Trial, guess: Int, near: Int) -> Hint {
  proved require game.trial == trial and trial.guess == guess
  proved require 0 <= near < game.puzzle.pattern.points.size
  claim never panics except ["deep recursion"]
  claim terminates
  claim result.suits(game) and result.is_first_that_applies(game)

  pattern = game.puzzle.pattern
  if clue.first_mistake(game) is some(slip) { return :label(slip) }
  finding = trial.finding(pattern, game.labels)
  if finding is :conclusive(at) { return :conclude(at) }

  known = trial.grounded(pattern, game.labels)
  forced = clue.all_forced(pattern, known, near)
  if forced.first() is some(nearest) {
    way = clue.way_to_a_break(pattern, known, trial, guess)
    return :pencil(forced.first_where(it => way.has(it.step)) else nearest)
  }

  proof forcing.an_answer_breaks_nothing(pattern, game.all_labels())

  if finding == :no_break and not game.all_labels().has(:blank) { :keep } else { :rub_out }
}

// `near` is the point that the player is looking at. There's no hint once the napkin is solved.
pub fn Hint.next(game: Game, near: Int) -> Hint? {
  require 0 <= near < game.puzzle.pattern.points.size
  claim never panics except ["deep recursion"]
  claim terminates
  claim (result is none) == (game.labels == game.puzzle.answer)
  claim if result is some(hint) { hint.suits(game) }
  claim if result is some(hint) {
    if game.trial?.guess is none {
      hint.is_justified(game)
    } else {
      hint.is_first_that_applies(game)
    }
  }

  if game.trial is some(trial) and trial.guess is some(guess) {
    return with_a_guess(game, trial, guess, near)
  }

  without_a_guess(game, near)
}

pub fn Hint.apply(self, edit game: Game) {
  spec is_sound = @suits(old game)

  // A hint never gives a wrong sure label to a player whose sure labels are right.
  claim if is_sound and is_on_track(old game) { is_on_track(game) }

  // Pencil only becomes sure by Keep.
  claim if is_sound and self != :keep and old game.trial is some(trial) {
    every step in trial.steps() { game.labels[step.crease] != step.label }
  }

  match self {
    :label(next) => {
      game.rub_out()
      game.label(next.step.crease, next.step.label)
    }
    :guess(step) => {
      game.begin_trial()
      game.label(step.crease, step.label)
    }
    :pencil(next) => game.label(next.step.crease, next.step.label)
    :conclude(_) => game.conclude()
    :keep => game.keep()
    :rub_out => game.rub_out()
  }
}
