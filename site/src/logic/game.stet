// A puzzle, and the labels that the player has put on it so far.
import ./puzzle { Puzzle }
import ./rules { Label, extends, relabeled }
import ./standing { Standing }
import ./trial { Finding, Trial }

// `labels` has just the sure ones. Any pencil is in the trial.
pub type Game {
  pub readonly puzzle: Puzzle,
  pub readonly labels: List<Label>,
  pub readonly trial: Trial? = none,
}
  // A starting label never changes.
  claim extends(@labels, @puzzle.givens)
  // Pencil never covers a sure label, and a finished napkin has no trial.
  claim if @trial is some(trial) { trial.fits(@labels) and @labels != @puzzle.answer }

// All that the player has done to a napkin, for Undo and for saving.
pub data Work { labels: List<Label>, trial: Trial? = none }

pub fn Work.fits(self, puzzle: Puzzle) -> Bool {
  if not extends(@labels, puzzle.givens) { return false }
  trial = @trial else return true
  trial.fits(@labels) and @labels != puzzle.answer
}

spec fn Work.is_sound(self) -> Bool {
  if @trial is some(trial) { trial.fits(@labels) } else { true }
}

// A crease's sure label, its pencil, and whether it's the guess.
spec fn Work.mark_at(self, at: Int) -> (Label, Label, Bool) {
  trial = @trial else return (@labels[at], :blank, false)
  (@labels[at], trial.pencil[at], trial.guess == at)
}

// Whether putting this in the place of `earlier` loses one of its labels, or its guess.
pub fn Work.displaces(self, earlier: Work) -> Bool {
  claim if @is_sound() and earlier.is_sound() and @labels.size == earlier.labels.size {
    result == any at in 0..@labels.size {
      earlier.mark_at(at) != (:blank, :blank, false) and earlier.mark_at(at) != @mark_at(at)
    }
  }

  if not extends(@labels, earlier.labels) { return true }
  before = earlier.trial else return false
  if before.guess is none { return false }
  after = @trial else return true
  after.guess != before.guess or not extends(after.pencil, before.pencil)
}

pub fn Game.new(puzzle: Puzzle) -> Game {
  claim identical(result.puzzle, puzzle) and result.labels == puzzle.givens
  claim result.trial is none

  Game { puzzle, labels: puzzle.givens }
}

pub fn Game.work(self) -> Work { Work { labels: @labels, trial: @trial } }

pub fn Game.is_given(self, crease: Int) -> Bool { @puzzle.givens[crease] != :blank }

// Whether a trial is on, and this crease was labeled before it.
pub fn Game.is_held(self, crease: Int) -> Bool { @trial is not none and @labels[crease] != :blank }

pub fn Game.is_penciled(self, crease: Int) -> Bool {
  @trial is some(trial) and trial.pencil[crease] != :blank
}

// The sure labels and any pencil together.
pub fn Game.all_labels(self) -> List<Label> {
  claim extends(result, @labels)
  claim every at, label in @labels {
    label != :blank or result[at] == if @trial is some(trial) { trial.pencil[at] } else { :blank }
  }

  if @trial is some(trial) { trial.over(@labels) } else { @labels }
}

// During a trial, this writes in pencil.
pub fn Game.label(edit self, crease: Int, label: Label) {
  claim identical(@puzzle, old @puzzle) and (@trial is none) == (old @trial is none)
  claim @labels
    == if @trial is not none or @puzzle.givens[crease] != :blank {
      old @labels
    } else {
      relabeled(old @labels, crease, label)
    }

  // The first crease that's penciled is the guess until it's cleared, and then no pencil is left.
  claim if old @trial is some(before) and @trial is some(after) {
    if @labels[crease] != :blank {
      after == before
    } else if label == :blank and (before.guess is none or before.guess == crease) {
      after.guess is none and after.pencil.all(it => it == :blank)
    } else {
      after.guess == (before.guess else crease)
        and after.pencil == relabeled(before.pencil, crease, label)
    }
  }

  if @is_given(crease) or @is_held(crease) { return }
  if @trial is some(trial) {
    @trial = trial.written(crease, label)
  } else {
    @labels[crease] = label
  }
}

pub fn Game.begin_trial(edit self) {
  claim identical(@puzzle, old @puzzle) and @labels == old @labels
  claim if old @trial is not none {
    @trial == old @trial
  } else {
    (@trial is none) == (@labels == @puzzle.answer) and @trial?.guess is none
  }

  if @trial is none and not @is_solved() { @trial = Trial.blank(@labels.size) }
}

pub fn Game.rub_out(edit self) {
  claim identical(@puzzle, old @puzzle) and @labels == old @labels and @trial is none

  @trial = none
}

pub fn Game.keep(edit self) {
  claim identical(@puzzle, old @puzzle) and @labels == (old self).all_labels() and @trial is none

  @labels = @all_labels()
  @trial = none
}

// The labels that a hint may reason from, which leaves out any pencil that isn't forced.
pub fn Game.grounded(self) -> List<Label> {
  if @trial is some(trial) { trial.grounded(@puzzle.pattern, @labels) } else { @labels }
}

pub fn Game.finding(self) -> Finding? {
  @trial.map(trial => trial.finding(@puzzle.pattern, @labels))
}

// This does nothing unless the trial has shown its guess to be wrong.
pub fn Game.conclude(edit self) {
  claim identical(@puzzle, old @puzzle)
  claim if (old self).finding() is some(:conclusive(_)) {
    @trial is none
      and old @trial is some(trial)
      and trial.guess is some(guess)
      and @labels == relabeled(old @labels, guess, rules.other(trial.pencil[guess]))
  } else {
    @work() == (old self).work()
  }

  // If the sure labels were right, they still are.
  claim if extends(@puzzle.answer, old @labels) { extends(@puzzle.answer, @labels) }

  if @finding() is not some(:conclusive(_)) { return }
  trial = @trial.take() else return
  guess = trial.guess else panic("a conclusive trial has a guess")
  @labels[guess] = rules.other(trial.pencil[guess])
}

pub fn Game.start_over(edit self) {
  claim identical(@puzzle, old @puzzle) and @labels == @puzzle.givens and @trial is none

  @labels = @puzzle.givens
  @trial = none
}

// Puts back work from earlier. If it doesn't fit this puzzle, it starts over instead.
pub fn Game.restore(edit self, work: Work) {
  claim never panics
  spec givens = old @puzzle.givens
  spec fits = work.labels.size == givens.size
    and (every at, given in givens { given == :blank or work.labels[at] == given })
    and if work.trial is some(trial) {
      trial.fits(work.labels) and work.labels != old @puzzle.answer
    }

  claim identical(@puzzle, old @puzzle)
  claim if fits { @work() == work } else { @labels == @puzzle.givens and @trial is none }

  if not work.fits(@puzzle) { return @start_over() }
  @labels = work.labels
  @trial = work.trial
}

// The game as it would be if any pencil were kept.
pub fn Game.as_if_kept(self) -> Game {
  var kept = self
  kept.keep()
  kept
}

pub fn Game.is_untouched(self) -> Bool { @labels == @puzzle.givens and @trial is none }

pub fn Game.blanks(self) -> Int { @labels.count(label => label == :blank) }

pub fn Game.standings(self) -> List<Standing> {
  claim never panics except ["deep recursion"]
  claim terminates
  claim result.size == @puzzle.pattern.points.size
  claim every at, point in @puzzle.pattern.points {
    result[at] == Standing.of(point.wedges, point.labels(@labels))
  }

  // A player who has made no mistake never sees a "!".
  claim if extends(@puzzle.answer, @labels) {
    every standing in result { standing is :open | :flat }
  }

  // Every point has its tick at the finish, and a napkin that's full but wrong has a "!" to find.
  claim if @labels == @puzzle.answer {
    every standing in result { standing == :flat }
  }

  claim if not @labels.has(:blank) and @labels != @puzzle.answer { result.has(:broken) }

  prove @labels.size == @puzzle.pattern.creases.size
  prove every point in @puzzle.pattern.points {
    every crease in point.creases { 0 <= crease < @labels.size }
  }

  // The answer is a way to fill each point's blanks, so none of them is past saving.
  prove if extends(@puzzle.answer, @labels) {
    every point in @puzzle.pattern.points {
      extends(point.labels(@puzzle.answer), point.labels(@labels))
        and (point.labels(@labels).has(:blank)
          or point.labels(@labels) == point.labels(@puzzle.answer))
    }
  }

  prove if not @labels.has(:blank) and @labels != @puzzle.answer {
    not @puzzle.pattern.is_solved_by(@labels)
  }

  @puzzle.pattern.points.map(point => Standing.of(point.wedges, point.labels(@labels)))
}

// This goes by the rules, and doesn't peek at the answer.
pub fn Game.is_solved(self) -> Bool {
  claim never panics
  claim result == (@labels == @puzzle.answer)
  claim if result { @puzzle.pattern.folds_flat_at_each_point(@labels) }

  @puzzle.pattern.is_solved_by(@labels)
}
