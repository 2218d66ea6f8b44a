// A trial: labels in pencil, on creases that have no sure label.
import ./deduction { Step, completes }
import ./forcing
import ./pattern { Pattern }
import ./rules { Label, extends }

// `pencil` has a label for each crease, and `guess` is the crease that was penciled first.
pub data Trial { pencil: List<Label>, guess: Int? = none }

pub fn Trial.blank(creases: Size) -> Trial { Trial { pencil: List.filled(creases, Label.blank) } }

// Whether the pencil keeps off the sure labels, and there's a guess just if there's any pencil.
pub fn Trial.fits(self, sure: [Label]) -> Bool {
  claim never panics

  if @pencil.size != sure.size { return false }
  guess = @guess else return @pencil.all(label => label == :blank)
  0 <= guess < sure.size
    and @pencil[guess] != :blank
    and every at in 0..sure.size { sure[at] == :blank or @pencil[at] == :blank }
}

// The sure labels and the pencil together.
pub fn Trial.over(self, sure: [Label]) -> List<Label> {
  proved require @fits(sure)
  claim extends(result, sure)
  claim every at, label in sure { label != :blank or result[at] == @pencil[at] }

  List.filled_by(sure.size, at => if sure[at] == :blank { @pencil[at] } else { sure[at] })
}

// Clearing the guess clears all the pencil, since the rest was built on it.
pub fn Trial.written(self, crease: Int, label: Label) -> Trial {
  if label != :blank {
    Trial { pencil: rules.relabeled(@pencil, crease, label), guess: @guess else crease }
  } else if @guess == crease {
    Trial.blank(@pencil.size)
  } else {
    Trial { ..self, pencil: rules.relabeled(@pencil, crease, label) }
  }
}

pub fn Trial.steps(self) -> List<Step> {
  claim every step: Step {
    result.has(step)
      == (0 <= step.crease < @pencil.size
        and step.label != :blank
        and @pencil[step.crease] == step.label)
  }

  List
    .filled_by(@pencil.size, crease => Step { crease, label: @pencil[crease] })
    .filter(step => step.label != :blank)
}

// The sure labels, the guess, and the pencil that those force.
pub fn Trial.grounded(self, pattern: Pattern, sure: [Label]) -> List<Label> {
  proved require @fits(sure) and sure.size == pattern.creases.size
  claim never panics except ["deep recursion"]
  claim terminates
  claim extends(result, sure) and extends(@over(sure), result)
  claim if @guess is none {
    result == sure
  } else {
    forcing.breaks(pattern, result) == @is_refuted(pattern, sure)
  }

  guess = @guess else return sure
  guessed = rules.relabeled(sure, guess, @pencil[guess])
  known = forcing.follow(pattern, guessed, @steps())
  prove every labels: List<Label> {
    if extends(labels, known) and forcing.breaks(pattern, known) { forcing.breaks(pattern, labels) }
  } by {
    if extends(labels, known) { forcing.still_breaks(pattern, labels, known) }
  }

  prove every labels: List<Label> {
    if extends(labels, sure) and labels[guess] == @pencil[guess] { extends(labels, guessed) }
  }

  known
}

// What a trial has shown so far.
pub type Finding =
  | no_break
  // The guess and the forced pencil break this point, so the guess is wrong.
  | conclusive(point: Int)
  // The sure labels break this point by themselves.
  | broken_anyway(point: Int)
  // This point breaks only through pencil that isn't forced, such as that on this crease.
  | unforced(point: Int, crease: Int)

// Whether the guess and the forced pencil break a point, in whatever order that's found: wherever
// they might come to rest, a point is broken.
pub spec fn Trial.is_refuted(self, pattern: Pattern, sure: [Label]) -> Bool {
  guess = @guess else return false
  every labels: List<Label> {
    not (extends(labels, sure)
      and labels[guess] == @pencil[guess]
      and forcing.is_at_rest(pattern, labels, @steps()))
  }
}

proof fn refuted_guess_is_wrong(trial: Trial, pattern: Pattern, sure: [Label]) {
  require trial.fits(sure) and sure.size == pattern.creases.size
  require trial.is_refuted(pattern, sure)
  claim trial.guess is some(guess) and every answer: List<Label> {
    if completes(pattern, answer, sure) { answer[guess] != trial.pencil[guess] }
  }

  // An answer has no blanks and breaks no point, so one that had the guess would be a place to
  // rest.
  prove every answer: List<Label> {
    if completes(pattern, answer, sure) { forcing.is_at_rest(pattern, answer, trial.steps()) }
  }
}

pub fn Trial.finding(self, pattern: Pattern, sure: [Label]) -> Finding {
  proved require @fits(sure) and sure.size == pattern.creases.size
  claim never panics except ["deep recursion"]
  claim terminates
  claim (result is :conclusive(_))
    == (not forcing.breaks(pattern, sure) and @is_refuted(pattern, sure))
  claim (result is :broken_anyway(_)) == forcing.breaks(pattern, sure)
  claim (result is :no_break) == not forcing.breaks(pattern, @over(sure))

  // A right guess is never refuted.
  claim if result is :conclusive(_) {
    @guess is some(guess) and every answer: List<Label> {
      if completes(pattern, answer, sure) { answer[guess] != @pencil[guess] }
    }
  }

  // The point that's named is one that the player sees broken.
  claim if result is :conclusive(at) | :broken_anyway(at) | :unforced(at, _) {
    0 <= at < pattern.points.size and forcing.is_broken(pattern.points[at], @over(sure))
  }

  prove every point in pattern.points {
    if forcing.is_broken(point, sure) { forcing.is_broken(point, @over(sure)) }
  } by {
    forcing.stays_broken(point, @over(sure), sure)
  }

  if forcing.broken_point(pattern, sure) is some(at) { return :broken_anyway(at) }
  known = @grounded(pattern, sure)

  proof if @is_refuted(pattern, sure) { refuted_guess_is_wrong(self, pattern, sure) }
  if forcing.broken_point(pattern, known) is some(at) { return :conclusive(at) }
  all = @over(sure)
  at = forcing.broken_point(pattern, all) else return :no_break
  crease = pattern.points[at].creases.first_where(it => known[it] != all[it])
    else panic("the point broke without any unforced pencil")
  :unforced(at, crease)
}
