// A trial: labels in pencil, on creases that have no sure label.
import ./deduction { Step }
import ./forcing
import ./pattern { Pattern }
import ./rules { Label, extends }

// `pencil` has a label for each crease, and `guess` is the crease that was penciled first.
pub data Trial { pencil: List<Label>, guess: Int? = none }

pub fn Trial.blank(creases: Size) -> Trial { Trial { pencil: List.filled(creases, Label.blank) } }

// Whether the pencil keeps off the sure labels, and there's a guess just if there's any pencil.
pub fn Trial.fits(self, sure: [Label]) -> Bool {
  claim never panics

  if @pencil.size != sure.size { return false }
  guess = @guess else return @pencil.all(label => label == :blank)
  0 <= guess < sure.size
    and @pencil[guess] != :blank
    and every at in 0..sure.size { sure[at] == :blank or @pencil[at] == :blank }
}

// The sure labels and the pencil together.
pub fn Trial.over(self, sure: [Label]) -> List<Label> {
  proved require @fits(sure)
  claim extends(result, sure)
  claim every at, label in sure { label != :blank or result[at] == @pencil[at] }

  List.filled_by(sure.size, at => if sure[at] == :blank { @pencil[at] } else { sure[at] })
}

// Clearing the guess clears all the pencil, since the rest was built on it.
pub fn Trial.written(self, crease: Int, label: Label) -> Trial {
  if label != :blank {
    Trial { pencil: rules.relabeled(@pencil, crease, label), guess: @guess else crease }
  } else if @guess == crease {
    Trial.blank(@pencil.size)
  } else {
    Trial { ..self, pencil: rules.relabeled(@pencil, crease, label) }
  }
}

pub fn Trial.steps(self) -> List<Step> {
  List
    .filled_by(@pencil.size, crease => Step { crease, label: @pencil[crease] })
    .filter(step => step.label != :blank)
}

// The sure labels, the guess, and the pencil that those force.
pub fn Trial.grounded(self, pattern: Pattern, sure: [Label]) -> List<Label> {
  guess = @guess else return sure
  forcing.follow(pattern, rules.relabeled(sure, guess, @pencil[guess]), @steps())
}

// What a trial has shown so far.
pub type Finding =
  | no_break
  // The guess and the forced pencil break this point, so the guess is wrong.
  | conclusive(point: Int)
  // The sure labels break this point by themselves.
  | broken_anyway(point: Int)
  // This point breaks only through pencil that isn't forced, such as that on this crease.
  | unforced(point: Int, crease: Int)

pub fn Trial.finding(self, pattern: Pattern, sure: [Label]) -> Finding {
  if forcing.broken_point(pattern, sure) is some(at) { return :broken_anyway(at) }
  known = @grounded(pattern, sure)
  if forcing.broken_point(pattern, known) is some(at) { return :conclusive(at) }
  all = @over(sure)
  at = forcing.broken_point(pattern, all) else return :no_break
  crease = pattern.points[at].creases.first_where(it => known[it] != all[it])
    else panic("the point broke without any unforced pencil")
  :unforced(at, crease)
}
