// What the page says about one point.
import ./flatness
import ./rules { Label }

// A broken point can't obey both rules, however its blanks are filled. A jammed one obeys them, but
// its cloth would have to pass through itself to fold flat.
pub table Standing | words: Str {
  open             | "open"
  broken           | "breaks a rule"
  jammed           | "jams"
  flat             | "lies flat"
}

pub fn Standing.of(wedges: [Int], labels: [Label]) -> Standing {
  claim if result == :flat {
    rules.obeys(wedges, labels) and flatness.folds_flat(wedges, labels)
  }

  // Nobody is told of a mistake while there's still a way to obey both rules here.
  claim (result == :broken) == every full: List<Label> {
    not (rules.extends(full, labels) and rules.obeys(wedges, full))
  }

  if not rules.can_obey(wedges, labels) { return :broken }
  if labels.has(:blank) { return :open }
  if flatness.folds_flat(wedges, labels) { :flat } else { :jammed }
}
