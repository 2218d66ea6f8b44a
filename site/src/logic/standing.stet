// What the page says about one point.
import ./flatness
import ./rules { Label }

// A broken point can't obey both rules, however its blanks are filled. A jammed one obeys them, but
// its cloth would have to pass through itself to fold flat.
pub table Standing | words: Str {
  open             | "open"
  broken           | "breaks a rule"
  jammed           | "jams"
  flat             | "lies flat"
}

pub fn Standing.of(wedges: [Int], labels: [Label]) -> Standing {
  claim (result == :flat) == flatness.folds_flat(wedges, labels)
  claim if result == :flat { rules.obeys(wedges, labels) }

  // Nobody is told of a mistake while there's still a way to obey both rules here.
  claim (result == :broken) == every full: List<Label> {
    not (rules.extends(full, labels) and rules.obeys(wedges, full))
  }

  if not rules.can_obey(wedges, labels) { return :broken }
  if labels.has(:blank) { return :open }
  if flatness.folds_flat(wedges, labels) { :flat } else { :jammed }
}

// How one rule stands, leaving the other aside.
pub type Verdict = undecided | holds | broken

pub fn count_verdict(labels: [Label]) -> Verdict {
  if not labels.has(:blank) {
    return if rules.differ_by_two(labels) { :holds } else { :broken }
  }

  has_too_many = max(rules.ridges(labels), rules.valleys(labels)) > labels.size / 2 + 1
  if has_too_many { :broken } else { :undecided }
}

pub fn wedge_verdict(wedges: [Int], labels: [Label]) -> Verdict {
  if rules.narrow_wedges_are_mixed(wedges, labels) { return :holds }
  has_a_pair =
    rules.narrow_sides(wedges).any(((a, b)) => labels[a] != :blank and labels[a] == labels[b])
  if has_a_pair { :broken } else { :undecided }
}
