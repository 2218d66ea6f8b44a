// What the page says about one point.
import ./flatness
import ./rules { Label }

// A broken point can't obey both rules, however its blanks are filled. A jammed one obeys them, but
// its cloth would have to pass through itself to fold flat.
pub table Standing | words: Str {
  open             | "open"
  broken           | "breaks a rule"
  jammed           | "jams"
  flat             | "lies flat"
}

pub fn Standing.of(wedges: [Int], labels: [Label]) -> Standing {
  require wedges.size == labels.size
  proved require flatness.are_in_one_turn(wedges)
  claim never panics except ["deep recursion"]
  claim terminates
  claim (result == :flat) == flatness.folds_flat(wedges, labels)
  claim if result == :flat { rules.obeys(wedges, labels) }
  claim if result == :open { labels.has(:blank) }
  claim (result == :jammed)
    == (rules.obeys(wedges, labels) and not flatness.folds_flat(wedges, labels))

  // Nobody is told of a mistake while there's still a way to obey both rules here.
  claim (result == :broken) == every full: List<Label> {
    not (rules.extends(full, labels) and rules.obeys(wedges, full))
  }

  if not rules.can_obey(wedges, labels) { return :broken }
  if labels.has(:blank) { return :open }
  if flatness.folds_flat(wedges, labels) { :flat } else { :jammed }
}

// How one rule stands, leaving the other aside.
pub type Verdict = undecided | holds | broken

// How many of these creases are of the commoner kind, and how many of the other.
pub fn split(creases: Size) -> (Int, Int) {
  claim if creases % 2 == 0 { result.0 + result.1 == creases and result.0 - result.1 == 2 }

  (creases / 2 + 1, creases / 2 - 1)
}

pub fn count_verdict(labels: [Label]) -> Verdict {
  claim never panics
  spec lead = labels.count(it => it == :ridge) - labels.count(it => it == :valley)
  spec blanks = labels.count(it => it == :blank)
  spec can_be_two_apart = any new_ridges in 0..=blanks {
    (lead + new_ridges - (blanks - new_ridges)).abs() == 2
  }

  claim (result == :holds) == (blanks == 0 and lead.abs() == 2)

  // No puzzle has a point with an odd number of creases, since no labels could obey the rule there.
  claim if labels.size % 2 == 0 { (result == :broken) == not can_be_two_apart }

  // Nobody sees a cross while the blanks could still be filled in to obey the rule.
  claim every full: List<Label> {
    if rules.extends(full, labels) and not full.has(:blank) and rules.differ_by_two(full) {
      result != :broken
    }
  }

  proof rules.each_label_is_counted(labels)

  if not labels.has(:blank) {
    return if rules.differ_by_two(labels) { :holds } else { :broken }
  }

  has_too_many = max(rules.ridges(labels), rules.valleys(labels)) > split(labels.size).0

  // The blanks can bring the ridges up to the larger share, or else to the smaller.
  prove if labels.size % 2 == 0 and not has_too_many {
    short = labels.size / 2 + 1 - rules.ridges(labels)
    (0 <= short <= blanks and (lead + short - (blanks - short)).abs() == 2)
      or (0 <= short - 2 <= blanks and (lead + (short - 2) - (blanks - (short - 2))).abs() == 2)
  }

  if has_too_many { :broken } else { :undecided }
}

// The labels on the two sides of wedge i, or none if it isn't narrower than both its neighbors.
spec fn beside_narrow(wedges: [Int], labels: [Label], i: Int) -> (Label, Label)? {
  n = wedges.size
  if wedges[i] >= wedges[(i + n - 1) % n] or wedges[i] >= wedges[(i + 1) % n] { return none }
  (labels[i], labels[(i + 1) % n])
}

pub fn wedge_verdict(wedges: [Int], labels: [Label]) -> Verdict {
  require wedges.size == labels.size
  claim never panics
  claim (result == :holds) == every i in 0..wedges.size {
    beside_narrow(wedges, labels, i) is none | some((:ridge, :valley)) | some((:valley, :ridge))
  }

  claim (result == :broken) == any i in 0..wedges.size {
    beside_narrow(wedges, labels, i) is some((:ridge, :ridge)) | some((:valley, :valley))
  }

  if rules.narrow_wedges_are_mixed(wedges, labels) { return :holds }
  has_a_pair =
    rules.narrow_sides(wedges).any(((a, b)) => labels[a] != :blank and labels[a] == labels[b])
  if has_a_pair { :broken } else { :undecided }
}
