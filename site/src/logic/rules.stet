// The two crease rules, at a single meeting point.
//
// A point is given as two lists of one size, which go clockwise round it: the labels of its
// creases, and the wedges of cloth between them. Wedge i lies between crease i and the crease after
// it. A wedge is measured in whole steps of 45 degrees, so no comparison of angles is ever rounded.

import json { Json }

pub const degrees_per_step = 45

pub type Label = blank | ridge | valley
pub Label is Json

pub fn after(i: Int, count: Int) -> Int {
  if i + 1 == count { 0 } else { i + 1 }
}

pub fn before(i: Int, count: Int) -> Int {
  if i == 0 { count - 1 } else { i - 1 }
}

pub fn ridges(labels: [Label]) -> Int { labels.count(label => label == :ridge) }

pub fn valleys(labels: [Label]) -> Int { labels.count(label => label == :valley) }

// The first rule, which is Maekawa's theorem.
pub fn differ_by_two(labels: [Label]) -> Bool { (ridges(labels) - valleys(labels)).abs() == 2 }

// A wedge that only ties with a neighbor isn't narrow.
pub fn is_narrow(wedges: [Int], i: Int) -> Bool {
  wedges[i] < wedges[before(i, wedges.size)] and wedges[i] < wedges[after(i, wedges.size)]
}

// The creases on the two sides of each narrow wedge.
pub fn narrow_sides(wedges: [Int]) -> List<(Int, Int)> {
  List.filled_by(wedges.size, i => (i, after(i, wedges.size))).filter(it => is_narrow(wedges, it.0))
}

pub table other(label: Label) -> Label {
  :ridge  => :valley
  :valley => :ridge
  :blank  => :blank
}

pub table are_opposite(a: Label, b: Label) -> Bool {
  :ridge  | :valley => true
  :valley | :ridge  => true
  _       | _       => false
}

claim every label: Label { label == :blank or are_opposite(label, other(label)) }

// The second rule, which folders call "big, little, big".
pub fn narrow_wedges_are_mixed(wedges: [Int], labels: [Label]) -> Bool {
  every i in 0..wedges.size {
    not is_narrow(wedges, i) or are_opposite(labels[i], labels[after(i, wedges.size)])
  }
}

// Whether every crease at the point is labeled, and both rules hold.
pub fn obeys(wedges: [Int], labels: [Label]) -> Bool {
  require wedges.size == labels.size
  claim never panics

  not labels.has(:blank) and differ_by_two(labels) and narrow_wedges_are_mixed(wedges, labels)
}

// This says the rules again in the brief's words, with none of the helpers above.
pub spec fn both_rules_hold(wedges: [Int], labels: [Label]) -> Bool {
  n = labels.size
  lead = labels.count(it => it == :ridge) - labels.count(it => it == :valley)
  is_labeled = every label in labels { label != :blank }
  has_one_of_each = every i in 0..n {
    if wedges[i] < wedges[(i + n - 1) % n] and wedges[i] < wedges[(i + 1) % n] {
      labels[i] != labels[(i + 1) % n]
    }
  }

  is_labeled and (lead == 2 or lead == -2) and has_one_of_each
}

pub proof fn obeys_means_both_rules(wedges: [Int], labels: [Label]) {
  require wedges.size == labels.size
  claim obeys(wedges, labels) == both_rules_hold(wedges, labels)
}

// Whether `fuller` has every label that `labels` has. It may fill in the blanks.
pub fn extends(fuller: [Label], labels: [Label]) -> Bool {
  fuller.size == labels.size
    and every i in 0..labels.size { labels[i] == :blank or fuller[i] == labels[i] }
}

pub proof fn each_label_is_counted(labels: [Label]) {
  claim ridges(labels) + valleys(labels) + labels.count(it => it == :blank) == labels.size

  if labels.size > 0 { each_label_is_counted(labels[..labels.size - 1]) }
}

pub proof fn filling_in_only_adds(fuller: [Label], labels: [Label]) {
  require extends(fuller, labels)
  claim ridges(fuller) >= ridges(labels) and valleys(fuller) >= valleys(labels)

  if labels.size > 0 {
    filling_in_only_adds(fuller[..labels.size - 1], labels[..labels.size - 1])
  }
}

pub fn relabeled(labels: [Label], at: Int, label: Label) -> List<Label> {
  require 0 <= at < labels.size
  claim never panics
  claim result.size == labels.size and every i in 0..labels.size {
    result[i] == if i == at { label } else { labels[i] }
  }

  var changed: List<Label> = labels
  changed[at] = label
  changed
}

// Whether the blanks can be filled in so that both rules hold.
pub fn can_obey(wedges: [Int], labels: [Label]) -> Bool {
  require wedges.size == labels.size
  claim never panics except ["deep recursion"]
  claim terminates
  decreases labels.count(it => it == :blank)
  claim result == any full: List<Label> { extends(full, labels) and obeys(wedges, full) }

  at = labels.find(:blank) else return obeys(wedges, labels)
  can_obey(wedges, relabeled(labels, at, :ridge))
    or can_obey(wedges, relabeled(labels, at, :valley))
}
