// Whether the cloth round one point really folds flat.
//
// The two rules are needed for that, but they aren't always enough. With wedges of 45, 45, 135 and
// 135 degrees, they allow the odd crease out to lie between the wide wedges, and the cloth would
// then have to pass through itself. So the page asks this file before it calls any point flat.
import ./rules { Label, after, are_opposite, before }

// A wedge can be pleated away if it has one crease of each kind, and neither neighbor is narrower.
fn can_pleat(wedges: [Int], labels: [Label], i: Int) -> Bool {
  next = after(i, wedges.size)
  are_opposite(labels[i], labels[next])
    and wedges[i] <= min(wedges[before(i, wedges.size)], wedges[next])
}

// Each pleat leaves less than a full turn, so this asks for no more than that.
pub spec fn are_in_one_turn(wedges: [Int]) -> Bool {
  (every wedge in wedges { 1 <= wedge <= 8 }) and wedges.sum() <= 8
}

// Pleating a wedge joins it and its neighbors into one, and doesn't change whether the point folds
// flat. What's left at the end has to be a single fold in half.
fn pleats_down(wedges: [Int], labels: [Label]) -> Bool {
  proved require wedges.size == labels.size and are_in_one_turn(wedges)
  claim never panics except ["deep recursion"]
  claim terminates
  decreases wedges.size

  count = wedges.size
  if count < 4 {
    return count == 2 and wedges[0] == wedges[1] and labels[0] == labels[1]
  }

  for i in 0..count {
    if not can_pleat(wedges, labels, i) { continue }
    first = before(i, count)
    turned_wedges = wedges[first..] + wedges[..first]
    turned_labels = labels[first..] + labels[..first]
    joined = turned_wedges[0] - turned_wedges[1] + turned_wedges[2]

    // Pleating only takes cloth away, so what's left is still within one turn.
    prove turned_wedges.sum() == wedges.sum()
    prove turned_wedges.sum() == turned_wedges[..3].sum() + turned_wedges[3..].sum()
    prove turned_wedges.sum()
      == turned_wedges[0] + turned_wedges[1] + turned_wedges[2] + turned_wedges[3..].sum()
    prove turned_wedges[3..].sum() >= 0
    return pleats_down([joined] + turned_wedges[3..], turned_labels[..1] + turned_labels[3..])
  }

  false
}

pub fn folds_flat(wedges: [Int], labels: [Label]) -> Bool {
  require wedges.size == labels.size
  proved require are_in_one_turn(wedges)
  claim never panics except ["deep recursion"]
  claim terminates
  claim if result { rules.obeys(wedges, labels) }

  rules.obeys(wedges, labels) and pleats_down(wedges, labels)
}

// Some labels will fold these wedges flat just if every other one adds up to half a turn, which is
// Kawasaki's theorem.
pub fn could_fold_flat(wedges: [Int]) -> Bool {
  wedges.size % 2 == 0 and List.filled_by(wedges.size / 2, i => wedges[2 * i]).sum() == 4
}
