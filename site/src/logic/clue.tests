import ./helpers { all_partial_labelings, foldable_points }

// Whether what the head waiter says for this reason is true. It uses none of the code for the
// rules.
fn is_true_reason(
  reason: Reason,
  wedges: [Int],
  here: [rules.Label],
  i: Int,
  label: rules.Label,
) -> Bool {
  n = wedges.size
  narrow = List
    .filled_by(n, it => it)
    .filter(it => wedges[it] < min(wedges[(it + 1) % n], wedges[(it + n - 1) % n]))
  opposite = (if label == :ridge { rules.Label.valley } else { rules.Label.ridge })
  match (reason, narrow) {
    // The wedge's other side already has the other label.
    (:narrow_wedge(_), [w]) =>
      (i == w and here[(w + 1) % n] == opposite) or (i == (w + 1) % n and here[w] == opposite)
    // There are just two other creases, and this is the one without the label yet.
    (:wedge_cancels(_), [w]) => n == 4
      and ((i == (w + 2) % 4 and here[(w + 3) % 4] == label)
        or (i == (w + 3) % 4 and here[(w + 2) % 4] == label))
    // With the other label, no way of filling the rest leaves the counts two apart.
    (:counting(_), []) => {
      lead = here.count(it => it == opposite) + 1 - here.count(it => it == label)
      rest = here.count(it => it == :blank) - 1
      every more in 0..=rest { (lead + more - (rest - more)).abs() != 2 }
    }
    else => false
  }
}

test "a reason at one point is true, for every kind of point and every way to label it" {
  points = foldable_points()
  expect points.size == 31
  for point in points {
    var clues = 0
    for labels in all_partial_labelings(point.creases.size) {
      if forcing.is_broken(point, labels) { continue }

      // In a trial, a hint may give any of the labels that a point forces, and not just the first.
      for i, crease in point.creases {
        for label in [rules.Label.ridge, :valley] {
          if labels[crease] != :blank or not forcing.forces(point, labels, Step { crease, label }) {
            continue
          }

          expect is_true_reason(
            reason_at(0, point, crease),
            point.wedges,
            point.labels(labels),
            i,
            label,
          )
          clues += 1
        }
      }
    }

    expect clues > 0
  }
}
