import ./helpers { all_labelings, foldable_points, is_real_stack, labels_of }

// These are all the points that can fold flat at multiples of 45 degrees, but for turns and
// mirrors.
const small_points: List<List<Int>> = [
  [2, 2, 2, 2],
  [1, 1, 3, 3],
  [1, 2, 3, 2],
  [1, 1, 1, 1, 2, 2],
  [1, 1, 2, 1, 1, 2],
]

// The slow model knows no theorem. It lays the wedges back and forth, and tries every way to stack
// them. `layers` has the height of each wedge that has been stacked so far.
fn can_stack(wedges: [Int], labels: [Label], layers: [Int]) -> Bool {
  if layers.size == wedges.size { return is_real_stack(wedges, labels, layers) }
  any layer in 0..wedges.size {
    not layers.has(layer) and can_stack(wedges, labels, layers + [layer])
  }
}

test "pleating agrees with trying every stack of layers" {
  for wedges in small_points + [[1, 3, 1, 3], [1, 1, 1, 2, 1, 2]] {
    for turn in 0..wedges.size {
      turned = wedges[turn..] + wedges[..turn]
      for labels in all_labelings(wedges.size) {
        expect folds_flat(turned, labels) == can_stack(turned, labels, [])
      }

      is_ever_flat = all_labelings(wedges.size).any(labels => folds_flat(turned, labels))
      expect could_fold_flat(turned) == is_ever_flat
    }
  }
}

test "those are all the points that have fewer than eight creases" {
  turns = small_points.flat_map(it => List.filled_by(it.size, turn => it[turn..] + it[..turn]))
  for point in foldable_points() { expect point.wedges.size == 8 or turns.has(point.wedges) }
}

test "eight equal wedges fold flat in the 112 ways that are known" {
  expect all_labelings(8).count(labels => folds_flat([1; 8], labels)) == 112
}

test "eight equal wedges fold flat just when some stack of layers fits" {
  set_time_limit(120s)
  for labels in all_labelings(8) {
    expect folds_flat([1; 8], labels) == can_stack([1; 8], labels, [])
  }
}

test "both rules can hold at a point that doesn't fold flat" {
  expect rules.obeys([1, 1, 3, 3], labels_of("RRRV"))
  expect not folds_flat([1, 1, 3, 3], labels_of("RRRV"))
  expect folds_flat([1, 1, 3, 3], labels_of("RVRR"))
}

test "a loose end, a bend and a fork can't fold flat" {
  expect not could_fold_flat([8]) and not could_fold_flat([3, 5])
  expect not could_fold_flat([4, 2, 2])
}
