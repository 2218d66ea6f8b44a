import ./helpers { all_labelings, foldable_points, labels_of }

// These are all the points that can fold flat at multiples of 45 degrees, but for turns and
// mirrors.
const small_points: List<List<Int>> = [
  [2, 2, 2, 2],
  [1, 1, 3, 3],
  [1, 2, 3, 2],
  [1, 1, 1, 1, 2, 2],
  [1, 1, 2, 1, 1, 2],
]

// The slow model knows no theorem. It lays the wedges back and forth, and tries every way to stack
// them. `layers` has the height of each wedge that has been stacked so far.
fn can_stack(wedges: [Int], labels: [Label], layers: [Int]) -> Bool {
  if layers.size == wedges.size { return is_real_stack(wedges, labels, layers) }
  any layer in 0..wedges.size {
    not layers.has(layer) and can_stack(wedges, labels, layers + [layer])
  }
}

fn is_between(x: Int, a: Int, b: Int) -> Bool { min(a, b) < x < max(a, b) }

fn is_real_stack(wedges: [Int], labels: [Label], layers: [Int]) -> Bool {
  n = wedges.size
  for i in 0..n {
    goes_up = layers[i] > layers[(i + n - 1) % n]
    if goes_up != ((labels[i] == :valley) == (i % 2 == 1)) { return false }
  }

  var angles: List<Int> = [0]
  for i, wedge in wedges {
    angles.push(angles[i] + (if i % 2 == 0 { wedge } else { -wedge }))
  }

  for i in 0..n {
    (from, to) = (layers[(i + n - 1) % n], layers[i])
    for j in 0..n {
      is_inside = is_between(layers[j], from, to)

      // A wedge can't run through a fold, and two folds on the same side can't interlock.
      if is_inside and is_between(angles[i], angles[j], angles[j + 1]) { return false }
      is_alongside = i != j and angles[i] == angles[j] and i % 2 == j % 2
      if is_alongside and is_inside != is_between(layers[(j + n - 1) % n], from, to) {
        return false
      }
    }
  }

  angles[n] == 0
}

test "pleating agrees with trying every stack of layers" {
  for wedges in small_points + [[1, 3, 1, 3], [1, 1, 1, 2, 1, 2]] {
    for turn in 0..wedges.size {
      turned = wedges[turn..] + wedges[..turn]
      for labels in all_labelings(wedges.size) {
        expect folds_flat(turned, labels) == can_stack(turned, labels, [])
      }

      is_ever_flat = all_labelings(wedges.size).any(labels => folds_flat(turned, labels))
      expect could_fold_flat(turned) == is_ever_flat
    }
  }
}

test "those are all the points that have fewer than eight creases" {
  turns = small_points.flat_map(it => List.filled_by(it.size, turn => it[turn..] + it[..turn]))
  for point in foldable_points() { expect point.wedges.size == 8 or turns.has(point.wedges) }
}

test "eight equal wedges fold flat in the 112 ways that are known" {
  expect all_labelings(8).count(labels => folds_flat([1; 8], labels)) == 112
}

test "eight equal wedges fold flat just when some stack of layers fits" {
  set_time_limit(120s)
  for labels in all_labelings(8) {
    expect folds_flat([1; 8], labels) == can_stack([1; 8], labels, [])
  }
}

test "both rules can hold at a point that doesn't fold flat" {
  expect rules.obeys([1, 1, 3, 3], labels_of("RRRV"))
  expect not folds_flat([1, 1, 3, 3], labels_of("RRRV"))
  expect folds_flat([1, 1, 3, 3], labels_of("RVRR"))
}

test "a loose end, a bend and a fork can't fold flat" {
  expect not could_fold_flat([8]) and not could_fold_flat([3, 5])
  expect not could_fold_flat([4, 2, 2])
}
