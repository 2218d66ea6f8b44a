import ../logic/flatness
import ../logic/grid { Direction }
import ../logic/helpers { all_labelings, foldable_points, is_real_stack, labels_of }
import ../logic/rules { Label }

data Swatch { wedges: List<Int>, labels: List<Label>, frames: List<folding.Tips>, stack: Stack }

fn Swatch.new(directions: [Direction], labels: [Label]) -> Swatch {
  (wedges, frames) = (grid.wedges_between(directions), folding.motion(directions, labels))
  Swatch { wedges, labels, frames, stack: final_stack(frames, wedges, labels) }
}

fn Swatch.leaves_at(self, moment: Int) -> List<Leaf> { leaves_of(@frames[moment], @labels, @stack) }

fn Swatch.folded(self) -> List<Leaf> { @leaves_at(@frames.size - 1) }

fn sample(labels: Str) -> Swatch {
  Swatch([:north, :north_east, :south_east, :west], labels_of(labels))
}

test "open cloth is all face up, with north at the top" {
  leaves = sample("VRVV").leaves_at(0)
  expect leaves.all(leaf => leaf.is_face_up) and leaves[0].rim[0].y < -0.5
}

// Wedge 3 stays on the table. The valley lays wedge 0 on it, the ridge pleats wedge 1 back on top
// of that, and wedge 2 closes over them all.
test "folded layers are painted from the bottom of the stack, and every other one is turned over" {
  upward = sample("VRVV").folded()
  expect upward.map(leaf => (leaf.wedge, leaf.is_face_up))
    == [(3, true), (0, false), (1, true), (2, false)]
  downward = sample("RVRR").folded()
  expect downward.map(leaf => leaf.wedge) == [2, 1, 0, 3]
}

// Every swatch that the page can show at a point with this many creases.
fn swatches(creases: Size) -> List<Swatch> {
  foldable_points().filter(point => point.wedges.size == creases).flat_map(point => {
    all_labelings(creases)
      .filter(labels => flatness.folds_flat(point.wedges, labels))
      .map(labels => Swatch(point.directions, labels))
  })
}

// A ridge turns the cloth's face outward, and the commoner kind of crease wins.
test "a folded swatch has its face outward just if most of its creases are ridges" {
  set_time_limit(120s)
  for swatch in swatches(each(4, 6, 8)) {
    top = swatch.folded()[swatch.labels.size - 1]
    expect top.is_face_up == (rules.ridges(swatch.labels) > rules.valleys(swatch.labels))
  }
}

test "a folded swatch has its layers in an order that real cloth could take" {
  set_time_limit(120s)
  for swatch in swatches(each(4, 6, 8)) {
    leaves = swatch.folded()
    expect leaves.all(leaf => leaf.is_face_up == (leaf.wedge % 2 == 1))

    // The first wedge is face down, so the model looks at the stack from under the table.
    depths = List.filled_by(swatch.wedges.size, wedge => {
      leaves.reversed().find_where(leaf => leaf.wedge == wedge) else panic("a wedge is missing")
    })

    expect is_real_stack(swatch.wedges, swatch.labels, depths)
  }
}

// Two wedges that share a crease overlap in the picture just when one of them is turned over.
test "all through every fold, a ridge hides the cloth's back and a valley hides its face" {
  set_time_limit(120s)
  for swatch in swatches(each(4, 6, 8)) {
    labels = swatch.labels
    for moment in 0..swatch.frames.size by 8 {
      leaves = swatch.leaves_at(moment)
      for depth, front in leaves {
        for back in leaves[..depth].filter(it => it.is_face_up != front.is_face_up) {
          for (first, second) in [(back.wedge, front.wedge), (front.wedge, back.wedge)] {
            if (first + 1) % labels.size != second { continue }
            expect labels[second] == if front.is_face_up { :ridge } else { :valley }
          }
        }
      }
    }
  }
}
