import ../logic/flatness
import ../logic/helpers { all_labelings, labels_of }

// The directions at each kind of point, in steps from north.
const points: List<List<Int>> = [
  [0, 2, 4, 6],
  [0, 1, 2, 5],
  [0, 1, 3, 6],
  [0, 1, 2, 3, 4, 6],
  [0, 1, 2, 4, 5, 6],
  [0, 1, 2, 3, 4, 5, 6, 7],
]

fn degrees_of_wedges(tips: [Vector]) -> List<F64> {
  List.filled_by(
    tips.size,
    i => space.angle_between(tips[i], tips[(i + 1) % tips.size]).to_degrees(),
  )
}

// How far the wedge from a to b pokes through the one from c to d, or 0 if it doesn't.
fn overlap(a: Vector, b: Vector, c: Vector, d: Vector) -> F64 {
  (first, second) = (a.cross(b), c.cross(d))
  sides = [-first.dot(c), first.dot(d), second.dot(a), -second.dot(b)]
  if sides.any(it => it * sides[0] <= 0.0) { 0.0 } else { sides.map(it => it.abs()).min() else 0.0 }
}

fn deepest_overlap(tips: [Vector]) -> F64 {
  var deepest = 0.0
  for i in 0..tips.size {
    for j in i + 2..tips.size {
      deepest = max(deepest, overlap(tips[i], tips[i + 1], tips[j], tips[(j + 1) % tips.size]))
    }
  }

  deepest
}

test "each point that lies flat folds all the way, and its wedges keep their size" {
  directions = points[each(0..points.size)].map(steps => Direction.all[steps])
  wedges = grid.wedges_between(directions)
  for labels in all_labelings(wedges.size).filter(it => flatness.folds_flat(wedges, it)) {
    frames = motion(directions, labels)
    for tips in frames {
      for i, degrees in degrees_of_wedges(tips) {
        expect (degrees - 45.0 * F64(wedges[i])).abs() < 3.0
      }

      if wedges.size == 4 { expect deepest_overlap(tips) < 0.02 }
    }

    expect 70 < frames.size < most_frames
    expect frames[frames.size - 1].all(tip => tip.z.abs() < 0.3)
  }
}

test "the cloth rises beyond a valley, and falls beyond a ridge" {
  directions = [Direction.north, Direction.north_east, Direction.south_east, Direction.west]
  expect motion(directions, labels_of("VRVV"))[20][1].z > 0.1
  expect motion(directions, labels_of("RVRR"))[20][1].z < -0.1
}
