import ../logic/grid { Direction }
import ../logic/helpers { labels_of }

fn frames_of(labels: Str) -> List<folding.Tips> {
  folding.motion(
    [Direction.north, Direction.north_east, Direction.south_east, Direction.west],
    labels_of(labels),
  )
}

test "open cloth is all face up, with north at the top" {
  leaves = leaves_of(frames_of("VRVV")[0])
  expect leaves.all(leaf => leaf.is_face_up) and leaves[0].rim[0].y < -0.5
}

// Wedge 3 stays on the table. The valley lays wedge 0 on it, the ridge pleats wedge 1 back on top
// of that, and wedge 2 closes over them all.
test "folded layers are painted from the bottom of the stack, and every other one is turned over" {
  upward = leaves_of(frames_of("VRVV").last() else panic("no frames"))
  expect upward.map(leaf => (leaf.wedge, leaf.is_face_up))
    == [(3, true), (0, false), (1, true), (2, false)]
  downward = leaves_of(frames_of("RVRR").last() else panic("no frames"))
  expect downward.map(leaf => leaf.wedge) == [2, 1, 0, 3]
}
