// How the cloth round one point moves as it's folded, if each wedge stays stiff. This is only for
// the eye: it uses floats, and flatness.stet decides whether a point folds at all. Where six or
// eight creases meet, a stiff flap may clip another that real cloth would bend to get past.
import vectors { vec3 }
import extra/space { Quat }

import ../logic/grid { Direction }
import ../logic/rules { Label }

// x is east, y is north, and z is up from the table.
pub type Vector = vectors.Vec3<F64>

// The far end of each crease, which is a distance of 1 from the point.
pub type Tips = List<Vector>

// These are in radians. The folding stops a little short of flat, so that the layers can be seen.
const push = 0.04
const tightest = 3.13
const tight_enough = 2.9

const most_frames = 400

// `axis` is where the crease lies on the table, and `sense` is 1 for a ridge or -1 for a valley.
data Hinge { axis: Vector, sense: F64, bend: F64 = 0.0 }

// Goes round the point, bending the cloth at each crease. It returns the tips, and the rotation by
// which the cloth fails to meet itself again.
fn walk(hinges: [Hinge]) -> (Tips, Vector) {
  var pose = Quat.identity<F64>(), tips = Tips()
  for hinge in hinges {
    tips.push(pose.rotate(hinge.axis))
    pose = pose.times(Quat.from_rotation_vector(hinge.axis * (hinge.sense * hinge.bend)))
  }

  (tips, pose.to_rotation_vector())
}

// Bending every crease by the same amount would tear the cloth, so each then gives way a little,
// until the tear has closed.
fn bend_further(edit hinges: List<Hinge>) {
  for edit hinge in hinges { hinge.bend = min(hinge.bend + push, tightest) }
  give = 1.8 / F64(hinges.size)
  for _ in 0..40 {
    (tips, tear) = walk(hinges)
    if tear.length() < 0.002 { return }
    for i, edit hinge in hinges {
      hinge.bend = (hinge.bend - give * hinge.sense * tips[i].dot(tear)).clamp(0.0, tightest)
    }
  }
}

// The cloth at each moment from open to folded. Its last wedge stays on the table.
pub fn motion(directions: [Direction], labels: [Label]) -> List<Tips> {
  var hinges = List.filled_by(labels.size, i => {
    axis = vec3(F64(directions[i].dx), F64(-directions[i].dy), 0.0).normalize_or_zero()
    Hinge { axis, sense: if labels[i] == :ridge { 1.0 } else { -1.0 } }
  })

  var frames: List<Tips> = [walk(hinges).0]
  while frames.size < most_frames and hinges.any(hinge => hinge.bend < tight_enough) {
    bend_further(edit hinges)
    frames.push(walk(hinges).0)
  }

  frames
}
