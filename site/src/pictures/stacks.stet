// The orders in which the wedges round a point can lie, once the cloth is folded flat.
import ../logic/rules { Label, are_opposite }

// Wedges, from the table upward.
pub type Stack = List<Int>

// One wedge, or several that have been pleated into one. `label` is that of the crease before it.
data Flap { width: Int, label: Label, is_face_up: Bool, layers: Stack }

// The last wedge stays on the table, and each crease turns the cloth over.
pub fn ends_face_up(wedge: Int) -> Bool { wedge % 2 == 1 }

// A valley folds the cloth's face inward, and a ridge its back.
fn Flap.lies_on_previous(self) -> Bool { @is_face_up == (@label == :ridge) }

// It's empty if the point doesn't fold flat, and may have a stack twice.
pub fn stacks_of(wedges: [Int], labels: [Label]) -> List<Stack> {
  pleated(List.filled_by(wedges.size, i => {
    Flap { width: wedges[i], label: labels[i], is_face_up: ends_face_up(i), layers: [i] }
  }))
}

// A pleat tucks a flap between its two neighbors, and from then on the three move as one.
fn pleated(flaps: [Flap]) -> List<Stack> {
  if flaps is [a, b] {
    if a.label != b.label { return [] }
    return [if b.lies_on_previous() { a.layers + b.layers } else { b.layers + a.layers }]
  }

  var stacks = List<Stack>()
  for first in 0..flaps.size {
    turned = flaps[first..] + flaps[..first]
    (a, b, c) = (turned[0], turned[1], turned[2])
    if b.width > min(a.width, c.width) or not are_opposite(b.label, c.label) { continue }
    (low, high) = if b.lies_on_previous() { (a, c) } else { (c, a) }
    layers = low.layers + b.layers + high.layers
    stacks.append(pleated([Flap { ..a, width: a.width - b.width + c.width, layers }] + turned[3..]))
  }

  stacks
}
