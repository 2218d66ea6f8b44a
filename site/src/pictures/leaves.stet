// Turns one moment of a fold into flat shapes to paint, from back to front.
import vectors { vec2, vec3 }

import ../logic/rules { Label }
import ./folding { Vector }
import ./stacks { Stack }

// Where something is in the picture.
pub type Position = vectors.Vec2<F64>

// One wedge, as it's seen. `rim` runs from its own crease to the next.
pub data Leaf { wedge: Int, rim: List<Position>, is_face_up: Bool, brightness: F64 }

const tilt = 0.55
const rim_pieces = 32

// In the picture, x goes right, y goes down, and z comes toward someone who sits to the south.
fn as_seen(tip: Vector) -> Vector {
  (sin, cos) = (F64(tilt).sin(), F64(tilt).cos())
  vec3(tip.x, -tip.y * cos - tip.z * sin, tip.z * cos - tip.y * sin)
}

data Sector { wedge: Int, from: Vector, to: Vector }

fn Sector.rim(self) -> List<Vector> {
  List.filled_by(rim_pieces + 1, i => @from.mix(@to, F64(i) / F64(rim_pieces)).normalize_or_zero())
}

// How far a spot is in front of this sector, or none if they don't overlap in the picture.
fn Sector.clearance(self, spot: Vector) -> F64? {
  area = @from.xy().cross(@to.xy())
  (of_from, of_to) = (spot.xy().cross(@to.xy()) / area, @from.xy().cross(spot.xy()) / area)
  if of_from > 0.0 and of_to > 0.0 { spot.z - of_from * @from.z - of_to * @to.z } else { none }
}

fn Sector.lead_over(self, other: Sector) -> F64 {
  @rim().filter_map(spot => other.clearance(spot)).sum()
}

fn Sector.covers(self, other: Sector) -> Bool { @lead_over(other) - other.lead_over(self) > 0.0001 }

fn Sector.normal(self) -> Vector { @from.cross(@to).normalize_or_zero() }

fn Sector.is_face_up(self) -> Bool { @normal().z > 0.0 }

// Whether the crease between two sectors folds this one over the other. Once a crease has closed,
// their depths are too close to tell, but its label still does.
fn Sector.is_folded_over(self, other: Sector, labels: [Label]) -> Bool {
  if @is_face_up() == other.is_face_up() { return false }
  label = if @is_face_up() { Label.ridge } else { Label.valley }
  (rules.after(other.wedge, labels.size) == @wedge and labels[@wedge] == label)
    or (rules.after(@wedge, labels.size) == other.wedge and labels[other.wedge] == label)
}

// How many of the others this sector hides: first by their creases' labels, and then by depth.
fn Sector.hides(self, others: [Sector], labels: [Label]) -> (Int, Int) {
  (others.count(other => @is_folded_over(other, labels)), others.count(other => @covers(other)))
}

fn Sector.leaf(self) -> Leaf {
  Leaf {
    wedge: @wedge,
    rim: @rim().map(spot => spot.xy()),
    is_face_up: @is_face_up(),
    brightness: @normal().dot(vec3(-0.36, -0.48, 0.8)).abs(),
  }
}

fn sectors_of(tips: [Vector]) -> List<Sector> {
  List.filled_by(tips.size, wedge => {
    Sector { wedge, from: as_seen(tips[wedge]), to: as_seen(tips[rules.after(wedge, tips.size)]) }
  })
}

// Stiff flaps can end on the wrong side of each other. Of the orders that real cloth could take,
// this is the nearest to where they are when the fold ends.
pub fn final_stack(frames: [folding.Tips], wedges: [Int], labels: [Label]) -> Stack {
  sectors = sectors_of(frames[frames.size - 1])
  covers = sectors.map(sector => sectors.map(other => sector.covers(other)))
  stacks.stacks_of(wedges, labels).min_by(stack => {
    List.filled_by(stack.size, i => stack[i + 1..].count(upper => covers[stack[i]][upper])).sum()
  }) else panic("the point doesn't fold flat")
}

// They're painted by depth until every crease has doubled over, and from then on as `stack` says.
pub fn leaves_of(tips: [Vector], labels: [Label], stack: [Int]) -> List<Leaf> {
  var unpainted = sectors_of(tips)
  if unpainted.all(sector => sector.is_face_up() == stacks.ends_face_up(sector.wedge)) {
    return stack.map(wedge => unpainted[wedge].leaf())
  }

  var painted = List<Leaf>()
  loop {
    hidden = unpainted.map(sector => sector.hides(unpainted, labels))
    hindmost = hidden.find_where(counts => counts == hidden.min()) else return painted
    painted.push(unpainted.remove(hindmost).leaf())
  }
}

// The middle and the side of a square that holds these leaves, and the point that they hang from.
pub fn frame_round(leaves: [Leaf]) -> (Position, F64) {
  var low = vec2(0.0, 0.0), high = vec2(0.0, 0.0)
  for position in leaves.flat_map(leaf => leaf.rim) {
    low = low.min(position)
    high = high.max(position)
  }

  (low.mix(high, 0.5), (high - low).max_abs_component())
}
