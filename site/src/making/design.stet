// Makes up a crease pattern, by choosing what meets at each inner spot in turn.
import random { Rng }

import ../logic/flatness
import ../logic/grid { Direction, Spot, Stroke }
import ../logic/pattern { Pattern }
import ../logic/rules
import ./symmetry { Symmetry }

// A set of directions, with a bit for each.
type Star = u8

fn bit(direction: Direction) -> Star { u8(1) << Int(direction) }

fn directions_in(star: Star) -> List<Direction> { Direction.all.filter(it => star & bit(it) != 0) }

// How often these wedges should be chosen. Narrow wedges are favored, because each one gives the
// player another deduction, and so saves a starting label.
fn appeal(wedges: [Int]) -> F64 {
  if wedges.is_empty() { return 10.0 }
  if not flatness.could_fold_flat(wedges) { return 0.0 }
  if any i in 0..wedges.size { rules.is_narrow(wedges, i) } { return 14.0 }
  match wedges.size {
    2 => 10.0
    8 => 2.0
    else => 1.0
  }
}

data Choice { star: Star, appeal: F64 }

const choices: List<Choice> = List
  .filled_by(256, bits => {
    Choice { star: u8(bits), appeal: appeal(grid.wedges_between(directions_in(u8(bits)))) }
  })
  .filter(choice => choice.appeal > 0.0)

// The directions from one spot that have to have a crease, and those that can't.
data Demands { creased: Star = 0, smooth: Star = 0 }

fn Demands.allow(self, star: Star) -> Bool { star & @creased == @creased and star & @smooth == 0 }

type Draft { size: Int, symmetry: Symmetry, demands: List<Demands> }

fn Draft.at(self, spot: Spot) -> edit Demands { @demands[spot.y * (@size + 1) + spot.x] }

fn Draft.keep_smooth(edit self, stroke: Stroke) {
  for way in [stroke, stroke.reversed()] { @at(way.from).smooth |= bit(way.direction) }
}

fn Draft.crease(edit self, stroke: Stroke) {
  for way in [stroke, stroke.reversed()] { @at(way.from).creased |= bit(way.direction) }
  if stroke.crossing() is some(other) { @keep_smooth(other) }
}

fn Draft.with_star(self, spot: Spot, star: Star) -> Draft {
  var draft = copy self
  for direction in Direction.all {
    for stroke in @symmetry.images(Stroke { from: spot, direction }, @size) {
      if star & bit(direction) != 0 { draft.crease(stroke) } else { draft.keep_smooth(stroke) }
    }
  }

  draft
}

// Chooses a star for this spot that leaves every inner spot with something to choose.
fn Draft.decide(self, spot: Spot, inner: [Spot], edit rng: Rng) -> Draft? {
  var untried = choices.filter(choice => @at(spot).allow(choice.star))
  loop {
    choice = untried.swap_remove(try rng.weighted(untried.map(it => it.appeal)))
    draft = @with_star(spot, choice.star)
    if inner.all(other => choices.any(it => draft.at(other).allow(it.star))) { return draft }
  }
}

fn Draft.strokes(self) -> List<Stroke> {
  grid.all_spots(@size).flat_map(from => {
    directions_in(@at(from).creased).map(direction => Stroke { from, direction })
  })
}

// Works outward from the middle. Returns none if that runs into a spot where nothing fits.
pub fn design(size: Int, edit rng: Rng) -> Pattern? {
  claim if result is some(pattern) { pattern.size == size }

  demands = List.filled((size + 1) * (size + 1), Demands {})
  var draft = Draft { size, symmetry: try rng.choice(Symmetry.suited_to(size)), demands }
  inner = grid.inner_spots(size)
    .sorted_by(spot => (2 * spot.x - size).pow(2) + (2 * spot.y - size).pow(2))
  for spot in inner { draft = try draft.decide(spot, inner, edit rng) }
  Pattern.trace(size, draft.strokes())
}
