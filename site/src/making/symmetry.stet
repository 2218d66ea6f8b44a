// The symmetries that make a pattern look as if someone had folded it on purpose.
import ../logic/grid { Direction, Spot, Stroke }

pub type Symmetry = pinwheel | book | kite | half_turn

// The eye can't find a half turn alone on a large napkin, but small ones need it for variety.
pub fn Symmetry.suited_to(size: Int) -> List<Symmetry> {
  Symmetry.all.filter(it => it != :half_turn or size <= 6)
}

fn quarter_turn(stroke: Stroke, size: Int) -> Stroke {
  Stroke {
    from: Spot { x: size - stroke.from.y, y: stroke.from.x },
    direction: stroke.direction.turned(2),
  }
}

fn mirrored(stroke: Stroke, size: Int) -> Stroke {
  Stroke {
    from: Spot { x: size - stroke.from.x, y: stroke.from.y },
    direction: Direction.north.turned(-Int(stroke.direction)),
  }
}

// The stroke, and each stroke that has to go with it.
pub fn Symmetry.images(self, stroke: Stroke, size: Int) -> List<Stroke> {
  partner = match self {
    :pinwheel => quarter_turn(stroke, size)
    :book => mirrored(stroke, size)
    :kite => quarter_turn(mirrored(stroke, size), size)
    :half_turn => stroke
  }

  [stroke, partner].flat_map(it => [it, quarter_turn(quarter_turn(it, size), size)])
}
