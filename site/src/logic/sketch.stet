// Follows strokes across the grid, to find where each crease begins and ends.
import ./grid { Direction, Spot, Stroke }
import ./pattern { Crease }

// Whether one of the strokes leaves this spot in this direction, whichever end it was drawn from.
pub spec fn is_drawn(strokes: [Stroke], spot: Spot, direction: Direction) -> Bool {
  any stroke in strokes {
    (stroke.from == spot and stroke.direction == direction)
      or (stroke.to() == spot and stroke.direction.opposite() == direction)
  }
}

// Whether strokes meet, bend or stop at this spot, and don't just run straight through it.
pub spec fn is_meeting(strokes: [Stroke], spot: Spot) -> Bool {
  any one: Direction {
    is_drawn(strokes, spot, one) and any other: Direction {
      is_drawn(strokes, spot, other) != (other == one or other == one.opposite())
    }
  }
}

// The strokes of a pattern, each of which is kept in both directions.
pub type Sketch { pub readonly size: Int, pub readonly strokes: Set<Stroke> }
  claim every stroke in @strokes {
    any back in @strokes {
      back.direction == stroke.direction.opposite()
        and back.from.x == stroke.from.x + stroke.direction.dx
        and back.from.y == stroke.from.y + stroke.direction.dy
    }
  }

pub spec fn Sketch.has(self, spot: Spot, direction: Direction) -> Bool {
  @strokes.has(Stroke { from: spot, direction })
}

pub fn Sketch.new(size: Int, strokes: [Stroke]) -> Sketch {
  claim result.size == size
  claim every spot: Spot {
    every direction: Direction {
      result.has(spot, direction) == is_drawn(strokes, spot, direction)
    }
  }

  Sketch { size, strokes: Set.of(strokes + strokes.map(stroke => stroke.reversed())) }
}

pub fn Sketch.directions_at(self, spot: Spot) -> List<Direction> {
  claim grid.are_clockwise(result)
  claim every direction: Direction { result.has(direction) == @has(spot, direction) }

  Direction.all.filter(direction => @strokes.has(Stroke { from: spot, direction }))
}

pub spec fn Sketch.runs_through(self, spot: Spot) -> Bool {
  spot.is_inner(@size) and any one: Direction {
    every other: Direction {
      @has(spot, other) == (other == one or other == one.opposite())
    }
  }
}

pub fn Sketch.ends_creases_at(self, spot: Spot) -> Bool {
  claim result == not @runs_through(spot)

  not spot.is_inner(@size) or grid.wedges_between(@directions_at(spot)) != [4, 4]
}

// Whether strokes run all the way from one spot where creases end to the next.
spec fn Sketch.spans(self, from: Spot, to: Spot, direction: Direction) -> Bool {
  from.faces(to, direction)
    and @has(from, direction)
    and @has(to, direction.opposite())
    and not @runs_through(from)
    and not @runs_through(to)
    and every spot: Spot {
      if from.faces(spot, direction) and spot.faces(to, direction) { @runs_through(spot) }
    }
}

// Whether this is one of the sketch's creases, with its ends in reading order.
pub spec fn Sketch.has_crease(self, crease: Crease) -> Bool {
  (crease.from.y < crease.to.y or (crease.from.y == crease.to.y and crease.from.x < crease.to.x))
    and any direction: Direction { @spans(crease.from, crease.to, direction) }
}

pub proof fn one_crease_each_way(
  sketch: Sketch,
  one: Crease,
  other: Crease,
  spot: Spot,
  direction: Direction,
) {
  require sketch.has_crease(one) and sketch.has_crease(other)
  require one.leaves(spot, direction) and other.leaves(spot, direction)
  claim one == other

  prove one == other by { cases direction }
}

// A crease is the same whichever end it's followed from, since its ends are put in reading order.
pub fn Sketch.follow(self, from: Spot, direction: Direction) -> Crease {
  proved require @has(from, direction) and not @runs_through(from)
  claim result.leaves(from, direction) and @has_crease(result)

  var to = from.step(direction)
  while not @ends_creases_at(to) {
    invariant from.faces(to, direction) and @has(to, direction.opposite())
    invariant every spot: Spot {
      if from.faces(spot, direction) and spot.faces(to, direction) { @runs_through(spot) }
    }

    to = to.step(direction)
  }

  prove @spans(from, to, direction) and @spans(to, from, direction.opposite())
  if (from.y, from.x) < (to.y, to.x) { Crease { from, to } } else { Crease { from: to, to: from } }
}
