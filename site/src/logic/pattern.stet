// Where a napkin's creases run, and where they meet. A pattern has no labels.
import ./flatness
import ./grid { Direction, Spot, Stroke }
import ./rules { Label }
import ./sketch { Sketch, is_drawn, is_meeting, one_crease_each_way }

// A crease runs straight, from a meeting point or the hem to the next one.
pub data Crease { from: Spot, to: Spot }

pub fn Crease.name(self) -> Text { "{@from.name()}–{@to.name()}" }

// Whether the crease has an end at this spot, and runs from there in just this direction.
pub spec fn Crease.leaves(self, spot: Spot, direction: Direction) -> Bool {
  (@from == spot and spot.faces(@to, direction)) or (@to == spot and spot.faces(@from, direction))
}

// An inner meeting point. Its three lists go clockwise together, and `creases` has positions in the
// pattern's list of creases.
pub type Point {
  pub readonly spot: Spot,
  pub readonly directions: List<Direction>,
  pub readonly wedges: List<Int>,
  pub readonly creases: List<Int>,
}
  claim @wedges.size == @directions.size and @creases.size == @directions.size
  claim grid.are_clockwise(@directions)
  // The wedges are whole steps of 45 degrees from each crease to the next, and make one full turn.
  claim grid.lie_between(@wedges, @directions) and @wedges.sum() == 8

// Whether each of the point's positions is in range, and is that of a crease that really leaves the
// point in the direction that's listed with it.
spec fn Point.is_met_by(self, creases: [Crease]) -> Bool {
  every i, at in @creases {
    0 <= at < creases.size and creases[at].leaves(@spot, @directions[i])
  }
}

// Picks this point's labels out of those for the whole napkin.
pub fn Point.labels(self, labels: [Label]) -> List<Label> {
  require every crease in @creases { 0 <= crease < labels.size }
  claim never panics
  claim result.size == @creases.size
    and every i in 0..result.size { result[i] == labels[@creases[i]] }

  @creases.map(crease => labels[crease])
}

pub type Pattern {
  pub readonly size: Int,
  pub readonly creases: List<Crease>,
  pub readonly points: List<Point>,
  // For each crease, the positions of the inner points at its ends.
  pub readonly ends: List<List<Int>>,
}
  claim every point in @points { point.spot.is_inner(@size) }
  claim @size < 1 << 32  // So no distance between two points overflows.
  claim every point in @points { point.is_met_by(@creases) }
  // No crease escapes the rules: at each inner end, it's one of the creases of a point.
  claim every at, crease in @creases {
    every spot: Spot {
      if (spot == crease.from or spot == crease.to) and spot.is_inner(@size) {
        @points.any(point => point.spot == spot and point.creases.has(at))
      }
    }
  }
  claim @ends.size == @creases.size and are_ends_at(@ends, @points)

// Whether each crease's ends are just the points that list it.
spec fn are_ends_at(ends: [List<Int>], points: [Point]) -> Bool {
  every crease in 0..ends.size {
    every at: Int {
      ends[crease].has(at) == (0 <= at < points.size and points[at].creases.has(crease))
    }
  }
}

// Joins strokes into creases. Returns none if one leaves the cloth, or if two cross in the middle
// of a square, since no rule would be checked where they met.
pub fn Pattern.trace(size: Int, strokes: [Stroke]) -> Pattern? {
  // There's a point just where strokes meet inside the cloth, and it has just those strokes.
  claim if result is some(pattern) {
    pattern.size == size and every point in pattern.points {
      every direction: Direction {
        point.directions.has(direction) == is_drawn(strokes, point.spot, direction)
      }
    }
  }

  claim if result is some(pattern) {
    every spot: Spot {
      pattern.points.any(point => point.spot == spot)
        == (spot.is_inner(size) and is_meeting(strokes, spot))
    }
  }

  sketch = Sketch(size, strokes)
  for stroke in sketch.strokes {
    if not stroke.from.is_on_cloth(size) { return none }
    if stroke.crossing() is some(other) and sketch.strokes.has(other) { return none }
  }

  var positions = Map<Crease, Int>(), points = List<Point>()
  spots = grid.all_spots(size)
  for done, spot in spots {
    invariant are_numbered_in_order(positions)
    invariant every crease, _ in positions { sketch.has_crease(crease) }
    invariant every point in points { point.is_met_by(positions.keys()) }
    invariant every point in points {
      every direction: Direction {
        point.directions.has(direction) == is_drawn(strokes, point.spot, direction)
      }
    }

    invariant every point in points {
      point.spot.is_inner(size) and is_meeting(strokes, point.spot)
    }

    invariant every seen in spots[..done] {
      if seen.is_inner(size) and is_meeting(strokes, seen) {
        points.any(point => point.spot == seen)
      }
    }

    directions = sketch.directions_at(spot)
    if directions.is_empty() or not sketch.ends_creases_at(spot) { continue }
    creases = numbered(directions.map(direction => sketch.follow(spot, direction)), edit positions)
    if spot.is_inner(size) {
      points.push(Point { spot, wedges: grid.wedges_between(directions), directions, creases })
    }
  }

  // A crease only ends where strokes meet, and the point there finds it again.
  prove every crease in positions.keys() {
    every spot: Spot {
      if (spot == crease.from or spot == crease.to) and spot.is_inner(size) {
        points.any(point => point.spot == spot)
      }
    }
  }

  prove every point in points {
    every crease, at in positions {
      if point.spot == crease.from or point.spot == crease.to { point.creases.has(at) }
    }
  } by {
    point_lists_crease(sketch, positions, point, crease, at)
  }

  Pattern { size, creases: positions.keys(), ends: ends_of(points, positions.size), points }
}

spec fn are_numbered_in_order(positions: Map<Crease, Int>) -> Bool {
  every crease, at in positions { 0 <= at < positions.size and positions.keys()[at] == crease }
}

// A crease is found again from its other end, and so keeps its position.
proof fn point_lists_crease(
  sketch: Sketch,
  positions: Map<Crease, Int>,
  point: Point,
  crease: Crease,
  at: Int,
) {
  require are_numbered_in_order(positions) and positions.get(crease) == at
  require every other, _ in positions { sketch.has_crease(other) }
  require point.is_met_by(positions.keys())
  require every direction: Direction {
    point.directions.has(direction) == sketch.has(point.spot, direction)
  }

  claim if point.spot == crease.from or point.spot == crease.to { point.creases.has(at) }

  if point.spot == crease.from or point.spot == crease.to {
    prove any direction: Direction {
      crease.leaves(point.spot, direction) and sketch.has(point.spot, direction)
    }

    prove every i, direction in point.directions {
      if crease.leaves(point.spot, direction) { positions.keys()[point.creases[i]] == crease }
    } by {
      if crease.leaves(point.spot, direction) {
        one_crease_each_way(
          sketch,
          crease,
          positions.keys()[point.creases[i]],
          point.spot,
          direction,
        )
      }
    }
  }
}

// Each crease's position. One that hasn't been seen before gets the next.
fn numbered(creases: [Crease], edit positions: Map<Crease, Int>) -> List<Int> {
  proved require are_numbered_in_order(positions)
  claim are_numbered_in_order(positions)
  claim positions.size >= old positions.size
  claim every crease, _ in positions { (old positions).has(crease) or creases.has(crease) }
  claim every at in 0..old positions.size { positions.keys()[at] == (old positions).keys()[at] }
  claim result.size == creases.size
    and every i in 0..creases.size { positions.get(creases[i]) == result[i] }

  var found = List<Int>()
  for crease in creases {
    next_position = positions.size
    found.push(positions.get_or_insert(crease, next_position))
  }

  found
}

fn ends_of(points: [Point], crease_count: Size) -> List<List<Int>> {
  claim result.size == crease_count and are_ends_at(result, points)

  var ends = List.filled(crease_count, List<Int>())
  for at, point in points {
    for i, crease in point.creases {
      invariant ends.size == crease_count and every other in 0..crease_count {
        every end: Int {
          ends[other].has(end)
            == ((0 <= end < at and points[end].creases.has(other))
              or (end == at and point.creases[..i].has(other)))
        }
      }

      ends[crease].push(at)
    }
  }

  ends
}

// The point that an arrow key leads to. Left and right go in reading order, as they do in text,
// since always going to the nearest point would leave some that no key could reach.
pub fn Pattern.neighbor(self, from: Int, direction: Direction) -> Int? {
  if direction.dy == 0 { return (from + direction.dx).floor_mod(@points.size) }
  var costs = List<(Int, Int)>()
  for at, point in @points {
    ahead = (point.spot.y - @points[from].spot.y) * direction.dy
    aside = (point.spot.x - @points[from].spot.x).abs()
    if ahead > 0 { costs.push((ahead + 2 * aside, at)) }
  }

  costs.min().map(it => it.1)
}

// Whether every crease is labeled, and both rules hold at every inner point.
pub fn Pattern.is_solved_by(self, labels: [Label]) -> Bool {
  labels.size == @creases.size
    and not labels.has(:blank)
    and @points.all(point => rules.obeys(point.wedges, point.labels(labels)))
}

pub fn Pattern.folds_flat_at_each_point(self, labels: [Label]) -> Bool {
  require labels.size == @creases.size
  claim never panics except ["deep recursion"]
  claim terminates

  @points.all(point => flatness.folds_flat(point.wedges, point.labels(labels)))
}
