// Where a napkin's creases run, and where they meet. A pattern has no labels.
import ./flatness
import ./grid { Direction, Spot, Stroke }
import ./rules { Label }

// A crease runs straight, from a meeting point or the hem to the next one.
pub data Crease { from: Spot, to: Spot }

pub fn Crease.name(self) -> Text { "{@from.name()}–{@to.name()}" }

// An inner meeting point. Its three lists go clockwise together, and `creases` has positions in the
// pattern's list of creases.
pub data Point { spot: Spot, directions: List<Direction>, wedges: List<Int>, creases: List<Int> }

// Picks this point's labels out of those for the whole napkin.
pub fn Point.labels(self, labels: [Label]) -> List<Label> { @creases.map(crease => labels[crease]) }

pub type Pattern {
  pub readonly size: Int,
  pub readonly creases: List<Crease>,
  pub readonly points: List<Point>,
  // For each crease, the positions of the inner points at its ends.
  pub readonly ends: List<List<Int>>,
}

// The strokes of a pattern, each of which is kept in both directions.
type Sketch { size: Int, strokes: Set<Stroke> }

fn Sketch.directions_at(self, spot: Spot) -> List<Direction> {
  Direction.all.filter(direction => @strokes.has(Stroke { from: spot, direction }))
}

fn Sketch.ends_creases_at(self, spot: Spot) -> Bool {
  not spot.is_inner(@size) or grid.wedges_between(@directions_at(spot)) != [4, 4]
}

// A crease is the same whichever end it's followed from, since its ends are put in reading order.
fn Sketch.follow(self, from: Spot, direction: Direction) -> Crease {
  var to = from.step(direction)
  while not @ends_creases_at(to) { to = to.step(direction) }
  if (from.y, from.x) < (to.y, to.x) { Crease { from, to } } else { Crease { from: to, to: from } }
}

// Joins strokes into creases. Returns none if one leaves the cloth, or if two cross in the middle
// of a square, since no rule would be checked where they met.
pub fn Pattern.trace(size: Int, strokes: [Stroke]) -> Pattern? {
  sketch = Sketch { size, strokes: Set.of(strokes + strokes.map(stroke => stroke.reversed())) }
  for stroke in sketch.strokes {
    if not stroke.from.is_on_cloth(size) { return none }
    if stroke.crossing() is some(other) and sketch.strokes.has(other) { return none }
  }

  var positions = Map<Crease, Int>(), points = List<Point>()
  for spot in grid.all_spots(size) {
    directions = sketch.directions_at(spot)
    if directions.is_empty() or not sketch.ends_creases_at(spot) { continue }
    var creases = List<Int>()
    for direction in directions {
      next_position = positions.size
      creases.push(positions.get_or_insert(sketch.follow(spot, direction), next_position))
    }

    if spot.is_inner(size) {
      points.push(Point { spot, wedges: grid.wedges_between(directions), directions, creases })
    }
  }

  Pattern { size, creases: positions.keys(), ends: ends_of(points, positions.size), points }
}

fn ends_of(points: [Point], crease_count: Size) -> List<List<Int>> {
  var ends = List.filled(crease_count, List<Int>())
  for at, point in points {
    for crease in point.creases { ends[crease].push(at) }
  }

  ends
}

// The point that an arrow key leads to. Left and right go in reading order, as they do in text,
// since always going to the nearest point would leave some that no key could reach.
pub fn Pattern.neighbor(self, from: Int, direction: Direction) -> Int? {
  if direction.dy == 0 { return (from + direction.dx).floor_mod(@points.size) }
  var costs = List<(Int, Int)>()
  for at, point in @points {
    ahead = (point.spot.y - @points[from].spot.y) * direction.dy
    aside = (point.spot.x - @points[from].spot.x).abs()
    if ahead > 0 { costs.push((ahead + 2 * aside, at)) }
  }

  costs.min().map(it => it.1)
}

// Whether every crease is labeled, and both rules hold at every inner point.
pub fn Pattern.is_solved_by(self, labels: [Label]) -> Bool {
  labels.size == @creases.size
    and not labels.has(:blank)
    and @points.all(point => rules.obeys(point.wedges, point.labels(labels)))
}

pub fn Pattern.folds_flat_at_each_point(self, labels: [Label]) -> Bool {
  @points.all(point => flatness.folds_flat(point.wedges, point.labels(labels)))
}
