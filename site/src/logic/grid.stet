// The square grid that creases run along. x goes right and y goes down, as in SVG.

// These go clockwise, 45 degrees apart.
pub table Direction | dx: Int | dy: Int | words: Str {
  north             | 0       | -1      | "north"
  north_east        | 1       | -1      | "northeast"
  east              | 1       | 0       | "east"
  south_east        | 1       | 1       | "southeast"
  south             | 0       | 1       | "south"
  south_west        | -1      | 1       | "southwest"
  west              | -1      | 0       | "west"
  north_west        | -1      | -1      | "northwest"
}

pub fn Direction.turned(self, steps: Int) -> Direction {
  Direction.all[(Int(self) + steps).floor_mod(8)]
}

// A step really is 45 degrees clockwise. That turn takes (x, y) to (x - y, x + y), and stretches
// it.
claim every direction: Direction {
  next = direction.turned(1)
  stretch = direction.dx.abs() + direction.dy.abs()
  stretch > 0
    and direction.dx - direction.dy == stretch * next.dx
    and direction.dx + direction.dy == stretch * next.dy
}

pub fn Direction.opposite(self) -> Direction {
  claim result.dx == -@dx and result.dy == -@dy

  @turned(4)
}

// Whether these go clockwise from north, with none of them twice.
pub spec fn are_clockwise(directions: [Direction]) -> Bool {
  every later in 0..directions.size {
    every earlier in 0..later { Int(directions[earlier]) < Int(directions[later]) }
  }
}

// Whether each wedge is the whole number of steps that turns its direction into the next one.
pub spec fn lie_between(wedges: [Int], directions: [Direction]) -> Bool {
  wedges.size == directions.size and every i in 0..wedges.size {
    next = directions[if i + 1 == directions.size { 0 } else { i + 1 }]
    1 <= wedges[i] <= 8 and (Int(directions[i]) + wedges[i]) % 8 == Int(next)
  }
}

// The wedges between directions that are in clockwise order, in steps of 45 degrees.
pub fn wedges_between(directions: [Direction]) -> List<Int> {
  proved require are_clockwise(directions)
  claim lie_between(result, directions)
  claim directions.is_empty() or result.sum() == 8

  List.filled_by(directions.size, i => {
    next = if i + 1 < directions.size { Int(directions[i + 1]) } else { Int(directions[0]) + 8 }
    next - Int(directions[i])
  })
}

pub data Spot { x: Int, y: Int }

pub fn Spot.step(self, direction: Direction) -> Spot {
  Spot { x: @x + direction.dx, y: @y + direction.dy }
}

// Whether one or more steps in this direction lead to the other spot.
pub spec fn Spot.faces(self, other: Spot, direction: Direction) -> Bool {
  (dx, dy) = (other.x - @x, other.y - @y)
  steps = max(dx.abs(), dy.abs())
  steps > 0 and dx == steps * direction.dx and dy == steps * direction.dy
}

// The other spot has to be in the same row, column or diagonal.
pub fn Spot.direction_to(self, other: Spot) -> Direction {
  heading = ((other.x - @x).clamp(-1, 1), (other.y - @y).clamp(-1, 1))
  Direction.all.first_where(it => (it.dx, it.dy) == heading) else panic("the spots are the same")
}

pub fn Spot.blocks_to(self, other: Spot) -> Int { (other.x - @x).abs() + (other.y - @y).abs() }

pub fn column_name(x: Int) -> Text { "{Char(u8('A' + x))}" }

// Spots are named as on a map, with A1 at the top left.
pub fn Spot.name(self) -> Text { "{column_name(@x)}{@y + 1}" }

// `size` is the number of squares along one side of the napkin.
pub fn Spot.is_on_cloth(self, size: Int) -> Bool { 0 <= @x <= size and 0 <= @y <= size }

pub fn Spot.is_inner(self, size: Int) -> Bool { 0 < @x < size and 0 < @y < size }

pub fn all_spots(size: Int) -> List<Spot> {
  claim every spot: Spot {
    if spot.is_on_cloth(size) { result.has(spot) }
  }

  spots =
    List.filled_by((size + 1) * (size + 1), i => Spot { x: i % (size + 1), y: i / (size + 1) })
  prove every spot: Spot {
    if spot.is_on_cloth(size) { spots[spot.y * (size + 1) + spot.x] == spot }
  }

  spots
}

pub fn inner_spots(size: Int) -> List<Spot> { all_spots(size).filter(spot => spot.is_inner(size)) }

// A piece of crease that's one step long, along a side or a diagonal of one square.
pub data Stroke { from: Spot, direction: Direction }

pub fn Stroke.to(self) -> Spot { @from.step(@direction) }

pub fn Stroke.reversed(self) -> Stroke { Stroke { from: @to(), direction: @direction.opposite() } }

// The other diagonal of the same square, or none if this stroke isn't a diagonal.
pub fn Stroke.crossing(self) -> Stroke? {
  if Int(@direction) % 2 == 0 { return none }
  Stroke { from: @from.step(@direction.turned(-1)), direction: @direction.turned(2) }
}
