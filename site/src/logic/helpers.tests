import ./flatness
import ./grid { Direction, Spot, Stroke }
import ./pattern { Pattern, Point }
import ./rules { Label }

// Reads labels such as "RV.", where a dot is a blank.
pub fn labels_of(letters: Str) -> List<Label> {
  letters.bytes.map(letter => match letter {
    'R' => Label.ridge
    'V' => Label.valley
    else => Label.blank
  })
}

// Every way to label this many creases, leaving none blank.
pub fn all_labelings(count: Size) -> List<List<Label>> {
  List.filled_by(1 << count, bits => {
    List.filled_by(count, i => if (bits >> i) & 1 == 1 { Label.ridge } else { Label.valley })
  })
}

// Every way to label this many creases, blanks and all.
pub fn all_partial_labelings(count: Size) -> List<List<Label>> {
  List.filled_by(
    Int(3).pow(count),
    digits => List.filled_by(count, i => Label.all[digits / Int(3).pow(i) % 3]),
  )
}

pub fn spot_of(name: Str) -> Spot {
  Spot { x: Int(name[0]) - 'A', y: (name[1..].to_int() else panic("no row")) - 1 }
}

// Reads straight lines such as "A1-C3 B1-B3".
pub fn strokes_of(lines: Str) -> List<Stroke> {
  var strokes = List<Stroke>()
  for line in lines.words() {
    (first, some(last)) = line.cut('-') else panic("no dash")
    var from = spot_of(first)
    to = spot_of(last)
    direction = from.direction_to(to)
    while from != to {
      strokes.push(Stroke { from, direction })
      from = from.step(direction)
    }
  }

  strokes
}

pub fn pattern_of(size: Int, lines: Str) -> Pattern {
  Pattern.trace(size, strokes_of(lines)) else panic("not a pattern")
}

// Every point that a napkin could have, facing every way.
pub fn foldable_points() -> List<Point> {
  List
    .filled_by(256, bits => Direction.all.filter(it => (bits >> Int(it)) & 1 == 1))
    .filter_map(directions => Pattern.trace(2, directions.map(direction => Stroke {
      from: spot_of("B2"),
      direction,
    })))
    .flat_map(pattern => pattern.points)
    .filter(point => flatness.could_fold_flat(point.wedges))
}

fn is_between(x: Int, a: Int, b: Int) -> Bool { min(a, b) < x < max(a, b) }

// Whether cloth could lie with each wedge at this height, when the first wedge is face up.
pub fn is_real_stack(wedges: [Int], labels: [Label], layers: [Int]) -> Bool {
  n = wedges.size
  for i in 0..n {
    goes_up = layers[i] > layers[(i + n - 1) % n]
    if goes_up != ((labels[i] == :valley) == (i % 2 == 1)) { return false }
  }

  var angles: List<Int> = [0]
  for i, wedge in wedges {
    angles.push(angles[i] + (if i % 2 == 0 { wedge } else { -wedge }))
  }

  for i in 0..n {
    (from, to) = (layers[(i + n - 1) % n], layers[i])
    for j in 0..n {
      is_inside = is_between(layers[j], from, to)

      // A wedge can't run through a fold, and two folds on the same side can't interlock.
      if is_inside and is_between(angles[i], angles[j], angles[j + 1]) { return false }
      is_alongside = i != j and angles[i] == angles[j] and i % 2 == j % 2
      if is_alongside and is_inside != is_between(layers[(j + n - 1) % n], from, to) {
        return false
      }
    }
  }

  angles[n] == 0
}

// Two points that share a crease, each with one narrow wedge. The numbers are the creases.
//
//      0 1       2 3
//       \|       |/
//        B2--4--D2
//       /         \
//      5           6
pub fn twin_points() -> Pattern { pattern_of(4, "A1-B2 B1-B2 D1-D2 E1-D2 B2-D2 B2-A3 D2-E3") }

// This and the next three are a slow model of a trial, from the Trials section of README.md. They
// use none of the code for trials, and none for the rules but `obeys`.
pub fn breaks_point(point: Point, labels: [Label]) -> Bool {
  var ways: List<List<Label>> = [[]]
  for crease in point.creases {
    choices = [Label.ridge, :valley].filter(it => labels[crease] == :blank or labels[crease] == it)
    ways = ways.flat_map(way => choices.map(choice => way + [choice]))
  }

  not ways.any(way => rules.obeys(point.wedges, way))
}

pub fn breaks_any_point(pattern: Pattern, labels: [Label]) -> Bool {
  pattern.points.any(point => breaks_point(point, labels))
}

// The sure labels, the guess and the forced pencil.
pub fn with_forced(pattern: Pattern, sure: [Label], pencil: [Label], guess: Int) -> List<Label> {
  var known: List<Label> = sure
  known[guess] = pencil[guess]
  loop {
    before = copy known
    for crease, label in pencil {
      if label == :blank or known[crease] != :blank { continue }
      var opposite = copy before
      opposite[crease] = if label == :ridge { :valley } else { :ridge }
      if pattern.points.any(it => it.creases.has(crease) and breaks_point(it, opposite)) {
        known[crease] = label
      }
    }

    if known == before { return known }
  }
}

pub fn may_conclude(pattern: Pattern, sure: [Label], pencil: [Label], guess: Int) -> Bool {
  not breaks_any_point(pattern, sure)
    and breaks_any_point(pattern, with_forced(pattern, sure, pencil, guess))
}
