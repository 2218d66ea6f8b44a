import ./grid { Direction, Spot, Stroke }
import ./pattern { Pattern }
import ./rules { Label }

// Reads labels such as "RV.", where a dot is a blank.
pub fn labels_of(letters: Str) -> List<Label> {
  letters.bytes.map(letter => match letter {
    'R' => Label.ridge
    'V' => Label.valley
    else => Label.blank
  })
}

// Every way to label this many creases, leaving none blank.
pub fn all_labelings(count: Size) -> List<List<Label>> {
  List.filled_by(1 << count, bits => {
    List.filled_by(count, i => if (bits >> i) & 1 == 1 { Label.ridge } else { Label.valley })
  })
}

pub fn spot_of(name: Str) -> Spot {
  Spot { x: Int(name[0]) - 'A', y: (name[1..].to_int() else panic("no row")) - 1 }
}

// Reads straight lines such as "A1-C3 B1-B3".
pub fn strokes_of(lines: Str) -> List<Stroke> {
  var strokes = List<Stroke>()
  for line in lines.words() {
    (first, some(last)) = line.cut('-') else panic("no dash")
    var from = spot_of(first)
    to = spot_of(last)
    direction = from.direction_to(to)
    while from != to {
      strokes.push(Stroke { from, direction })
      from = from.step(direction)
    }
  }

  strokes
}

pub fn pattern_of(size: Int, lines: Str) -> Pattern {
  Pattern.trace(size, strokes_of(lines)) else panic("not a pattern")
}

// Two points that share a crease, each with one narrow wedge. The numbers are the creases.
//
//      0 1       2 3
//       \|       |/
//        B2--4--D2
//       /         \
//      5           6
pub fn twin_points() -> Pattern { pattern_of(4, "A1-B2 B1-B2 D1-D2 E1-D2 B2-D2 B2-A3 D2-E3") }
