import ./helpers { labels_of, pattern_of, strokes_of, twin_points }

test "a crease runs on through a spot where nothing meets it" {
  names = twin_points().creases.map(crease => crease.name())
  expect names == ["A1–B2", "B1–B2", "D1–D2", "E1–D2", "B2–D2", "B2–A3", "D2–E3"]
}

test "a point lists its creases and wedges clockwise from north" {
  points = twin_points().points
  expect points.map(point => point.spot.name()) == ["B2", "D2"]
  expect points[0].creases == [1, 4, 5, 0] and points[0].wedges == [2, 3, 2, 1]
  expect points[1].creases == [2, 3, 6, 4] and points[1].wedges == [1, 2, 3, 2]
}

test "creases that meet on the hem don't make an inner point" {
  pattern = pattern_of(2, "B1-A2 B1-C2 B1-B3")
  expect pattern.creases.size == 3 and pattern.points.is_empty()
}

test "a crease knows the inner points at its ends" {
  expect twin_points().ends[4] == [0, 1]
  expect twin_points().ends[6] == [1]
}

test "diagonals may cross at a spot, but not in the middle of a square" {
  expect pattern_of(2, "A1-C3 C1-A3").points.size == 1
  expect Pattern.trace(3, strokes_of("A1-D4 D1-A4")) is none
}

test "a crease can't leave the cloth" { expect Pattern.trace(2, strokes_of("A2-D2")) is none }

test "a pattern is solved only if both rules hold at both ends of a crease" {
  expect twin_points().is_solved_by(labels_of("RVRVRRR"))
  expect not twin_points().is_solved_by(labels_of("RVRVRRV"))
  expect not twin_points().is_solved_by(labels_of("RVRRRRV"))
  expect not twin_points().is_solved_by(labels_of("RVRVRR."))
}
