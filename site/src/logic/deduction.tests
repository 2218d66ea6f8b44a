import ./helpers { labels_of, pattern_of, twin_points }

test "one side of a narrow wedge gives the other" {
  expect forced_at(twin_points().points[0], labels_of("R......"))
    == Step { crease: 1, label: :valley }
}

test "the narrow wedge cancels out, so the other two creases match" {
  expect forced_at(twin_points().points[0], labels_of(".....V."))
    == Step { crease: 4, label: :valley }
}

test "nothing is forced at a point that's blank, or already broken" {
  expect forced_at(twin_points().points[0], labels_of(each(".......", "RR...V."))) is none
}

test "a label travels along a crease to the next point" {
  expect settle(twin_points(), labels_of(".....V.")) == labels_of("....VVV")
  expect settle(twin_points(), labels_of("......R")) == labels_of("....RRR")
}

test "five of one kind settle a point with eight creases, and four don't" {
  star = pattern_of(2, "A1-C3 C1-A3 B1-B3 A2-C2")
  expect settle(star, labels_of("RRRRR...")) == labels_of("RRRRRVVV")
  expect settle(star, labels_of("RRRR....")) == labels_of("RRRR....")
}

// B2 and D2 each have a narrow wedge beside B2–D2, so B2–C3 and D2–C3 both differ from that crease,
// and match each other. The other two creases at C3 then have to differ.
test "trying a crease both ways settles what no single point can" {
  pattern = pattern_of(4, "B2-E5 D2-A5 B2-D2 B1-B2 D1-D2 B2-A3 D2-E3")
  at = Map.of(List.filled_by(pattern.creases.size, i => i), i => (pattern.creases[i].name(), i))
  labels = relabeled(List.filled(at.size, Label.blank), at["C3–A5"], :ridge)
  expect settle(pattern, labels) == labels
  expect either_way(pattern, labels, at["B2–D2"]) == Step { crease: at["C3–E5"], label: :valley }
  expect either_way(pattern, labels, at["B1–B2"]) is none
  expect deduce(pattern, labels) == relabeled(labels, at["C3–E5"], :valley)
}
