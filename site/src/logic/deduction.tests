import ./helpers { labels_of, pattern_of, twin_points }

test "one side of a narrow wedge gives the other" {
  expect forced_at(twin_points().points[0], labels_of("R......"))
    == Step { crease: 1, label: :valley }
}

test "the narrow wedge cancels out, so the other two creases match" {
  expect forced_at(twin_points().points[0], labels_of(".....V."))
    == Step { crease: 4, label: :valley }
}

test "nothing is forced at a point that's blank, or already broken" {
  expect forced_at(twin_points().points[0], labels_of(each(".......", "RR...V."))) is none
}

test "a label travels along a crease to the next point" {
  expect settle(twin_points(), labels_of(".....V.")) == labels_of("....VVV")
  expect settle(twin_points(), labels_of("......R")) == labels_of("....RRR")
}

test "five of one kind settle a point with eight creases, and four don't" {
  star = pattern_of(2, "A1-C3 C1-A3 B1-B3 A2-C2")
  expect settle(star, labels_of("RRRRR...")) == labels_of("RRRRRVVV")
  expect settle(star, labels_of("RRRR....")) == labels_of("RRRR....")
}
