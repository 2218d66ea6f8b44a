import ./helpers { all_labelings, labels_of }

test "ridges and valleys have to differ by exactly two, either way round" {
  cross = [2, 2, 2, 2]
  expect obeys(cross, labels_of("RRRV")) and obeys(cross, labels_of("VRVV"))
  expect not obeys(cross, labels_of("RRVV"))
  expect not obeys(cross, labels_of("RRRR"))
  expect not obeys(cross, labels_of("RR.."))
}

test "a narrow wedge needs one of each, even where the list wraps round" {
  expect obeys([1, 2, 3, 2], labels_of("RVRR"))
  expect not obeys([1, 2, 3, 2], labels_of("RRRV"))
  expect obeys([2, 3, 2, 1], labels_of("RRRV"))
  expect not obeys([2, 3, 2, 1], labels_of("RVRR"))
}

test "a wedge that ties with a neighbor isn't narrow" {
  expect not is_narrow([1, 1, 3, 3], each(0..4))
}

test "each kind of point has as many labelings as a count by hand gives" {
  expect all_labelings(4).count(labels => obeys([1, 2, 3, 2], labels)) == 4
  expect all_labelings(4).count(labels => obeys([1, 1, 3, 3], labels)) == 8
  expect all_labelings(6).count(labels => obeys([1, 1, 2, 1, 1, 2], labels)) == 30
  expect all_labelings(8).count(labels => obeys([1; 8], labels)) == 112
}

test "a point can be past saving while it still has blanks" {
  expect can_obey([1, 2, 3, 2], labels_of("..RR"))
  expect not can_obey([1, 2, 3, 2], labels_of("..RV"))
  expect not can_obey([1, 2, 3, 2], labels_of("VV.."))
  expect can_obey([1; 8], labels_of("RRRRR..."))
  expect not can_obey([1; 8], labels_of("RRRRRR.."))
}
