import ./helpers { labels_of }

test "a point can be open, broken, jammed or flat" {
  foot = [1, 1, 3, 3]
  expect Standing.of(foot, labels_of("RV..")) == :open
  expect Standing.of(foot, labels_of("RVRV")) == :broken
  expect Standing.of(foot, labels_of("RRRV")) == :jammed
  expect Standing.of(foot, labels_of("RVRR")) == :flat
}

test "the count isn't said to hold while a blank could still change it" {
  expect count_verdict(labels_of("RR..")) == :undecided
  expect count_verdict(labels_of("VVVV..")) == :undecided
  expect count_verdict(labels_of("VVVVV.")) == :broken
}

test "too many ridges break the count while there's still a blank" {
  expect count_verdict(labels_of(each("RRR.", "RRRR..", "RRRRR..."))) == :undecided
  expect count_verdict(labels_of(each("RRRRR.", "RRRRRR..", "RRVRRRR."))) == :broken
}

test "the wedge rule holds wherever no wedge is narrow" {
  expect wedge_verdict([1, 1, 3, 3], labels_of("RRR.")) == :holds
}
