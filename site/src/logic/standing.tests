import ./helpers { labels_of }

test "a point can be open, broken, jammed or flat" {
  foot = [1, 1, 3, 3]
  expect Standing.of(foot, labels_of("RV..")) == :open
  expect Standing.of(foot, labels_of("RVRV")) == :broken
  expect Standing.of(foot, labels_of("RRRV")) == :jammed
  expect Standing.of(foot, labels_of("RVRR")) == :flat
}
