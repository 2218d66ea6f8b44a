import ./helpers { labels_of, pattern_of, twin_points }

test "enough starting labels make a puzzle" {
  expect Puzzle.of(twin_points(), labels_of("R..R.V."))?.answer == labels_of("RVVRVVV")
}

test "starting labels that leave a choice are refused" {
  expect Puzzle.of(twin_points(), labels_of("R....V.")) is none
}

test "starting labels that contradict each other are refused" {
  expect Puzzle.of(twin_points(), labels_of("R..R.VR")) is none
}

test "an answer that obeys both rules but can't fold flat is refused" {
  foot = pattern_of(2, "A1-B2 B1-B3 C1-B2")
  expect Puzzle.of(foot, labels_of("RVR.")) is not none
  expect Puzzle.of(foot, labels_of("RRR.")) is none
}
