import ../logic/helpers { labels_of, twin_points }

test "three labels are enough for the twin points, whichever are picked" (seed: u16) {
  var rng = random.new(seed)
  chosen = enough(twin_points(), edit rng) else panic("a dead end")
  expect chosen.count(label => label != :blank) == 3
  expect twin_points().is_solved_by(deduction.settle(twin_points(), chosen))
}

test "trimming keeps one label from each chain of creases" {
  kept = trimmed(labels_of("RVVRVVV"), labels => deduction.settle(twin_points(), labels))
  expect kept == labels_of(".V.R..V")
}
