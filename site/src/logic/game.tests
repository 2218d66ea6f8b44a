import ./helpers { labels_of, twin_points }

// The answer is RVVRVVV, and the player has made crease 1 a sure valley.
fn in_a_trial() -> Game {
  var game = Game(Puzzle.of(twin_points(), labels_of("R..R.V.")) else panic("not a puzzle"))
  game.label(1, :valley)
  game.begin_trial()
  game
}

test "a trial writes in pencil, and leaves sure labels alone" {
  var game = in_a_trial()
  for crease in [0, 1, 4, 2] { game.label(crease, :ridge) }
  expect game.labels == labels_of("RV.R.V.") and game.all_labels() == labels_of("RVRRRV.")
  expect game.trial == Trial { pencil: labels_of("..R.R.."), guess: 4 }
}

test "the guess outlasts a switch of its label, and clearing it clears all the pencil" {
  var game = in_a_trial()
  for crease in [4, 2, 6] { game.label(crease, :ridge) }
  game.label(4, :valley)
  game.label(6, :blank)
  expect game.trial == Trial { pencil: labels_of("..R.V.."), guess: 4 }
  game.label(4, :blank)
  expect game.trial == Trial { pencil: labels_of(".......") }
  game.label(6, :valley)
  expect game.trial?.guess == 6
}

test "rubbing out removes the pencil, and keeping makes it sure even if it's wrong" {
  var game = in_a_trial()
  game.label(4, :ridge)
  var kept = copy game
  game.rub_out()
  kept.keep()
  expect game.work() == Work { labels: labels_of("RV.R.V.") }
  expect kept.work() == Work { labels: labels_of("RV.RRV.") }
}

test "the answer in pencil isn't a finish, and a finished napkin takes no trial" {
  var game = in_a_trial()
  for crease in [2, 4, 6] { game.label(crease, :valley) }
  expect not game.is_solved() and game.blanks() == 3
  game.keep()
  game.begin_trial()
  expect game.is_solved() and game.trial is none
}

test "Conclude gives the guess's crease the other label, but only once a forced point breaks" {
  var game = in_a_trial()
  game.label(4, :valley)
  game.label(6, :ridge)
  before = game.work()
  game.conclude()
  expect game.work() == before and game.finding() == some(:unforced(1, 6))
  game.label(4, :ridge)
  expect game.finding() == some(:conclusive(0))
  game.conclude()
  expect game.work() == Work { labels: labels_of("RV.RVV.") }
}
