import ../making/napkin { Napkin, last_number }
import ./game { Work }
import ./helpers { all_partial_labelings, breaks_any_point, labels_of, may_conclude, with_forced }

fn settled_banquet(number: Int) -> Game {
  var game = Game(Napkin { kind: :banquet, number }.puzzle())
  game.restore(Work { labels: deduction.settle(game.puzzle.pattern, game.labels) })
  game
}

// Takes hints to the end of a trial whose guess will break, looking at another point each time. The
// slow model then has to agree to Conclude, and to refuse it without any one label that they added.
fn expect_walk_to_conclude(edit game: Game) {
  (pattern, sure) = (game.puzzle.pattern, game.labels)
  own = game.trial else panic("no trial")
  guess = own.guess else panic("no guess")
  var added = List<Int>()
  while Advice.next(game, added.size * 17 % pattern.points.size) is some(:pencil(next)) {
    expect not added.has(next.step.crease)
    added.push(next.step.crease)
    Advice.pencil(next).apply(edit game)
  }

  pencil = game.trial?.pencil else panic("the trial has ended")
  expect may_conclude(pattern, sure, pencil, guess)
  for crease in added {
    expect not may_conclude(
      pattern,
      sure,
      rules.relabeled(pencil, crease, own.pencil[crease]),
      guess,
    )
  }

  last = Advice.next(game, 0) else panic("no hint")
  expect last is :conclude(_)
  last.apply(edit game)
  expect game.work() == Work { labels: rules.relabeled(sure, guess, game.puzzle.answer[guess]) }
}

test "hints finish every banquet, and pencil nothing that a break doesn't need" {
  set_time_limit(120s)
  var game = settled_banquet(each(1..=last_number)), trials = 0
  while Advice.next(game, 0) is some(advice) {
    expect advice is :label(_) | :guess(_)
    advice.apply(edit game)
    if advice is :guess(_) {
      expect_walk_to_conclude(edit game)
      trials += 1
    }
  }

  expect game.is_solved() and trials > 0
}

test "hints go on from the player's own guess and pencil, and add only what's needed" (
  number: napkin.Number,
  pick: u8,
  scribbles: List<(u8, Bool)>,
) {
  set_time_limit(120s)
  var game = settled_banquet(number)
  (puzzle, sure) = (game.puzzle, game.labels)
  open = List.filled_by(sure.size, at => at).filter(at => sure[at] == :blank)
  doomed = open
    .map(crease => Step { crease, label: rules.other(puzzle.answer[crease]) })
    .filter(step => {
      breaks_any_point(puzzle.pattern, deduction.suppose(puzzle.pattern, sure, step))
    })

  guess = doomed[Int(pick) % doomed.size]
  game.begin_trial()
  game.label(guess.crease, guess.label)
  for (at, is_ridge) in scribbles {
    crease = open[Int(at) % open.size]
    if crease != guess.crease {
      game.label(crease, if is_ridge { :ridge } else { :valley })
    }
  }

  expect_walk_to_conclude(edit game)
}

// Whether the opposite of this label would break a point, by the slow model.
fn is_forced(pattern: Pattern, known: [Label], step: Step) -> Bool {
  known[step.crease] == :blank
    and breaks_any_point(pattern, rules.relabeled(known, step.crease, rules.other(step.label)))
}

fn expect_first_that_applies(game: Game, pencil: [Label], guess: Int) {
  (pattern, answer) = (game.puzzle.pattern, game.puzzle.answer)
  known = with_forced(pattern, game.labels, pencil, guess)
  forced = List
    .filled_by(2 * pencil.size, i => Step { crease: i / 2, label: Label.all[1 + i % 2] })
    .filter(step => is_forced(pattern, known, step) and pencil[step.crease] != step.label)
  advice = Advice.next(game, guess % pattern.points.size) else panic("no hint")
  var then = copy game
  advice.apply(edit then)
  if not rules.extends(answer, game.labels) {
    expect advice is :label(slip) and slip.reason == :mistake
    expect then.trial is none and then.blanks() == game.blanks()
  } else if may_conclude(pattern, game.labels, pencil, guess) {
    expect advice is :conclude(_)
    expect then.work() == Work { labels: rules.relabeled(game.labels, guess, answer[guess]) }
  } else if not forced.is_empty() {
    expect advice is :pencil(next) and forced.has(next.step) and then.labels == game.labels
  } else if game.all_labels() == answer {
    expect advice == :keep and then.is_solved()
  } else {
    expect advice == :rub_out and then.work() == Work { labels: game.labels }
  }
}

test "a hint gives the first that applies, for every way to pencil a napkin's last creases" {
  set_time_limit(120s)
  var game =
    each(settled_banquet(5), first_cocktail("V.RVV.R.R..R"), first_cocktail("V.RVV.R.R..V"))
  sure = game.labels
  open = List.filled_by(sure.size, at => at).filter(at => sure[at] == :blank)
  for labels in all_partial_labelings(open.size) {
    pencil = List.filled_by(sure.size, at => open.find(at).map(i => labels[i]) else Label.blank)
    for guess in open.filter(at => pencil[at] != :blank) {
      game.restore(Work { labels: sure, trial: Trial { pencil, guess } })
      expect_first_that_applies(game, pencil, guess)
    }
  }
}

fn first_cocktail(labels: Str) -> Game {
  var game = Game(Napkin { kind: :cocktail, number: 1 }.puzzle())
  game.restore(Work { labels: labels_of(labels) })
  game
}
