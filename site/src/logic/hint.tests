import ../making/napkin { Napkin, last_number }
import ./game { Work }
import ./helpers {
  all_partial_labelings, breaks_any_point, labels_of, may_conclude, pattern_of, twin_points,
  with_forced,
}
import ./pattern { Pattern }
import ./puzzle { Puzzle }
import ./rules { Label }

fn game_of(pattern: Pattern, givens: Str, labels: Str) -> Game {
  var game = Game(Puzzle.of(pattern, labels_of(givens)) else panic("not a puzzle"))
  game.restore(Work { labels: labels_of(labels) })
  game
}

fn twin_hint(labels: Str, near: Int) -> Hint? {
  Hint.next(game_of(twin_points(), "R..R.V.", labels), near)
}

test "a hint starts at the point that the player is looking at" {
  expect twin_hint("R..R.V.", 0)
    == :label(Clue { step: Step { crease: 1, label: :valley }, reason: :narrow_wedge(0) })
  expect twin_hint("R..R.V.", 1) is some(:label(next))
    and next.step == Step { crease: 2, label: :valley }
}

test "a hint moves on when nothing more follows there" {
  expect twin_hint("RVVR.V.", 1)
    == :label(Clue { step: Step { crease: 4, label: :valley }, reason: :wedge_cancels(0) })
}

test "a wrong label comes first, even if no point is broken yet" {
  expect twin_hint("R..R.VR", 0)
    == :label(Clue { step: Step { crease: 6, label: :valley }, reason: :mistake })
}

test "a point with no narrow wedge is settled by counting" {
  game = game_of(pattern_of(2, "A2-C2 B1-B3"), "RRR.", "RRR.")
  expect Hint.next(game, 0) is some(:label(next)) and next.reason == :counting(0)
}

test "a finished napkin has no hint" { expect twin_hint("RVVRVVV", 0) is none }

test "where a hint says that a guess will break a rule, following it up does" {
  var game = Game(Napkin { kind: :banquet, number: each(1..=12) }.puzzle()), dead_ends = 0
  while Hint.next(game, 0) is some(hint) {
    if hint is :guess(step) {
      dead_ends += 1
      expect followed_up(game, step.crease, step.label).standings().has(:broken)
      game.label(step.crease, rules.other(step.label))
    } else {
      hint.apply(edit game)
    }
  }

  expect dead_ends > 0
}

// This takes one forced step at a time, as a player would. The claims about `suppose` say nothing
// of what follows from a wrong label, so it doesn't use that, or the loop behind it.
fn followed_up(game: Game, crease: Int, label: rules.Label) -> Game {
  var then = game
  then.label(crease, label)
  loop {
    steps = then.puzzle.pattern.points.filter_map(point => deduction.forced_at(point, then.labels))
    step = steps.first() else return then
    then.label(step.crease, step.label)
  }
}

fn settled_banquet(number: Int) -> Game {
  var game = Game(Napkin { kind: :banquet, number }.puzzle())
  game.restore(Work { labels: deduction.settle(game.puzzle.pattern, game.labels) })
  game
}

// Takes hints to the end of a trial whose guess will break, looking at another point each time. The
// slow model then has to agree to Conclude, and to refuse it without any one label that they added.
fn expect_walk_to_conclude(edit game: Game) {
  (pattern, sure) = (game.puzzle.pattern, game.labels)
  own = game.trial else panic("no trial")
  guess = own.guess else panic("no guess")
  var added = List<Int>()
  while Hint.next(game, added.size * 17 % pattern.points.size) is some(:pencil(next)) {
    expect not added.has(next.step.crease)
    added.push(next.step.crease)
    Hint.pencil(next).apply(edit game)
  }

  pencil = game.trial?.pencil else panic("the trial has ended")
  expect may_conclude(pattern, sure, pencil, guess)
  for crease in added {
    expect not may_conclude(
      pattern,
      sure,
      rules.relabeled(pencil, crease, own.pencil[crease]),
      guess,
    )
  }

  last = Hint.next(game, 0) else panic("no hint")
  expect last is :conclude(_)
  last.apply(edit game)
  expect game.work() == Work { labels: rules.relabeled(sure, guess, game.puzzle.answer[guess]) }
}

test "hints finish every banquet, and pencil nothing that a break doesn't need" {
  set_time_limit(120s)
  var game = settled_banquet(each(1..=last_number)), trials = 0
  while Hint.next(game, 0) is some(hint) {
    expect hint is :label(_) | :guess(_)
    hint.apply(edit game)
    if hint is :guess(_) {
      expect_walk_to_conclude(edit game)
      trials += 1
    }
  }

  expect game.is_solved() and trials > 0
}

test "hints go on from the player's own guess and pencil, and add only what's needed" (
  number: napkin.Number,
  pick: u8,
  scribbles: List<(u8, Bool)>,
) {
  set_time_limit(120s)
  var game = settled_banquet(number)
  (puzzle, sure) = (game.puzzle, game.labels)
  open = List.filled_by(sure.size, at => at).filter(at => sure[at] == :blank)
  doomed = open
    .map(crease => Step { crease, label: rules.other(puzzle.answer[crease]) })
    .filter(step => {
      breaks_any_point(puzzle.pattern, deduction.suppose(puzzle.pattern, sure, step))
    })

  guess = doomed[Int(pick) % doomed.size]
  game.begin_trial()
  game.label(guess.crease, guess.label)
  for (at, is_ridge) in scribbles {
    crease = open[Int(at) % open.size]
    if crease != guess.crease {
      game.label(crease, if is_ridge { :ridge } else { :valley })
    }
  }

  expect_walk_to_conclude(edit game)
}

// Whether the opposite of this label would break a point, by the slow model.
fn is_forced(pattern: Pattern, known: [Label], step: Step) -> Bool {
  known[step.crease] == :blank
    and breaks_any_point(pattern, rules.relabeled(known, step.crease, rules.other(step.label)))
}

fn expect_first_that_applies(game: Game, pencil: [Label], guess: Int) {
  (pattern, answer) = (game.puzzle.pattern, game.puzzle.answer)
  known = with_forced(pattern, game.labels, pencil, guess)
  forced = List
    .filled_by(2 * pencil.size, i => Step { crease: i / 2, label: Label.all[1 + i % 2] })
    .filter(step => is_forced(pattern, known, step) and pencil[step.crease] != step.label)
  hint = Hint.next(game, guess % pattern.points.size) else panic("no hint")
  var then = copy game
  hint.apply(edit then)
  if not rules.extends(answer, game.labels) {
    expect hint is :label(slip) and slip.reason == :mistake
    expect then.trial is none and then.blanks() == game.blanks()
  } else if may_conclude(pattern, game.labels, pencil, guess) {
    expect hint is :conclude(_)
    expect then.work() == Work { labels: rules.relabeled(game.labels, guess, answer[guess]) }
  } else if not forced.is_empty() {
    expect hint is :pencil(next) and forced.has(next.step) and then.labels == game.labels
  } else if game.all_labels() == answer {
    expect hint == :keep and then.is_solved()
  } else {
    expect hint == :rub_out and then.work() == Work { labels: game.labels }
  }
}

test "a hint gives the first that applies, for every way to pencil a napkin's last creases" {
  set_time_limit(120s)
  var game =
    each(settled_banquet(5), first_cocktail("V.RVV.R.R..R"), first_cocktail("V.RVV.R.R..V"))
  sure = game.labels
  open = List.filled_by(sure.size, at => at).filter(at => sure[at] == :blank)
  for labels in all_partial_labelings(open.size) {
    pencil = List.filled_by(sure.size, at => open.find(at).map(i => labels[i]) else Label.blank)
    for guess in open.filter(at => pencil[at] != :blank) {
      game.restore(Work { labels: sure, trial: Trial { pencil, guess } })
      expect_first_that_applies(game, pencil, guess)
    }
  }
}

fn first_cocktail(labels: Str) -> Game {
  var game = Game(Napkin { kind: :cocktail, number: 1 }.puzzle())
  game.restore(Work { labels: labels_of(labels) })
  game
}
