import ../making/napkin { Napkin }
import ./forcing
import ./game { Work }
import ./helpers { all_partial_labelings, foldable_points, labels_of, pattern_of, twin_points }
import ./puzzle { Puzzle }

fn game_of(pattern: Pattern, givens: Str, labels: Str) -> Game {
  var game = Game(Puzzle.of(pattern, labels_of(givens)) else panic("not a puzzle"))
  game.restore(Work { labels: labels_of(labels) })
  game
}

fn twin_hint(labels: Str, near: Int) -> Hint? {
  Hint.next(game_of(twin_points(), "R..R.V.", labels), near)
}

test "a hint starts at the point that the player is looking at" {
  expect twin_hint("R..R.V.", 0)
    == Hint { step: Step { crease: 1, label: :valley }, reason: :narrow_wedge(0) }
  expect twin_hint("R..R.V.", 1)?.step == Step { crease: 2, label: :valley }
}

test "a hint moves on when nothing more follows there" {
  expect twin_hint("RVVR.V.", 1)
    == Hint { step: Step { crease: 4, label: :valley }, reason: :wedge_cancels(0) }
}

test "a wrong label comes first, even if no point is broken yet" {
  expect twin_hint("R..R.VR", 0)
    == Hint { step: Step { crease: 6, label: :valley }, reason: :mistake }
}

test "a point with no narrow wedge is settled by counting" {
  expect Hint.next(game_of(pattern_of(2, "A2-C2 B1-B3"), "RRR.", "RRR."), 0)?.reason == :counting(0)
}

// Whether what the head waiter says for this reason is true. It uses none of the code for the
// rules.
fn is_true_reason(
  reason: Reason,
  wedges: [Int],
  here: [rules.Label],
  i: Int,
  label: rules.Label,
) -> Bool {
  n = wedges.size
  narrow = List
    .filled_by(n, it => it)
    .filter(it => wedges[it] < min(wedges[(it + 1) % n], wedges[(it + n - 1) % n]))
  opposite = (if label == :ridge { rules.Label.valley } else { rules.Label.ridge })
  match (reason, narrow) {
    // The wedge's other side already has the other label.
    (:narrow_wedge(_), [w]) =>
      (i == w and here[(w + 1) % n] == opposite) or (i == (w + 1) % n and here[w] == opposite)
    // There are just two other creases, and this is the one without the label yet.
    (:wedge_cancels(_), [w]) => n == 4
      and ((i == (w + 2) % 4 and here[(w + 3) % 4] == label)
        or (i == (w + 3) % 4 and here[(w + 2) % 4] == label))
    // With the other label, no way of filling the rest leaves the counts two apart.
    (:counting(_), []) => {
      lead = here.count(it => it == opposite) + 1 - here.count(it => it == label)
      rest = here.count(it => it == :blank) - 1
      every more in 0..=rest { (lead + more - (rest - more)).abs() != 2 }
    }
    else => false
  }
}

test "a reason at one point is true, for every kind of point and every way to label it" {
  points = foldable_points()
  expect points.size == 31
  for point in points {
    var hints = 0
    for labels in all_partial_labelings(point.creases.size) {
      if forcing.is_broken(point, labels) { continue }

      // In a trial, a hint may give any of the labels that a point forces, and not just the first.
      for i, crease in point.creases {
        for label in [rules.Label.ridge, :valley] {
          if labels[crease] != :blank or not forcing.forces(point, labels, Step { crease, label }) {
            continue
          }

          expect is_true_reason(
            reason_at(0, point, crease),
            point.wedges,
            point.labels(labels),
            i,
            label,
          )
          hints += 1
        }
      }
    }

    expect hints > 0
  }
}

test "a finished napkin has no hint" { expect twin_hint("RVVRVVV", 0) is none }

test "where a hint says that the other label breaks a rule, following it up does" {
  var game = Game(Napkin { kind: :banquet, number: each(1..=12) }.puzzle()), dead_ends = 0
  while Hint.next(game, 0) is some(hint) {
    if hint.reason == :dead_end {
      dead_ends += 1
      then = followed_up(game, hint.step.crease, rules.other(hint.step.label))
      expect then.standings().has(:broken)
    }

    game.label(hint.step.crease, hint.step.label)
  }

  expect dead_ends > 0
}

// This takes one forced step at a time, as a player would. The claims about `suppose` say nothing
// of what follows from a wrong label, so it doesn't use that, or the loop behind it.
fn followed_up(game: Game, crease: Int, label: rules.Label) -> Game {
  var then = game
  then.label(crease, label)
  loop {
    steps = then.puzzle.pattern.points.filter_map(point => deduction.forced_at(point, then.labels))
    step = steps.first() else return then
    then.label(step.crease, step.label)
  }
}
