import ../making/napkin { Napkin }
import ./standing
import ./helpers {
  all_partial_labelings, breaks_any_point, breaks_point, labels_of, may_conclude, with_forced,
}

// Returns the finding, once it has been compared with the slow model's.
fn checked_finding(pattern: Pattern, sure: [Label], pencil: [Label], guess: Int) -> Finding {
  trial = Trial { pencil, guess }
  finding = trial.finding(pattern, sure)
  known = with_forced(pattern, sure, pencil, guess)
  expect (finding is :conclusive(_)) == may_conclude(pattern, sure, pencil, guess)
  expect (finding is :broken_anyway(_)) == breaks_any_point(pattern, sure)
  expect (finding is :no_break) == not breaks_any_point(pattern, trial.over(sure))
  match finding {
    :no_break => {}
    :conclusive(at) => expect breaks_point(pattern.points[at], known)
    :broken_anyway(at) => expect breaks_point(pattern.points[at], sure)
    :unforced(at, crease) => {
      expect breaks_point(pattern.points[at], trial.over(sure))
      expect pattern.points[at].creases.has(crease)
      expect pencil[crease] != :blank and known[crease] == :blank
    }
  }

  finding
}

// The sure labels are right, then wrong without a break, and then they break C2.
test "every way to pencil the first napkin's last six creases is judged as the model judges it" {
  set_time_limit(120s)
  pattern = Napkin { kind: :cocktail, number: 1 }.puzzle().pattern
  sure = labels_of(each("V.RVV.R.R...", "V.RVV.R.R..V", "R.RVV.R.R..."))
  open = List.filled_by(sure.size, at => at).filter(at => sure[at] == :blank)
  for labels in all_partial_labelings(open.size) {
    pencil = List.filled_by(sure.size, at => open.find(at).map(i => labels[i]) else Label.blank)
    for guess in open.filter(at => pencil[at] != :blank) {
      _ = checked_finding(pattern, sure, pencil, guess)
    }
  }
}

// The pencil is what a guess forces, whole or with one crease left out, so chains are long and have
// gaps.
test "long chains of pencil on a banquet napkin are judged as the model judges them" {
  set_time_limit(120s)
  puzzle = Napkin { kind: :banquet, number: each(1..=6) }.puzzle()
  sure = deduction.settle(puzzle.pattern, puzzle.givens)
  var conclusive = 0, unforced = 0
  for guess, label in puzzle.answer {
    if sure[guess] != :blank { continue }
    then =
      deduction.suppose(puzzle.pattern, sure, Step { crease: guess, label: rules.other(label) })
    chain = List.filled_by(sure.size, at => if sure[at] == :blank { then[at] } else { Label.blank })
    gaps = List.filled_by(chain.size, at => at).filter(at => chain[at] != :blank and at != guess)
    for pencil in [chain]
        + gaps[..min(gaps.size, 4)].map(gap => rules.relabeled(chain, gap, :blank)) {
      finding = checked_finding(puzzle.pattern, sure, pencil, guess)
      if finding is :conclusive(_) { conclusive += 1 }
      if finding is :unforced(_, _) { unforced += 1 }
    }
  }

  expect conclusive > 0 and unforced > 0
}

test "a jam isn't a break" {
  pattern = helpers.pattern_of(2, "B1-B2 C1-B2 C2-B2 A3-B2")
  pencil = labels_of("RRRV")
  point = pattern.points[0]
  expect standing.Standing.of(point.wedges, point.labels(pencil)) == :jammed
  expect checked_finding(pattern, labels_of("RRR."), labels_of("...V"), 3) == :no_break
}
