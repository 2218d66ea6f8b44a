import ../logic/game { Game }
import ../logic/grid { Spot }
import ../logic/hint { Hint }
import ../logic/rules { Label }
import ./published

// The creases that touch a spot, as their compass bearings in degrees and their labels. This goes
// by the creases' ends alone, and uses neither the pattern's points nor the code for the rules.
fn rays_at(puzzle: Puzzle, spot: Spot) -> List<(Int, Label)> {
  bearings = [[315, 0, 45], [270, -1, 90], [225, 180, 135]]
  var rays = List<(Int, Label)>()
  for i, crease in puzzle.pattern.creases {
    a = (crease.from.x - spot.x, crease.from.y - spot.y)
    b = (crease.to.x - spot.x, crease.to.y - spot.y)
    if a.0 * b.1 != a.1 * b.0 or a.0 * b.0 + a.1 * b.1 > 0 { continue }
    for (dx, dy) in [a, b].filter(end => end != (0, 0)) {
      expect dx == 0 or dy == 0 or dx.abs() == dy.abs()
      rays.push((bearings[dy.clamp(-1, 1) + 1][dx.clamp(-1, 1) + 1], puzzle.answer[i]))
    }
  }

  rays.sorted_by(ray => ray.0)
}

fn expect_both_rules(rays: [(Int, Label)]) {
  n = rays.size
  wedges = List.filled_by(n, i => (rays[(i + 1) % n].0 - rays[i].0).floor_mod(360))
  expect rays.sum(ray => if ray.1 == :ridge { 1 } else { -1 }).abs() == 2
  expect List.filled_by(n / 2, i => wedges[2 * i]).sum() == 180
  for i, wedge in wedges {
    if wedge < wedges[(i + 1) % n] and wedge < wedges[(i + n - 1) % n] {
      expect rays[i].1 != rays[(i + 1) % n].1
    }
  }
}

fn points_reached_by_arrows(pattern: Pattern) -> Int {
  var reached = Set<Int>(), waiting: List<Int> = [0]
  while waiting.pop() is some(at) {
    if reached.has(at) { continue }
    reached.add(at)
    waiting.extend(
      [0, 2, 4, 6].filter_map(steps => pattern.neighbor(at, grid.Direction.all[steps]))
    )
  }

  reached.size
}

fn expect_hints_reason_to_the_end(puzzle: Puzzle) {
  var game = Game(puzzle)
  while Hint.next(game, 0) is some(hint) {
    match hint {
      :label(clue) if clue.reason is not :told | :mistake => hint.apply(edit game)
      // hint.tests follows each trial to its conclusion.
      :guess(step) => game.label(step.crease, rules.other(step.label))
      else => panic("the hint isn't reasoned")
    }
  }

  expect game.is_solved()
}

// Making 400 napkins takes a while, so this one test checks all that's asked of each.
test "every napkin on offer can be made, and obeys both rules wherever creases touch" {
  set_time_limit(120s)
  kind = Kind.all[each(0..Kind.all.size)]
  for number in 1..=last_number {
    puzzle = Napkin { kind, number }.puzzle()
    expect_hints_reason_to_the_end(puzzle)
    var meetings = 0
    for spot in grid.inner_spots(kind.size) {
      rays = rays_at(puzzle, spot)
      if not rays.is_empty() { expect_both_rules(rays) }
      if rays.size > 2 { meetings += 1 }
    }

    expect deduction.settle(puzzle.pattern, puzzle.givens).has(:blank) == (kind == :banquet)
    expect points_reached_by_arrows(puzzle.pattern) == meetings
    expect meetings == puzzle.pattern.points.size and meetings >= 4
    expect puzzle.givens.count(label => label == :blank) * 3 >= puzzle.givens.size * 2
  }
}

test "a napkin is the same each time, and differs from the next" {
  first = Napkin { kind: :luncheon, number: 1 }
  expect first.puzzle() == first.puzzle()
  expect first.puzzle() != Napkin { ..first, number: 2 }.puzzle()
}

test "every napkin is the one that was published under its number" {
  set_time_limit(120s)
  kind = Kind.all[each(0..Kind.all.size)]
  for number in 1..=last_number {
    napkin = Napkin { kind, number }
    published.expect_same(napkin.name(), published.creases_of(napkin.puzzle()))
    expect Napkin.named(napkin.name()) == napkin
  }
}

test "a banquet napkin is made at the first attempt" {
  set_time_limit(120s)
  for number in 1..=last_number {
    var rng = Napkin { kind: :banquet, number }.rng()
    expect Kind.banquet.attempt(edit rng) is some(puzzle) and has_few_givens(puzzle)
  }
}
