// The napkins on offer. A kind and a number always make the same puzzle, so none is stored.
import json { Json }
import random { Rng }

import ../logic/deduction
import ./design { design }
import ./givens
import ../logic/pattern { Pattern }
import ../logic/puzzle { Puzzle }

pub const last_number = 100

pub table Kind | title: Str | size: Int | least_points: Int | most_points: Int {
  cocktail     | "Cocktail" | 4         | 4                 | 8
  luncheon     | "Luncheon" | 6         | 11                | 18
  dinner       | "Dinner"   | 8         | 22                | 33
  banquet      | "Banquet"  | 10        | 32                | 48
}

pub Kind is Json

pub type Number = Int where 1 <= it <= last_number

pub data Napkin { kind: Kind, number: Number }
pub Napkin is Json

// A name such as "dinner-7", for the page's address.
pub fn Napkin.name(self) -> Text { "{@kind.name}-{@number}" }

pub fn Napkin.named(name: Str) -> Napkin? {
  (kind, some(number)) = name.cut('-') else return none
  Napkin { kind: try Kind.from_name(kind), number: try Number.of(try number.to_int()) }
}

// The first number comes after the last.
pub fn Napkin.moved(self, places: Int) -> Napkin {
  Napkin { ..self, number: (@number - 1 + places).floor_mod(last_number) + 1 }
}

// Whether every crease reaches an inner point, and all of those are joined by creases.
fn is_one_piece(pattern: Pattern) -> Bool {
  var reached = Set<Int>(), waiting: List<Int> = [0]
  while waiting.pop() is some(crease) {
    if reached.has(crease) { continue }
    reached.add(crease)
    for at in pattern.ends[crease] { waiting.extend(pattern.points[at].creases) }
  }

  reached.size == pattern.creases.size
}

// The brief has only a few creases labeled at the start, which is taken to mean a third at most.
fn has_few_givens(puzzle: Puzzle) -> Bool {
  puzzle.givens.count(label => label != :blank) * 3 <= puzzle.givens.size
}

fn Kind.attempt(self, edit rng: Rng) -> Puzzle? {
  claim if result is some(puzzle) {
    puzzle.pattern.size == @size and puzzle.pattern.points.size >= 4
  }

  pattern = try design(@size, edit rng)
  if not (@least_points <= pattern.points.size <= @most_points and is_one_piece(pattern)) {
    return none
  }

  plain = givens.trimmed(try givens.enough(pattern, edit rng), it => deduction.settle(pattern, it))
  if self != :banquet { return Puzzle.of(pattern, plain) }

  // A banquet napkin has so few labels that single points no longer settle it.
  fewer = givens.trimmed(plain, it => deduction.deduce(pattern, it))
  if fewer == plain { none } else { Puzzle.of(pattern, fewer) }
}

// Only about one attempt in 55 makes a banquet napkin, which kept the page waiting for a second
// or more. These are the first seeds whose first attempt works. Any others would only be slower.
const banquet_seeds = [
  28, 43, 178, 201, 393, 412, 520, 576, 639, 640, 646, 652, 703, 795, 905, 915, 955, 1005, 1036,
  1131, 1135, 1193, 1300, 1314, 1332, 1432, 1466, 1481, 1505, 1669, 1698, 1771, 1786, 1813, 1857,
  1944, 2207, 2326, 2333, 2581, 2604, 2621, 2717, 2783, 2804, 2895, 3089, 3100, 3110, 3221, 3244,
  3316, 3334, 3344, 3345, 3346, 3354, 3439, 3452, 3529, 3642, 3855, 3856, 3964, 3980, 3987, 4011,
  4014, 4074, 4077, 4110, 4271, 4319, 4323, 4326, 4370, 4384, 4412, 4421, 4473, 4548, 4560, 4623,
  4673, 4687, 4695, 4757, 4875, 4888, 4955, 5117, 5119, 5125, 5172, 5216, 5372, 5480, 5538, 5666,
  5720,
]

fn Napkin.rng(self) -> Rng {
  random.stream(if @kind == :banquet { banquet_seeds[@number - 1] } else { @number }, Int(@kind))
}

// No napkin on offer takes more than 51, so only a bug could use these up.
const most_attempts = 1000

pub fn Napkin.puzzle(self) -> Puzzle {
  claim result.pattern.size == @kind.size and result.pattern.points.size >= 4
  claim result.givens.count(label => label != :blank) * 3 <= result.pattern.creases.size

  var rng = @rng()
  for _ in 0..most_attempts {
    if @kind.attempt(edit rng) is some(puzzle) and has_few_givens(puzzle) { return puzzle }
  }

  panic("no attempt made {@name()}")
}
