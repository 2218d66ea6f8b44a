// A puzzle, and the labels that the player has put on it so far.
import ./puzzle { Puzzle }
import ./rules { Label, extends, relabeled }
import ./standing { Standing }

pub type Game { pub readonly puzzle: Puzzle, pub readonly labels: List<Label> }
  // A starting label never changes.
  claim extends(@labels, @puzzle.givens)

pub fn Game.new(puzzle: Puzzle) -> Game {
  claim identical(result.puzzle, puzzle) and result.labels == puzzle.givens

  Game { puzzle, labels: puzzle.givens }
}

pub fn Game.is_given(self, crease: Int) -> Bool { @puzzle.givens[crease] != :blank }

pub fn Game.label(edit self, crease: Int, label: Label) {
  claim identical(@puzzle, old @puzzle)
  claim @labels
    == if @puzzle.givens[crease] != :blank {
      old @labels
    } else {
      relabeled(old @labels, crease, label)
    }

  if not @is_given(crease) { @labels[crease] = label }
}

pub fn Game.start_over(edit self) {
  claim identical(@puzzle, old @puzzle) and @labels == @puzzle.givens

  @labels = @puzzle.givens
}

// Puts back labels from earlier. If they don't fit this puzzle, it starts over instead.
pub fn Game.restore(edit self, labels: [Label]) {
  claim never panics
  spec givens = old @puzzle.givens
  spec fits = labels.size == givens.size
    and every at, given in givens { given == :blank or labels[at] == given }
  claim identical(@puzzle, old @puzzle)
  claim if fits { @labels == labels } else { @labels == @puzzle.givens }

  if extends(labels, @puzzle.givens) { @labels = labels } else { @start_over() }
}

pub fn Game.is_untouched(self) -> Bool { @labels == @puzzle.givens }

pub fn Game.blanks(self) -> Int { @labels.count(label => label == :blank) }

pub fn Game.standings(self) -> List<Standing> {
  claim never panics except ["deep recursion"]
  claim terminates
  claim result.size == @puzzle.pattern.points.size
  claim every at, point in @puzzle.pattern.points {
    result[at] == Standing.of(point.wedges, point.labels(@labels))
  }

  // A player who has made no mistake never sees a "!".
  claim if extends(@puzzle.answer, @labels) {
    every standing in result { standing is :open | :flat }
  }

  // Every point has its tick at the finish, and a napkin that's full but wrong has a "!" to find.
  claim if @labels == @puzzle.answer {
    every standing in result { standing == :flat }
  }

  claim if not @labels.has(:blank) and @labels != @puzzle.answer { result.has(:broken) }

  prove @labels.size == @puzzle.pattern.creases.size
  prove every point in @puzzle.pattern.points {
    every crease in point.creases { 0 <= crease < @labels.size }
  }

  // The answer is a way to fill each point's blanks, so none of them is past saving.
  prove if extends(@puzzle.answer, @labels) {
    every point in @puzzle.pattern.points {
      extends(point.labels(@puzzle.answer), point.labels(@labels))
        and (point.labels(@labels).has(:blank)
          or point.labels(@labels) == point.labels(@puzzle.answer))
    }
  }

  prove if not @labels.has(:blank) and @labels != @puzzle.answer {
    not @puzzle.pattern.is_solved_by(@labels)
  }

  @puzzle.pattern.points.map(point => Standing.of(point.wedges, point.labels(@labels)))
}

// This goes by the rules, and doesn't peek at the answer.
pub fn Game.is_solved(self) -> Bool {
  claim never panics
  claim result == (@labels == @puzzle.answer)
  claim if result { @puzzle.pattern.folds_flat_at_each_point(@labels) }

  @puzzle.pattern.is_solved_by(@labels)
}
