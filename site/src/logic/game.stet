// A puzzle, and the labels that the player has put on it so far.
import ./puzzle { Puzzle }
import ./rules { Label, extends, relabeled }
import ./standing { Standing }

pub type Game { pub readonly puzzle: Puzzle, pub readonly labels: List<Label> }
  // A starting label never changes.
  claim extends(@labels, @puzzle.givens)

pub fn Game.new(puzzle: Puzzle) -> Game { Game { puzzle, labels: puzzle.givens } }

pub fn Game.is_given(self, crease: Int) -> Bool { @puzzle.givens[crease] != :blank }

pub fn Game.label(edit self, crease: Int, label: Label) {
  claim identical(@puzzle, old @puzzle)
  claim @labels
    == if @is_given(crease) { old @labels } else { relabeled(old @labels, crease, label) }

  if not @is_given(crease) { @labels[crease] = label }
}

pub fn Game.start_over(edit self) { @labels = @puzzle.givens }

// Puts back labels from earlier. If they don't fit this puzzle, it starts over instead.
pub fn Game.restore(edit self, labels: [Label]) {
  if extends(labels, @puzzle.givens) { @labels = labels } else { @start_over() }
}

pub fn Game.is_untouched(self) -> Bool { @labels == @puzzle.givens }

pub fn Game.blanks(self) -> Int { @labels.count(label => label == :blank) }

pub fn Game.standings(self) -> List<Standing> {
  @puzzle.pattern.points.map(point => Standing.of(point.wedges, point.labels(@labels)))
}

// This goes by the rules, and doesn't peek at the answer.
pub fn Game.is_solved(self) -> Bool {
  claim result == (@labels == @puzzle.answer)
  claim if result { @puzzle.pattern.folds_flat_at_each_point(@labels) }

  @puzzle.pattern.is_solved_by(@labels)
}
