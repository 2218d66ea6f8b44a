// The game that's on the table, and all that the player can do to it.
import widgets/toasts

import ./logic/game { Game }
import ./logic/rules { Label }
import ./making/napkin { Napkin }

pub var current = Game(Napkin { kind: :cocktail, number: 1 }.puzzle())

pub live pattern = @current.puzzle.pattern
pub live standings = @current.standings()
pub live is_solved = @current.is_solved()

table next_label(label: Label, is_backward: Bool) -> Label {
  :blank  | false => :ridge
  :ridge  | false => :valley
  :blank  | true  => :valley
  :valley | true  => :ridge
  _       | _     => :blank
}

pub fn cycle(crease: Int, is_backward: Bool = false) {
  if @is_solved { return }
  if @current.is_given(crease) {
    toasts.show("That crease is pinned. It was labeled before you began.")
    return
  }

  @current.label(crease, next_label(@current.labels[crease], is_backward))
}
