// What the toolbar's buttons and the keyboard can ask for.
import widgets/shortcuts

import ./logic/grid { Direction }
import ./play

pub type Command =
  | hint
  | try_it
  | rub_out
  | keep
  | conclude
  | undo
  | redo
  | move(Direction)
  | cycle_spoke(Int)

fn bind(id: Command, label: Str, keys: shortcuts.Keys) -> shortcuts.Command<Command> {
  shortcuts.Command { id, label, keys }
}

pub fn named_keys() -> List<shortcuts.Command<Command>> {
  [
    bind(:hint, "Get a hint, and again to take it", "h"),
    bind(:try_it, "Try it, in pencil", "t"),
    bind(:rub_out, "Rub out the pencil", "r"),
    bind(:keep, "Keep the pencil", "k"),
    bind(:conclude, "Conclude that the guess is wrong", "c"),
    bind(:undo, "Undo", "mod+z"),
    bind(:redo, "Redo", "mod+shift+z"),
  ]
}

pub fn all_keys() -> List<shortcuts.Command<Command>> {
  arrows = [
    bind(:move(:north), "Point above", "up"),
    bind(:move(:south), "Point below", "down"),
    bind(:move(:west), "Point to the left", "left"),
    bind(:move(:east), "Point to the right", "right"),
  ]
  named_keys() + arrows + List.filled_by(8, i => bind(:cycle_spoke(i), "Crease {i + 1}", "{i + 1}"))
}

// Whether a command runs again while its key is held. Hints that did would give the napkin away.
table repeats(command: Command) -> Bool {
  :undo or :redo or :move(_)                => true
  :hint or :cycle_spoke(_)                  => false
  :try_it or :rub_out or :keep or :conclude => false
}

pub fn run(command: Command, is_repeat: Bool) {
  if is_repeat and not repeats(command) { return }
  match command {
    :undo => play.undo_step()
    :redo => play.redo_step()
    :hint => play.ask_for_hint()
    :try_it => play.begin_trial()
    :rub_out => play.rub_out()
    :keep => play.keep()
    :conclude => play.conclude()
    :move(direction) => play.move_selection(direction)
    :cycle_spoke(spoke) => play.cycle_spoke(spoke)
  }
}
