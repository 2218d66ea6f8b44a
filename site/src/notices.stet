// The notices that the page shows, and how long each stays.
import widgets/toasts

// A warning doesn't time out, since it may come in a tab that isn't looked at until later.
fn warn(words: Str) { toasts.show(words, kind: :warning, duration: 0s) }

// This waits until the warning has gone, and returns whether its button was pressed.
fn warn_with_button(words: Str, button: Str) -> Bool {
  await toasts.show_with_button(words, button, kind: :warning, duration: 0s)
}

pub fn tell_of_damaged_save() {
  warn("Some saved work couldn’t be read, so that part starts afresh.")
}

pub fn tell_of_damaged_link() { warn("That link was damaged, so its labels weren’t used.") }

pub fn offer_to_save_again() -> Bool {
  await warn_with_button("Your changes couldn't be saved on this device.", "Try again")
}

pub fn offer_to_undo_link() -> Bool {
  await warn_with_button("The link replaced your work. Undo brings it back.", "Undo it")
}

const moment = 3s

pub fn tell_of_copied_link() {
  toasts.show("Link copied.", kind: :success, duration: moment)
}

// Why a crease can't be labeled.
pub table Lock | words: Str {
  pinned       | "That crease is pinned. It was labeled before you began."
  sure         | "That label is sure. It can’t be changed until the trial ends."
}

var being_explained = Set<Lock>()

// A lock isn't explained again until its notice has gone, so that a double click doesn't show two.
pub action explain(lock: Lock) {
  overlap if running

  if @being_explained.has(lock) { return }
  @being_explained.add(lock)
  toasts.show(lock.words, duration: moment)
  await sleep(moment)
  @being_explained.swap_remove(lock)
}
