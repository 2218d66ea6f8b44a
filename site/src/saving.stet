// When the page reads and writes the browser's storage, and when it warns that it couldn't. What's
// read and written is up to the shelf.
import storage

import ./notices
import ./play
import ./shelf { Shelf }
import ./texts { StorageKey, key_prefix }

pub var saved = Shelf(read_storage())
live other_tabs = storage.watch(key_prefix, on.outside_change: follow_other_tab())

fn read_storage() -> Map<StorageKey, Text> {
  Map.of_pairs(
    Storage.keys(:local)
      .filter_map(name => (try StorageKey.named(name), try Storage.get(:local, name)))
  )
}

fn catch_up() {
  if @saved.catch_up(read_storage()) { report(:some_saved) }
}

fn follow_other_tab() {
  catch_up()
  play.show_saved_work()
}

pub type Occasion = move | napkin_opened | damage_seen | try_again

// Every save goes through here, so that none writes over damage without a word. Whatever the
// occasion, it mends any damage and writes all that's waiting.
pub fn save(occasion: Occasion) {
  catch_up()
  if @saved.mend(play.on_table, play.current.puzzle) {
    notices.tell_of_damaged_save()
  } else {
    @saved.name_earlier_sheets()
  }

  match occasion {
    :move => @saved.put(play.on_table, play.current)
    :napkin_opened => @saved.open(play.on_table)
    :damage_seen | :try_again => {}
  }

  write_waiting()
  play.show_saved_work()
}

// Damage is mended as soon as it's seen, so that the player isn't told again at the next visit.
task mend_damage {
  run while @saved.is_damaged(play.on_table, play.current.puzzle)

  save(:damage_seen)
}

// Work has the first call on any room. Damaged text has the last, and waits for it without a word.
fn write_waiting() {
  keys = @saved.texts.waiting.keys().sorted_by(key => (key is not :entry(_), key == :unread))
  for key in keys {
    if not Storage.set(:local, key.name(), @saved.texts.waiting[key]) { continue }
    @saved.mark_written(key)
    if key is :entry(_) { report(:some_saved) }
  }

  report(if @saved.texts.waiting.all((key, _) => key == :unread) { :all_saved } else { :failed })
}

// `some_saved` means that this tab has written an entry, or another tab has written anything.
type Outcome = all_saved | some_saved | failed

var last_outcome = Outcome.all_saved

// This is rule 13 in README.md. The player is warned of the first failure since saving last worked,
// and the warning goes once nothing is left unsaved.
fn report(outcome: Outcome) {
  if outcome == :failed and @last_outcome != :failed { warn_of_failure() }
  if outcome == :all_saved { warn_of_failure.stop() }
  @last_outcome = outcome
}

action warn_of_failure() {
  skip if running

  while await notices.offer_to_save_again() { save(:try_again) }
}
