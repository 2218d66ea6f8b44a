// What one tab reads from storage, and writes to it. Each napkin has an entry, which only a move on
// that napkin writes. A tab sees other tabs' writes late, so it would undo them if it wrote more.
//
// An earlier save, if the player has one, lies under the entries. It gives its work to napkins that
// have no entry, and its done marks to all.
import json

import ./drawer { Drawer, Sheet }
import ./earlier_save
import ./logic/game { Game }
import ./logic/puzzle { Puzzle }
import ./making/napkin { Kind, Napkin }
import ./texts { StorageKey, Texts }

// `drawer` is read from `texts`. `has_unreadable` says that some text couldn't be read, and hasn't
// been set aside yet.
pub type Shelf {
  pub readonly texts: Texts = Texts {},
  pub readonly drawer: Drawer = Drawer {},
  has_unreadable: Bool = false,
}

pub fn Shelf.new(stored: Map<StorageKey, Text>) -> Shelf {
  var shelf = Shelf {}
  shelf.catch_up(stored)
  shelf
}

// The sheet that an entry gives its napkin, which is blank once the entry has been set aside. It's
// none for damage that the player has yet to hear of.
fn sheet_in(texts: Texts, napkin: Napkin, entry: Text) -> Sheet? {
  if texts.get(:told(napkin)) == entry { Sheet.blank(napkin) } else { Sheet.read(entry, napkin) }
}

fn napkin_at(texts: Texts, key: StorageKey) -> Napkin? { Napkin.named(try texts.get(key)) }

// Returns the drawer, and whether some text couldn't be read.
fn read_drawer(texts: Texts) -> (Drawer, Bool) {
  earlier = earlier_save.read(texts)
  under = earlier.drawer()
  var drawer = under, has_unreadable = earlier.is_salvaged
  for (napkin, entry) in texts.entries() {
    sheet = sheet_in(texts, napkin, entry)
    if sheet is none { has_unreadable = true }
    drawer.lay(sheet else Sheet.blank(napkin))
  }

  for kind in Kind.all {
    drawer.open(napkin_at(texts, :latest_of(kind)) else under.latest_of(kind))
  }

  drawer.open(napkin_at(texts, :latest) else under.latest())
  (drawer, has_unreadable)
}

// Whether the same is waiting to be written for this napkin in both.
spec fn Shelf.agrees_with(self, other: Shelf, napkin: Napkin) -> Bool {
  @texts.waiting.get(:entry(napkin)) == other.texts.waiting.get(:entry(napkin))
}

pub fn Shelf.open(edit self, napkin: Napkin) {
  claim every other: Napkin { @agrees_with(old self, other) }

  if @drawer.latest() == napkin { return }
  @drawer.open(napkin)
  @texts.set(:latest_of(napkin.kind), napkin.name())
  @texts.set(:latest, napkin.name())
}

pub fn Shelf.put(edit self, napkin: Napkin, game: Game) {
  claim every other: Napkin { other == napkin or @agrees_with(old self, other) }

  @open(napkin)
  @drawer.put(napkin, game)
  @texts.set(:entry(napkin), json.encode(@drawer.sheet_of(napkin)))
  @texts.set(:told(napkin), none)
}

pub fn Shelf.mark_written(edit self, key: StorageKey) { @texts.mark_written(key) }

// Takes in what other tabs have written, and returns whether there was anything.
pub fn Shelf.catch_up(edit self, stored: Map<StorageKey, Text>) -> ignorable Bool {
  // What's waiting goes on waiting, unless another tab has written to that very key.
  claim every key: StorageKey {
    is_written = stored.has(key) and stored.get(key) != old @texts.stored.get(key)
    is_written or @texts.waiting.get(key) == old @texts.waiting.get(key)
  }

  if stored == @texts.stored { return false }
  before = replace(edit @texts.stored, stored)
  for key, text in stored {
    if @texts.waiting.has(key) and text != before.get(key) {
      give_way(edit @texts, key, text, @drawer)
    }
  }

  (@drawer, @has_unreadable) = read_drawer(@texts)
  true
}

// What another tab has saved stands over what this one couldn't, unless it's damaged. A napkin that
// was finished here is still done.
fn give_way(edit texts: Texts, key: StorageKey, text: Str, ours: Drawer) {
  if key is :entry(napkin) {
    theirs = Sheet.read(text, napkin) else return
    if ours.is_done(napkin) and not theirs.is_done {
      return texts.set(key, json.encode(Sheet { ..theirs, is_done: true }))
    }
  }

  texts.waiting.swap_remove(key)
}

pub fn Shelf.is_damaged(self, napkin: Napkin, puzzle: Puzzle) -> Bool {
  @has_unreadable or @drawer.has_misfit(napkin, puzzle)
}

// Sets aside what can't be read, and this napkin's work if it doesn't fit. It returns whether there
// was any such damage.
pub fn Shelf.mend(edit self, napkin: Napkin, puzzle: Puzzle) -> Bool {
  claim result == (old self).is_damaged(napkin, puzzle)
  claim every other: Napkin { @agrees_with(old self, other) }

  if not @is_damaged(napkin, puzzle) { return false }
  earlier_save.mend(edit @texts, napkin, puzzle)
  set_entries_aside(
    edit @texts,
    misfit: if @drawer.has_misfit(napkin, puzzle) { napkin } else { none },
  )
  (@drawer, @has_unreadable) = read_drawer(@texts)
  true
}

// Sets aside each entry that can't be read, and that of the napkin whose work doesn't fit, if any.
fn set_entries_aside(edit texts: Texts, misfit: Napkin?) {
  for (napkin, entry) in texts.entries() {
    is_damaged = napkin == misfit or Sheet.read(entry, napkin) is none
    if is_damaged and texts.get(:told(napkin)) != entry {
      texts.set(:told(napkin), entry)
      texts.set(:unread, entry)
    }
  }
}

pub fn Shelf.name_earlier_sheets(edit self) {
  claim every other: Napkin { @agrees_with(old self, other) }

  earlier_save.name_sheets(edit @texts)
}
