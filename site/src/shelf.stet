// What one tab reads from storage, and writes to it. Each napkin has an entry, which only a move on
// that napkin writes. A tab sees other tabs' writes late, so it would undo them if it wrote more.
import json

import ./drawer { Drawer, Sheet }
import ./logic/game { Game }
import ./logic/puzzle { Puzzle }
import ./making/napkin { Kind, Napkin }
import ./texts { StorageKey, Texts }

// `drawer` is read from `texts`.
pub type Shelf { pub readonly texts: Texts = Texts {}, pub readonly drawer: Drawer = Drawer {} }

pub fn Shelf.new(stored: Map<StorageKey, Text>) -> Shelf {
  var shelf = Shelf {}
  shelf.catch_up(stored)
  shelf
}

// Whether the same is waiting to be written for this napkin in both.
spec fn Shelf.agrees_with(self, other: Shelf, napkin: Napkin) -> Bool {
  @texts.waiting.get(:entry(napkin)) == other.texts.waiting.get(:entry(napkin))
}

pub fn Shelf.mark_written(edit self, key: StorageKey) { @texts.mark_written(key) }

// Takes in what other tabs have written, and returns whether there was anything.
pub fn Shelf.catch_up(edit self, stored: Map<StorageKey, Text>) -> ignorable Bool {
  // What's waiting goes on waiting, unless another tab has written to that very key.
  claim every key: StorageKey {
    is_written = stored.has(key) and stored.get(key) != old @texts.stored.get(key)
    is_written or @texts.waiting.get(key) == old @texts.waiting.get(key)
  }

  if stored == @texts.stored { return false }
  before = replace(edit @texts.stored, stored)
  for key, text in stored {
    if @texts.waiting.has(key) and text != before.get(key) { @give_way(key, text) }
  }

  @drawer = @read_drawer()
  true
}

// What another tab has saved stands over what this one couldn't, unless it's damaged. A napkin that
// was finished here is still done.
fn Shelf.give_way(edit self, key: StorageKey, text: Str) {
  if key is :entry(napkin) {
    theirs = Sheet.read(text, napkin) else return
    if @drawer.is_done(napkin) and not theirs.is_done {
      return @texts.set(key, json.encode(Sheet { ..theirs, is_done: true }))
    }
  }

  @texts.waiting.swap_remove(key)
}

fn Shelf.napkin_at(self, key: StorageKey) -> Napkin? { Napkin.named(try @texts.get(key)) }

fn Shelf.read_drawer(self) -> Drawer {
  earlier = @texts.get(:earlier_save).map(text => Drawer.read(text)) else Drawer {}
  var drawer = earlier
  for (napkin, text) in @texts.entries() {
    is_told = @texts.get(:told(napkin)) == text
    sheet = if is_told { none } else { Sheet.read(text, napkin) }
    if sheet is none and not is_told { drawer.is_salvaged = true }
    drawer.lay(sheet else Sheet.blank(napkin))
  }

  for kind in Kind.all {
    drawer.open(@napkin_at(:latest_of(kind)) else earlier.latest_of(kind))
  }

  drawer.open(@napkin_at(:latest) else earlier.latest())
  drawer
}

// Sets aside what can't be read, and this napkin's work if it doesn't fit. It returns whether there
// was any such damage.
pub fn Shelf.mend(edit self, napkin: Napkin, puzzle: Puzzle) -> Bool {
  claim every other: Napkin { @agrees_with(old self, other) }

  if not @drawer.is_damaged(napkin, puzzle) {
    @name_earlier_sheets()
    return false
  }

  if @texts.get(:earlier_save) is some(text) {
    var earlier = Drawer.read(text)
    if earlier.mend(napkin, puzzle) {
      @texts.set(:earlier_save, json.encode(earlier))
      @texts.set(:unread, text)
    }
  }

  for (owner, text) in @texts.entries() {
    invariant every other: Napkin { @agrees_with(old self, other) }

    is_misfit = owner == napkin and @drawer.has_misfit(napkin, puzzle)
    if (is_misfit or Sheet.read(text, owner) is none) and @texts.get(:told(owner)) != text {
      @texts.set(:told(owner), text)
      @texts.set(:unread, text)
    }
  }

  @drawer = @read_drawer()
  true
}

// The first versions didn't name their sheets, so damage could pass one off as another's.
fn Shelf.name_earlier_sheets(edit self) {
  text = @texts.get(:earlier_save) else return
  if text.contains(`"name"`) { return }
  earlier = Drawer.read(text)
  if earlier.sheets.any(sheet => not sheet.labels.is_empty()) {
    @texts.set(:earlier_save, json.encode(earlier))
  }
}

pub fn Shelf.open(edit self, napkin: Napkin) {
  claim every other: Napkin { @agrees_with(old self, other) }

  if @drawer.latest() == napkin { return }
  @drawer.open(napkin)
  @texts.set(:latest_of(napkin.kind), napkin.name())
  @texts.set(:latest, napkin.name())
}

pub fn Shelf.put(edit self, napkin: Napkin, game: Game) {
  claim every other: Napkin { other == napkin or @agrees_with(old self, other) }

  @open(napkin)
  @drawer.put(napkin, game)
  @texts.set(:entry(napkin), json.encode(@drawer.sheet_of(napkin)))
  @texts.set(:told(napkin), none)
}
