// What one tab reads from storage, and writes to it. Each napkin has an entry, which only a move on
// that napkin writes. A tab sees other tabs' writes late, so it would undo them if it wrote more.
import json

import ./drawer { Drawer, Sheet }
import ./earlier_save
import ./logic/game { Game }
import ./logic/puzzle { Puzzle }
import ./making/napkin { Napkin }
import ./reading { read_drawer }
import ./texts { StorageKey, Texts }

// `drawer` is read from `texts`. `has_unreadable` says that some text couldn't be read, and hasn't
// been set aside yet.
pub type Shelf {
  pub readonly texts: Texts = Texts {},
  pub readonly drawer: Drawer = Drawer {},
  has_unreadable: Bool = false,
}
  // The tab has each napkin just as a reload would find it, once all that's waiting is written.
  claim if earlier_save.reading_returns(@texts) { reading.is_as_saved(@drawer, @texts) }
  // No text that can't be read is overlooked.
  claim if reading.has_unreadable(@texts) { @has_unreadable }

pub fn Shelf.new(stored: Map<StorageKey, Text>) -> Shelf {
  var shelf = Shelf {}
  shelf.catch_up(stored)
  shelf
}

// Whether the same is waiting to be written for this napkin in both.
spec fn Shelf.agrees_with(self, other: Shelf, napkin: Napkin) -> Bool {
  @texts.waiting.get(:entry(napkin)) == other.texts.waiting.get(:entry(napkin))
}

pub fn Shelf.open(edit self, napkin: Napkin) {
  claim every other: Napkin {
    @agrees_with(old self, other) and @drawer.matches(old @drawer, other)
  }

  if @drawer.latest() == napkin { return }
  @drawer.open(napkin)
  @texts.set(:latest_of(napkin.kind), napkin.name())
  @texts.set(:latest, napkin.name())
}

pub fn Shelf.put(edit self, napkin: Napkin, game: Game) {
  claim @drawer.work_of(napkin) == game.work()
  claim @drawer.is_done(napkin)
    == ((old @drawer).is_done(napkin) or game.labels == game.puzzle.answer)
  claim every other: Napkin {
    other == napkin or (@agrees_with(old self, other) and @drawer.matches(old @drawer, other))
  }

  @open(napkin)
  @drawer.put(napkin, game)
  @texts.set(:entry(napkin), json.encode(@drawer.sheet_of(napkin)))
  @texts.set(:told(napkin), none)
}

pub fn Shelf.mark_written(edit self, key: StorageKey) { @texts.mark_written(key) }

// Takes in what other tabs have written, and returns whether there was anything.
pub fn Shelf.catch_up(edit self, stored: Map<StorageKey, Text>) -> ignorable Bool {
  // What's waiting goes on waiting, unless another tab has written to that very key.
  claim every key: StorageKey {
    is_written = stored.has(key) and stored.get(key) != old @texts.stored.get(key)
    is_written or @texts.waiting.get(key) == old @texts.waiting.get(key)
  }

  if stored == @texts.stored { return false }
  before = replace(edit @texts.stored, stored)
  for key, text in stored {
    if @texts.waiting.has(key) and text != before.get(key) {
      give_way(edit @texts, key, text, @drawer)
    }
  }

  (@drawer, @has_unreadable) = read_drawer(@texts)
  true
}

// What another tab has saved stands over what this one couldn't, unless it's damaged. A napkin that
// was finished here is still done.
fn give_way(edit texts: Texts, key: StorageKey, text: Str, ours: Drawer) {
  if key is :entry(napkin) {
    theirs = Sheet.read(text, napkin) else return
    if ours.is_done(napkin) and not theirs.is_done {
      return texts.set(key, json.encode(Sheet { ..theirs, is_done: true }))
    }
  }

  texts.waiting.swap_remove(key)
}

pub fn Shelf.is_damaged(self, napkin: Napkin, puzzle: Puzzle) -> Bool {
  @has_unreadable or @drawer.has_misfit(napkin, puzzle)
}

// Sets aside what can't be read, and this napkin's work if it doesn't fit. It returns whether there
// was any such damage.
pub fn Shelf.mend(edit self, napkin: Napkin, puzzle: Puzzle) -> Bool {
  spec before = old @drawer
  spec earlier = earlier_save.drawer_in(old @texts)
  claim result == (old self).is_damaged(napkin, puzzle) and not @is_damaged(napkin, puzzle)
  claim if not result { identical(self, old self) }

  // Work that fits is kept, and work that doesn't starts afresh. No other napkin loses anything.
  claim if before.work_of(napkin).fits(puzzle) {
    @drawer.work_of(napkin) == before.work_of(napkin)
  } else {
    @drawer.is_afresh(napkin)
  }

  claim every other: Napkin { other == napkin or @drawer.matches(before, other) }
  claim every other: Napkin { @agrees_with(old self, other) }

  // A mark goes with the work that doesn't fit, whether that's in the entry or in an earlier save.
  claim if before.has_misfit(napkin, puzzle) {
    @drawer.is_done(napkin) == (earlier.is_done(napkin) and not earlier.has_misfit(napkin, puzzle))
  } else {
    @drawer.matches(before, napkin)
      or (earlier.has_misfit(napkin, puzzle) and earlier.is_done(napkin))
  }

  if not @is_damaged(napkin, puzzle) { return false }
  earlier_save.mend(edit @texts, napkin, puzzle)
  misfit = if @drawer.has_misfit(napkin, puzzle) { napkin } else { none }
  set_entries_aside(edit @texts, misfit)
  (@drawer, @has_unreadable) = read_drawer(@texts)
  true
}

// What a napkin's `:told` key has to hold once its entry has been looked at.
spec fn told_once_mended(texts: Texts, napkin: Napkin, misfit: Napkin?) -> Text? {
  if texts.get(:entry(napkin)) is some(entry)
      and (napkin == misfit or not reading.is_readable(entry, napkin)) {
    entry
  } else {
    texts.get(:told(napkin))
  }
}

// Sets aside each entry that can't be read, and that of the napkin whose work doesn't fit, if any.
fn set_entries_aside(edit texts: Texts, misfit: Napkin?) {
  claim every key: StorageKey { key is :told(_) | :unread or texts.matches(old texts, key) }
  claim every napkin: Napkin {
    texts.get(:told(napkin)) == told_once_mended(old texts, napkin, misfit)
  }

  entries = texts.entries()
  for at, (napkin, entry) in entries {
    invariant every it: Napkin {
      texts.get(:told(it))
        == if entries[..at].any(done => done.0 == it) {
          told_once_mended(old texts, it, misfit)
        } else {
          (old texts).get(:told(it))
        }
    }

    is_damaged = napkin == misfit or Sheet.read(entry, napkin) is none
    if is_damaged and texts.get(:told(napkin)) != entry {
      texts.set(:told(napkin), entry)
      texts.set(:unread, entry)
    }
  }
}

pub fn Shelf.name_earlier_sheets(edit self) {
  claim every other: Napkin { @agrees_with(old self, other) }

  earlier_save.name_sheets(edit @texts)
}
