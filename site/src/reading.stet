// How the stored texts become a tab's drawer. Each napkin has the work that's in its own entry.
//
// An earlier save, if the player has one, lies under the entries. It gives its work to napkins that
// have no entry, and its done marks to all.
import json

import ./drawer { Drawer, Sheet }
import ./earlier_save { EarlierSave }
import ./making/napkin { Kind, Napkin }
import ./texts { StorageKey, Texts }

// Returns the drawer, and whether some text couldn't be read.
pub fn read_drawer(texts: Texts) -> (Drawer, Bool) {
  claim is_as_saved(result.0, texts) and result.1 == has_unreadable(texts)
  claim earlier_save.reading_returns(texts)
    and every napkin: Napkin { has_one_meaning(texts, napkin) }

  earlier = earlier_save.read(texts.get(:earlier_save)) else EarlierSave {}
  (under, is_salvaged) = (Drawer { sheets: earlier.sheets }, earlier.is_salvaged)
  var drawer = under, is_any_unread = is_salvaged
  entries = texts.entries()
  for at, (napkin, entry) in entries {
    invariant every it: Napkin {
      if entries[..at].any(done => done.0 == it) {
        has_as_saved(drawer, texts, it) and has_one_meaning(texts, it)
      } else {
        drawer.matches(under, it)
      }
    }

    invariant is_any_unread
      == (is_salvaged or entries[..at].any(done => is_unreadable(texts, done.0)))

    is_told = texts.get(:told(napkin)) == entry
    sheet = if is_told { none } else { Sheet.read(entry, napkin) }
    if sheet is none and not is_told { is_any_unread = true }
    drawer.lay(sheet else Sheet.blank(napkin))
  }

  for kind in Kind.all {
    invariant is_as_saved(drawer, texts)

    drawer.open(napkin_at(texts, :latest_of(kind)) else under.latest_of(kind))
  }

  drawer.open(napkin_at(texts, :latest) else under.latest())
  (drawer, is_any_unread)
}

fn napkin_at(texts: Texts, key: StorageKey) -> Napkin? { Napkin.named(try texts.get(key)) }

// The rest says what the texts mean, for the claims.

// Whether this text is a sheet for this napkin.
pub spec fn is_readable(entry: Text, napkin: Napkin) -> Bool {
  any sheet: Sheet { json.means(entry, sheet) and sheet.napkin == napkin }
}

// Whether the drawer has the work and the mark that the texts give this napkin.
spec fn has_as_saved(drawer: Drawer, texts: Texts, napkin: Napkin) -> Bool {
  under = earlier_save.drawer_in(texts)
  entry = texts.get(:entry(napkin)) else return drawer.matches(under, napkin)
  if texts.get(:told(napkin)) == entry or not is_readable(entry, napkin) {
    return drawer.is_afresh(napkin) and drawer.is_done(napkin) == under.is_done(napkin)
  }

  any sheet: Sheet {
    json.means(entry, sheet)
      and sheet.napkin == napkin
      and drawer.work_of(napkin) == sheet.work()
      and drawer.is_done(napkin) == (sheet.is_done or under.is_done(napkin))
  }
}

pub spec fn is_as_saved(drawer: Drawer, texts: Texts) -> Bool {
  every napkin: Napkin { has_as_saved(drawer, texts, napkin) }
}

spec fn is_unreadable(texts: Texts, napkin: Napkin) -> Bool {
  texts.get(:entry(napkin)) is some(entry)
    and texts.get(:told(napkin)) != entry
    and not is_readable(entry, napkin)
}

// Whether some text can't be read, and hasn't been set aside yet.
pub spec fn has_unreadable(texts: Texts) -> Bool {
  earlier_save.is_salvaged(texts) or any napkin: Napkin { is_unreadable(texts, napkin) }
}

// JSON can only mean one thing, but the prover learns that of a text only once it has been read.
spec fn has_one_meaning(texts: Texts, napkin: Napkin) -> Bool {
  entry = texts.get(:entry(napkin)) else return true
  texts.get(:told(napkin)) == entry or every one: Sheet {
    every other: Sheet {
      if json.means(entry, one)
          and json.means(entry, other)
          and one.napkin == napkin
          and other.napkin == napkin {
        one == other
      }
    }
  }
}
