// The earlier form of save. Before each napkin had an entry of its own, the page kept every sheet
// in one text, under the key "napkins". Players still have those, so they're read, and are
// rewritten only to mend damage or to name their sheets. No move is ever saved in this form.
import json { Json }

import ./drawer { Drawer, Sheet }
import ./logic/puzzle { Puzzle }
import ./logic/rules { extends }
import ./making/napkin { Napkin }
import ./texts { StorageKey, Texts }

// `is_salvaged` says that some of the text was damaged, and the sheets are what could be read.
pub data EarlierSave { sheets: List<Sheet> = [], is_salvaged: Bool = false }

// A save is mended before it's written, so that mark never is.
pub EarlierSave is Json {
  is_saved = true
  omits_defaults = true
}

// This is none if the player has no earlier save.
pub fn read(text: Text?) -> EarlierSave? { salvage(try text) }

// Reads every sheet that can be read, however damaged the rest of the text is.
fn salvage(text: Str) -> EarlierSave {
  claim are_distinct(result.sheets)
  claim every save: EarlierSave {
    if json.spells(text, save) and are_distinct(save.sheets) and not save.sheets.is_empty() {
      result.sheets == named(save.sheets) and not result.is_salvaged
    }
  }

  whole = json.try_decode<EarlierSave>(text)?.sheets
  found = if whole is some(sheets) and not sheets.is_empty() { sheets } else { sheets_in(text) }
  kept = one_for_each_napkin(found)
  EarlierSave { sheets: named(kept), is_salvaged: whole != kept }
}

fn named(sheets: [Sheet]) -> List<Sheet> {
  claim every napkin: Napkin { Drawer { sheets: result }.matches(Drawer { sheets }, napkin) }

  sheets.map(sheet => Sheet { ..sheet, name: sheet.napkin.name() })
}

// A sheet in this form is an object with just one other inside it, its napkin. Finding it by its
// own four braces means that a stray quote or bracket in one sheet can't hide the next.
fn sheets_in(text: Str) -> List<Sheet> {
  var sheets = List<Sheet>(), braces = List<Int>()
  for at, byte in text.bytes {
    if byte is not '{' | '}' { continue }
    braces.push(at)
    if byte != '}' or braces.size < 4 { continue }
    start = braces[braces.size - 4]
    if json.try_decode<Sheet>(text[start..=at]) is some(sheet) { sheets.push(sheet) }
  }

  sheets
}

// Damage to a sheet with no `name` can give a napkin a second one, which mustn't replace its own.
fn one_for_each_napkin(sheets: [Sheet]) -> List<Sheet> {
  claim are_distinct(result)
  claim if are_distinct(sheets) { result == sheets }

  var kept = List<Sheet>()
  for sheet in sheets {
    if kept.find_where(it => it.napkin == sheet.napkin) is some(rival) {
      puzzle = sheet.napkin.puzzle()
      if likeness(sheet, puzzle) <= likeness(kept[rival], puzzle) { continue }
      _ = kept.remove(rival)
    }

    kept.push(sheet)
  }

  kept
}

// A sheet is likelier to be this puzzle's if it has the pins, then if it has fewer slips, and then
// if it has more work on it.
fn likeness(sheet: Sheet, puzzle: Puzzle) -> (Bool, Int, Bool, Int) {
  if not extends(sheet.labels, puzzle.givens) { return (false, 0, false, 0) }
  is_slip =
    List.filled_by(sheet.labels.size, at => rules.are_opposite(sheet.labels[at], puzzle.answer[at]))
  (true, -is_slip.count(it => it), sheet.is_done, sheet.labels.count(label => label != :blank))
}

// If some of the save can't be read, or this napkin's work there doesn't fit, this sets the text
// aside and saves the rest in its place.
pub fn mend(edit texts: Texts, napkin: Napkin, puzzle: Puzzle) {
  spec before = drawer_in(old texts)
  claim keeps_other_texts(texts, old texts)
    and reading_returns(old texts)
    and not is_salvaged(texts)
  claim if reading_returns(texts) {
    every other: Napkin {
      after = drawer_in(texts)
      if other == napkin and before.has_misfit(napkin, puzzle) {
        after.is_afresh(other) and not after.is_done(other)
      } else {
        after.matches(before, other)
      }
    }
  }

  text = texts.get(:earlier_save)
  save = read(text) else return
  var drawer = Drawer { sheets: save.sheets }
  if not save.is_salvaged and not drawer.has_misfit(napkin, puzzle) { return }
  drop_misfit(edit drawer, napkin, puzzle)
  write(edit texts, drawer.sheets)

  // What's written reads back as the mended drawer.
  prove if reading_returns(texts) {
    every other: Napkin { drawer_in(texts).matches(drawer, other) }
  }

  texts.set(:unread, text)
}

// Starts this napkin afresh if its labels or its trial don't fit.
fn drop_misfit(edit drawer: Drawer, napkin: Napkin, puzzle: Puzzle) {
  claim not drawer.has_misfit(napkin, puzzle)
  claim if are_distinct(old drawer.sheets) { are_distinct(drawer.sheets) }
  claim if (old drawer).has_misfit(napkin, puzzle) { drawer.is_afresh(napkin) }
  claim if (old drawer).work_of(napkin).fits(puzzle) { identical(drawer.sheets, old drawer.sheets) }
  claim every other: Napkin {
    other == napkin or drawer.work_of(other) == (old drawer).work_of(other)
  }

  claim every other: Napkin {
    is_afresh = other == napkin and (old drawer).has_misfit(napkin, puzzle)
    drawer.is_done(other) == ((old drawer).is_done(other) and not is_afresh)
  }

  if not drawer.has_misfit(napkin, puzzle) { return }
  drawer.sheets.retain(sheet => sheet.napkin != napkin)
  drawer.open(napkin)
}

// The oldest saves are from before sheets had a `name`, so damage could pass one off as another's.
// This writes the names in. A save with no work is left alone, since a tab that still runs the
// version that wrote it may be making its first move.
pub fn name_sheets(edit texts: Texts) {
  claim keeps_other_texts(texts, old texts) and is_salvaged(texts) == is_salvaged(old texts)
  claim if reading_returns(texts) {
    reading_returns(old texts)
      and every napkin: Napkin { drawer_in(texts).matches(drawer_in(old texts), napkin) }
  }

  text = texts.get(:earlier_save) else return

  // This runs at every move, so it searches the text before it parses it. One `"name"` is enough,
  // since each version wrote the whole text at once, and named either every sheet that has work or
  // none. No other field or value is spelled so.
  if text.contains(`"name"`) { return }
  save = read(text) else return
  if not save.is_salvaged and save.sheets.any(sheet => not sheet.labels.is_empty()) {
    write(edit texts, save.sheets)
  }
}

// A save with no sheets is read by searching its text, which the prover can't follow. So the build
// tries that one.
const does_empty_read_back: Bool = salvage(json.encode(EarlierSave {})) == EarlierSave {}

// What's written reads back as the same sheets, each with its name.
fn write(edit texts: Texts, sheets: List<Sheet>) {
  proved require are_distinct(sheets)
  claim if read(texts.get(:earlier_save)) is some(save) {
    save == EarlierSave { sheets: named(sheets) }
  }

  claim keeps_other_texts(texts, old texts)

  prove does_empty_read_back
  text = json.encode(EarlierSave { sheets })
  prove json.spells(text, EarlierSave { sheets })
  prove if sheets.is_empty() { text == json.encode(EarlierSave {}) }

  prove if read(text) is some(save) and sheets.is_empty() { save == EarlierSave {} }
  texts.set(:earlier_save, text)
}

// The rest is for the claims.

pub spec fn drawer_in(texts: Texts) -> Drawer {
  Drawer { sheets: read(texts.get(:earlier_save))?.sheets else [] }
}

// Whether reading returns. It may have to make a puzzle, and that isn't proved never to panic.
pub spec fn reading_returns(texts: Texts) -> Bool {
  texts.get(:earlier_save) is none or read(texts.get(:earlier_save)) is not none
}

spec fn keeps_other_texts(texts: Texts, before: Texts) -> Bool {
  every key: StorageKey { key is :earlier_save | :unread or texts.matches(before, key) }
}

pub spec fn is_salvaged(texts: Texts) -> Bool {
  read(texts.get(:earlier_save)) is some(save) and save.is_salvaged
}

spec fn are_distinct(sheets: [Sheet]) -> Bool {
  every later in 0..sheets.size {
    every at in 0..later { sheets[at].napkin != sheets[later].napkin }
  }
}
