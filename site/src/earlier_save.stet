// The earlier form of save. Before each napkin had an entry of its own, the page kept every sheet
// in one text, under the key "napkins". Players still have those, so they're read, and are
// rewritten only to mend damage or to name their sheets. No move is ever saved in this form.
import json { Json }

import ./drawer { Drawer, Sheet }
import ./logic/puzzle { Puzzle }
import ./logic/rules { extends }
import ./making/napkin { Napkin }
import ./texts { Texts }

// `is_salvaged` says that some of the text was damaged, and the sheets are what could be read.
pub data EarlierSave { sheets: List<Sheet> = [], is_salvaged: Bool = false }

// A save is mended before it's written, so that mark never is.
pub EarlierSave is Json {
  is_saved = true
  omits_defaults = true
}

pub fn EarlierSave.drawer(self) -> Drawer { Drawer { sheets: @sheets } }

pub fn read(texts: Texts) -> EarlierSave {
  if texts.get(:earlier_save) is some(text) { salvage(text) } else { EarlierSave {} }
}

// Reads every sheet that can be read, however damaged the rest of the text is.
fn salvage(text: Str) -> EarlierSave {
  whole = json.try_decode<EarlierSave>(text)?.sheets
  found = if whole is some(sheets) and not sheets.is_empty() { sheets } else { sheets_in(text) }
  kept = one_for_each_napkin(found)
  named = kept.map(sheet => Sheet { ..sheet, name: sheet.napkin.name() })
  EarlierSave { sheets: named, is_salvaged: whole != kept }
}

// A sheet in this form is an object with just one other inside it, its napkin. Finding it by its
// own four braces means that a stray quote or bracket in one sheet can't hide the next.
fn sheets_in(text: Str) -> List<Sheet> {
  var sheets = List<Sheet>(), braces = List<Int>()
  for at, byte in text.bytes {
    if byte is not '{' | '}' { continue }
    braces.push(at)
    if byte != '}' or braces.size < 4 { continue }
    start = braces[braces.size - 4]
    if json.try_decode<Sheet>(text[start..=at]) is some(sheet) { sheets.push(sheet) }
  }

  sheets
}

// Damage to a sheet with no `name` can give a napkin a second one, which mustn't replace its own.
fn one_for_each_napkin(sheets: [Sheet]) -> List<Sheet> {
  var kept = List<Sheet>()
  for sheet in sheets {
    if kept.find_where(it => it.napkin == sheet.napkin) is some(rival) {
      puzzle = sheet.napkin.puzzle()
      if likeness(sheet, puzzle) <= likeness(kept[rival], puzzle) { continue }
      _ = kept.remove(rival)
    }

    kept.push(sheet)
  }

  kept
}

// A sheet is likelier to be this puzzle's if it has the pins, then if it has fewer slips, and then
// if it has more work on it.
fn likeness(sheet: Sheet, puzzle: Puzzle) -> (Bool, Int, Bool, Int) {
  if not extends(sheet.labels, puzzle.givens) { return (false, 0, false, 0) }
  is_slip =
    List.filled_by(sheet.labels.size, at => rules.are_opposite(sheet.labels[at], puzzle.answer[at]))
  (true, -is_slip.count(it => it), sheet.is_done, sheet.labels.count(label => label != :blank))
}

// If some of the save can't be read, or this napkin's work there doesn't fit, this sets the text
// aside and saves the rest in its place.
pub fn mend(edit texts: Texts, napkin: Napkin, puzzle: Puzzle) {
  text = texts.get(:earlier_save) else return
  save = salvage(text)
  var drawer = save.drawer()
  if not save.is_salvaged and not drawer.has_misfit(napkin, puzzle) { return }
  drop_misfit(edit drawer, napkin, puzzle)
  texts.set(:earlier_save, json.encode(EarlierSave { sheets: drawer.sheets }))
  texts.set(:unread, text)
}

// Starts this napkin afresh if its labels or its trial don't fit.
fn drop_misfit(edit drawer: Drawer, napkin: Napkin, puzzle: Puzzle) {
  claim not drawer.has_misfit(napkin, puzzle)
  claim if (old drawer).work_of(napkin).fits(puzzle) { identical(drawer.sheets, old drawer.sheets) }
  claim every other: Napkin {
    other == napkin or drawer.work_of(other) == (old drawer).work_of(other)
  }

  claim every other: Napkin {
    is_afresh = other == napkin and (old drawer).has_misfit(napkin, puzzle)
    drawer.is_done(other) == ((old drawer).is_done(other) and not is_afresh)
  }

  if not drawer.has_misfit(napkin, puzzle) { return }
  drawer.sheets.retain(sheet => sheet.napkin != napkin)
  drawer.open(napkin)
}

// The oldest saves are from before sheets had a `name`, so damage could pass one off as another's.
// This writes the names in. A save with no work is left alone, since a tab that still runs the
// version that wrote it may be making its first move.
pub fn name_sheets(edit texts: Texts) {
  text = texts.get(:earlier_save) else return

  // This runs at every move, so it searches the text before it parses it. One `"name"` is enough,
  // since each version wrote the whole text at once, and named either every sheet that has work or
  // none. No other field or value is spelled so.
  if text.contains(`"name"`) { return }
  save = salvage(text)
  if not save.is_salvaged and save.sheets.any(sheet => not sheet.labels.is_empty()) {
    texts.set(:earlier_save, json.encode(save))
  }
}
