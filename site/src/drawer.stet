// The linen drawer: what's kept in the browser between visits.
import json { Json }

import ./logic/game { Game, Work }
import ./logic/puzzle { Puzzle }
import ./logic/rules { Label, extends }
import ./logic/trial { Trial }
import ./making/napkin { Kind, Napkin }

// A napkin is done once it has been finished, whatever its labels are now. `name` says again which
// napkin this is, so that damage can't pass it off as another's. Earlier versions didn't write it.
// A trial is `pencil` and `guess`, and not an object of its own, since `sheets_in` counts braces.
pub data Sheet {
  napkin: Napkin,
  labels: List<Label>,
  is_done: Bool,
  name: Text? = none,
  pencil: List<Label>? = none,
  guess: Int? = none,
} where name is none or name == napkin.name()

pub Sheet is Json {
  is_saved = true
  is_done as "is_solved"
}

pub fn Sheet.blank(napkin: Napkin) -> Sheet { Sheet { napkin, labels: [], is_done: false } }

// This is none if the text is damaged, or is another napkin's.
pub fn Sheet.read(text: Str, napkin: Napkin) -> Sheet? {
  sheet = try json.try_decode<Sheet>(text)
  if sheet.napkin == napkin { sheet } else { none }
}

fn Sheet.work(self) -> Work {
  if @pencil is none and @guess is none { return Work { labels: @labels } }

  // A guess that has lost its pencil fits no napkin, and so counts as damage.
  Work { labels: @labels, trial: Trial { pencil: @pencil else [], guess: @guess } }
}

// There's at most one sheet for each napkin, with the latest that was opened last. `is_salvaged`
// says that some text was damaged, and they're what could be read.
pub data Drawer { sheets: List<Sheet> = [], is_salvaged: Bool = false }

// A drawer is mended before it's saved, so that mark is never written.
pub Drawer is Json {
  is_saved = true
  omits_defaults = true
}

// Reads every sheet that can be read, however damaged the rest of the text is.
pub fn Drawer.read(text: Str) -> Drawer {
  whole = json.try_decode<Drawer>(text)?.sheets
  found = if whole is some(sheets) and not sheets.is_empty() { sheets } else { sheets_in(text) }
  kept = one_for_each_napkin(found)
  named = kept.map(sheet => Sheet { ..sheet, name: sheet.napkin.name() })
  Drawer { sheets: named, is_salvaged: whole != kept }
}

// A sheet is an object with just one other inside it. Finding it by its own four braces means that
// a stray quote or bracket in one sheet can't hide the next.
fn sheets_in(text: Str) -> List<Sheet> {
  var sheets = List<Sheet>(), braces = List<Int>()
  for at, byte in text.bytes {
    if byte is not '{' | '}' { continue }
    braces.push(at)
    if byte != '}' or braces.size < 4 { continue }
    start = braces[braces.size - 4]
    if json.try_decode<Sheet>(text[start..=at]) is some(sheet) { sheets.push(sheet) }
  }

  sheets
}

// Damage to a sheet with no `name` can give a napkin a second one, which mustn't replace its own.
fn one_for_each_napkin(sheets: [Sheet]) -> List<Sheet> {
  var kept = List<Sheet>()
  for sheet in sheets {
    if kept.find_where(it => it.napkin == sheet.napkin) is some(rival) {
      puzzle = sheet.napkin.puzzle()
      if sheet.likeness_to(puzzle) <= kept[rival].likeness_to(puzzle) { continue }
      _ = kept.remove(rival)
    }

    kept.push(sheet)
  }

  kept
}

// A sheet is likelier to be this puzzle's if it has the pins, then if it has fewer slips, and then
// if it has more work on it.
fn Sheet.likeness_to(self, puzzle: Puzzle) -> (Bool, Int, Bool, Int) {
  if not extends(@labels, puzzle.givens) { return (false, 0, false, 0) }
  is_slip = List.filled_by(@labels.size, at => rules.are_opposite(@labels[at], puzzle.answer[at]))
  (true, -is_slip.count(it => it), @is_done, @labels.count(label => label != :blank))
}

// It takes a napkin's puzzle to tell whether its labels fit, and making all of them would be slow.
// So this only looks at those of one napkin.
pub fn Drawer.is_damaged(self, napkin: Napkin, puzzle: Puzzle) -> Bool {
  @is_salvaged or @has_misfit(napkin, puzzle)
}

pub fn Drawer.has_misfit(self, napkin: Napkin, puzzle: Puzzle) -> Bool {
  work = @work_of(napkin)
  work != Work { labels: [] } and not work.fits(puzzle)
}

// Starts this napkin afresh if its labels or its trial don't fit. It returns whether there was any
// damage.
pub fn Drawer.mend(edit self, napkin: Napkin, puzzle: Puzzle) -> Bool {
  claim result == (old self).is_damaged(napkin, puzzle) and not @is_damaged(napkin, puzzle)
  claim if (old self).work_of(napkin).fits(puzzle) { identical(@sheets, old @sheets) }
  claim every other: Napkin {
    other == napkin or @work_of(other) == (old self).work_of(other)
  }

  claim every other: Napkin {
    is_afresh = other == napkin and (old self).has_misfit(napkin, puzzle)
    @is_done(other) == ((old self).is_done(other) and not is_afresh)
  }

  was_damaged = @is_damaged(napkin, puzzle)
  @is_salvaged = false
  if @has_misfit(napkin, puzzle) {
    @sheets.retain(sheet => sheet.napkin != napkin)
    @open(napkin)
  }

  was_damaged
}

pub fn Drawer.put(edit self, napkin: Napkin, game: Game) {
  claim @work_of(napkin) == game.work() and @latest() == napkin

  // Saving one napkin never costs the player their work on another.
  claim every other: Napkin {
    other == napkin or @work_of(other) == (old self).work_of(other)
  }

  // Only its answer makes a napkin done, and no labels take that away.
  claim every other: Napkin {
    is_finished_now = other == napkin and game.labels == game.puzzle.answer
    @is_done(other) == ((old self).is_done(other) or is_finished_now)
  }

  @lay(Sheet {
    napkin,
    labels: game.labels,
    is_done: game.is_solved(),
    name: napkin.name(),
    pencil: game.trial?.pencil,
    guess: game.trial?.guess,
  })
}

// Replaces one napkin's work, and keeps any mark that it's done.
pub fn Drawer.lay(edit self, sheet: Sheet) {
  is_done = sheet.is_done or @is_done(sheet.napkin)
  @sheets.retain(it => it.napkin != sheet.napkin)
  @sheets.push(Sheet { ..sheet, is_done })
}

// Makes this napkin the latest. Looking at a napkin never changes anyone's labels.
pub fn Drawer.open(edit self, napkin: Napkin) {
  claim @latest() == napkin and @latest_of(napkin.kind) == napkin
  claim every other: Napkin { @work_of(other) == (old self).work_of(other) }
  claim every other: Napkin { @is_done(other) == (old self).is_done(other) }

  opened = @sheet_of(napkin)
  @sheets.retain(sheet => sheet.napkin != napkin)
  @sheets.push(opened)
}

pub fn Drawer.sheet_of(self, napkin: Napkin) -> Sheet {
  @sheets.first_where(sheet => sheet.napkin == napkin) else Sheet.blank(napkin)
}

pub fn Drawer.work_of(self, napkin: Napkin) -> Work { @sheet_of(napkin).work() }

pub fn Drawer.is_done(self, napkin: Napkin) -> Bool { @sheet_of(napkin).is_done }

pub fn Drawer.latest_of(self, kind: Kind) -> Napkin {
  @sheets.last_where(sheet => sheet.napkin.kind == kind)?.napkin else Napkin { kind, number: 1 }
}

pub fn Drawer.latest(self) -> Napkin { @sheets.last()?.napkin else @latest_of(:cocktail) }

pub fn Drawer.done_count(self, kind: Kind) -> Int {
  @sheets.count(sheet => sheet.is_done and sheet.napkin.kind == kind)
}
