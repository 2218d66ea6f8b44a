// The linen drawer: a tab's list of napkins, with the work on each and whether it's done.
import json { Json }

import ./logic/game { Game, Work }
import ./logic/puzzle { Puzzle }
import ./logic/rules { Label }
import ./logic/trial { Trial }
import ./making/napkin { Kind, Napkin }

// What's saved of one napkin. It's done once it has been finished, whatever its labels are now.
// `name` says again which napkin this is, so that damage can't pass it off as another's. A trial is
// `pencil` and `guess`.
pub data Sheet {
  napkin: Napkin,
  labels: List<Label>,
  is_done: Bool,
  name: Text? = none,
  pencil: List<Label>? = none,
  guess: Int? = none,
} where name is none or name == napkin.name()

pub Sheet is Json {
  is_saved = true
  is_done as "is_solved"
}

pub fn Sheet.blank(napkin: Napkin) -> Sheet { Sheet { napkin, labels: [], is_done: false } }

// This is none if the text is damaged, or is another napkin's.
pub fn Sheet.read(text: Str, napkin: Napkin) -> Sheet? {
  claim every sheet: Sheet {
    (result == sheet) == (json.means(text, sheet) and sheet.napkin == napkin)
  }

  sheet = try json.try_decode<Sheet>(text)
  if sheet.napkin == napkin { sheet } else { none }
}

pub fn Sheet.work(self) -> Work {
  if @pencil is none and @guess is none { return Work { labels: @labels } }

  // A guess that has lost its pencil fits no napkin, and so counts as damage.
  Work { labels: @labels, trial: Trial { pencil: @pencil else [], guess: @guess } }
}

// There's at most one sheet for each napkin, with the latest that was opened last.
pub data Drawer { sheets: List<Sheet> = [] }

// It takes a napkin's puzzle to tell whether its labels fit, and making all of them would be slow.
// So this only looks at those of one napkin.
pub fn Drawer.has_misfit(self, napkin: Napkin, puzzle: Puzzle) -> Bool {
  work = @work_of(napkin)
  work != Work { labels: [] } and not work.fits(puzzle)
}

pub fn Drawer.put(edit self, napkin: Napkin, game: Game) {
  claim @work_of(napkin) == game.work() and @latest() == napkin

  // Saving one napkin never costs the player their work on another.
  claim every other: Napkin {
    other == napkin or @work_of(other) == (old self).work_of(other)
  }

  // Only its answer makes a napkin done, and no labels take that away.
  claim every other: Napkin {
    is_finished_now = other == napkin and game.labels == game.puzzle.answer
    @is_done(other) == ((old self).is_done(other) or is_finished_now)
  }

  @lay(Sheet {
    napkin,
    labels: game.labels,
    is_done: game.is_solved(),
    name: napkin.name(),
    pencil: game.trial?.pencil,
    guess: game.trial?.guess,
  })
}

// Replaces one napkin's work, and keeps any mark that it's done.
pub fn Drawer.lay(edit self, sheet: Sheet) {
  claim @latest() == sheet.napkin
  claim every other: Napkin {
    @work_of(other) == if other == sheet.napkin { sheet.work() } else { (old self).work_of(other) }
  }

  claim every other: Napkin {
    @is_done(other) == ((old self).is_done(other) or (other == sheet.napkin and sheet.is_done))
  }

  is_done = sheet.is_done or @is_done(sheet.napkin)
  @sheets.retain(it => it.napkin != sheet.napkin)
  @sheets.push(Sheet { ..sheet, is_done })
}

// Makes this napkin the latest. Looking at a napkin never changes anyone's labels.
pub fn Drawer.open(edit self, napkin: Napkin) {
  claim @latest() == napkin and @latest_of(napkin.kind) == napkin
  claim every other: Napkin { @work_of(other) == (old self).work_of(other) }
  claim every other: Napkin { @is_done(other) == (old self).is_done(other) }

  opened = @sheet_of(napkin)
  @sheets.retain(sheet => sheet.napkin != napkin)
  @sheets.push(opened)
}

pub fn Drawer.sheet_of(self, napkin: Napkin) -> Sheet {
  @sheets.first_where(sheet => sheet.napkin == napkin) else Sheet.blank(napkin)
}

pub fn Drawer.work_of(self, napkin: Napkin) -> Work { @sheet_of(napkin).work() }

pub fn Drawer.is_done(self, napkin: Napkin) -> Bool { @sheet_of(napkin).is_done }

pub fn Drawer.latest_of(self, kind: Kind) -> Napkin {
  @sheets.last_where(sheet => sheet.napkin.kind == kind)?.napkin else Napkin { kind, number: 1 }
}

pub fn Drawer.latest(self) -> Napkin { @sheets.last()?.napkin else @latest_of(:cocktail) }

pub fn Drawer.done_count(self, kind: Kind) -> Int {
  @sheets.count(sheet => sheet.is_done and sheet.napkin.kind == kind)
}

// Whether this napkin has the same work and the same mark in both.
pub spec fn Drawer.matches(self, other: Drawer, napkin: Napkin) -> Bool {
  @work_of(napkin) == other.work_of(napkin) and @is_done(napkin) == other.is_done(napkin)
}

pub spec fn Drawer.is_afresh(self, napkin: Napkin) -> Bool {
  @work_of(napkin) == Work { labels: [] }
}
