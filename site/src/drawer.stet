// The linen drawer: what's kept in the browser between visits.
import json { Json }

import ./logic/game { Game }
import ./logic/rules { Label }
import ./making/napkin { Kind, Napkin }

data Sheet { napkin: Napkin, labels: List<Label>, is_solved: Bool }
Sheet is Json

// There's one sheet for each napkin that has been opened, with the latest last.
pub data Drawer { sheets: List<Sheet> = [] }
pub Drawer is Json

pub fn Drawer.read(text: Str) -> Drawer? { json.try_decode<Drawer>(text) }

pub fn Drawer.put(edit self, napkin: Napkin, game: Game) {
  claim @labels_of(napkin) == game.labels and @latest() == napkin

  // Saving one napkin never costs the player their work on another.
  claim every other: Napkin {
    other == napkin or @labels_of(other) == (old self).labels_of(other)
  }

  @sheets.retain(sheet => sheet.napkin != napkin)
  @sheets.push(Sheet { napkin, labels: game.labels, is_solved: game.is_solved() })
}

// Makes this napkin the latest. Looking at a napkin never changes anyone's labels.
pub fn Drawer.open(edit self, napkin: Napkin) {
  claim @latest() == napkin and @latest_of(napkin.kind) == napkin
  claim every other: Napkin { @labels_of(other) == (old self).labels_of(other) }

  opened = @sheets.first_where(sheet => sheet.napkin == napkin)
    else Sheet { napkin, labels: [], is_solved: false }
  @sheets.retain(sheet => sheet.napkin != napkin)
  @sheets.push(opened)
}

pub fn Drawer.labels_of(self, napkin: Napkin) -> List<Label> {
  @sheets.first_where(sheet => sheet.napkin == napkin)?.labels else []
}

pub fn Drawer.latest_of(self, kind: Kind) -> Napkin {
  @sheets.last_where(sheet => sheet.napkin.kind == kind)?.napkin else Napkin { kind, number: 1 }
}

pub fn Drawer.latest(self) -> Napkin { @sheets.last()?.napkin else @latest_of(:cocktail) }

pub fn Drawer.solved_count(self, kind: Kind) -> Int {
  @sheets.count(sheet => sheet.is_solved and sheet.napkin.kind == kind)
}
