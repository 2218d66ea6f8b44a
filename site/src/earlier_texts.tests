// Builds the earlier form of save, which has every napkin's sheet under the one key "napkins". It's
// spelled out, and not saved by the page's code, since players already have text of this shape.
import json

import ./logic/helpers { labels_of }

// A sheet with no `name` and no trial.
pub fn earlier_sheet(kind: Str, number: Int, letters: Str, is_solved: Bool) -> Text {
  labels = letters.bytes.map(letter => match letter {
    'R' => `"ridge"`
    'V' => `"valley"`
    else => `"blank"`
  })

  `{"napkin":{"kind":"`
    + kind
    + `","number":`
    + "{number}"
    + `},"labels":[`
    + labels.join(",")
    + `],"is_solved":`
    + "{is_solved}"
    + `}`
}

pub fn earlier_save_of(sheets: [Text]) -> Text { `{"sheets":[` + sheets.join(",") + `]}` }

// Gives a sheet a trial.
pub fn with_trial(sheet: Str, letters: Str, guess: Int) -> Text {
  pencil = json.encode(labels_of(letters))
  sheet[..sheet.size - 1] + `,"pencil":` + pencil + `,"guess":` + "{guess}" + `}`
}
