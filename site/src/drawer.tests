import test_tabs { BrowserTab, css }

import ./steps { creases_shown, done_counts, napkin_name, progress }

// An entry is spelled out, and not saved by the test, since players already have text of this
// shape.
fn entry(kind: Str, number: Int, letters: Str, is_solved: Bool) -> Text {
  labels = letters.bytes.map(letter => match letter {
    'R' => `"ridge"`
    'V' => `"valley"`
    else => `"blank"`
  })

  `{"napkin":{"kind":"`
    + kind
    + `","number":`
    + "{number}"
    + `},"labels":[`
    + labels.join(",")
    + `],"is_solved":`
    + "{is_solved}"
    + `}`
}

fn save_of(entries: [Text]) -> Text { `{"sheets":[` + entries.join(",") + `]}` }

const first_cocktail = entry("cocktail", 1, "VRRVVVRVRRVR", true)
const second_cocktail = entry("cocktail", 2, "RVRRVVRRVVRVRVVRVRVRVVRR", true)
const first_luncheon = entry("luncheon", 1, "VRVR.....V.R.......V.RR..V.RV.VR.", false)
const sound_save = save_of([first_cocktail, second_cocktail, first_luncheon])
const misspelled_save = sound_save.replace(`["valley","ridge","ridge"`, `["valley","rigde","ridge"`)

const notice = "Some of your saved work couldn’t be read. Any napkin that it was for starts afresh."

fn notices(tab: BrowserTab) -> Int { tab.count(css(".toast"), showing: notice) }

fn open_with(save: Str, address: Str = "/") -> BrowserTab {
  tab = test_tabs.open_blank_tab()
  tab.store(:local, "napkins", save)
  tab.visit(address)
  tab
}

fn own_labels(tab: BrowserTab) -> List<Text> {
  creases_shown(tab).filter(it => it.ends_with("ridge") or it.ends_with("valley"))
}

// This visits the second cocktail and the first luncheon, which are as the sound save has them.
fn expect_other_napkins_kept(tab: BrowserTab) {
  tab.visit("/?napkin=cocktail-2")
  expect tab.has_text(css(".remark"), "Impeccable") and notices(tab) == 0
  tab.visit("/?napkin=luncheon-1")
  expect own_labels(tab) == ["B3–A4: ridge", "C4–B5: valley", "C5–B6: valley"] and notices(tab) == 0
}

test "an earlier version's save opens with all its labels and done marks" with test_tabs {
  tab = open_with(sound_save)
  expect napkin_name(tab) == "Luncheon No. 1" and tab.count(css(".toast")) == 0
  expect done_counts(tab) == ["2 done", "6 × 6", "8 × 8", "10 × 10"]
  tab.visit("/?napkin=cocktail-1")
  expect progress(tab) == "0 creases left · 4 of 4 points flat"
  expect_other_napkins_kept(tab)
  expect tab.stored(:local, "napkins.unread") is none
}

test "a misspelled entry costs just its own napkin, and the player is told once" with test_tabs {
  tab = open_with(misspelled_save)
  expect napkin_name(tab) == "Luncheon No. 1" and done_counts(tab)[0] == "1 done"
  expect notices(tab) == 1
  tab.visit("/?napkin=cocktail-1")
  expect progress(tab).starts_with("8 creases") and notices(tab) == 0
  tab.click(steps.crease("A2–C2"))
  tab.reload()
  expect own_labels(tab) == ["A2–C2: ridge"] and notices(tab) == 0
  expect_other_napkins_kept(tab)
  expect done_counts(tab)[0] == "1 done"
  expect tab.stored(:local, "napkins.unread") == misspelled_save
}

test "if nothing can be read, everything starts afresh, and the text is kept aside" with test_tabs {
  text = each(`{`, "", "nonsense", "[]")
  tab = open_with(text)
  expect napkin_name(tab) == "Cocktail No. 1" and progress(tab).starts_with("8 creases")
  expect notices(tab) == 1 and tab.stored(:local, "napkins.unread") == text
  tab.reload()
  expect notices(tab) == 0 and tab.stored(:local, "napkins.unread") == text
}
