import test_tabs { BrowserTab, css, open_tab }

import ./earlier_texts { earlier_save_of, earlier_sheet }
import ./steps {
  all_stored, crease, creases_shown, damaged_save_notice, done_counts, napkin_name, notices,
  open_with, progress, state_of,
}

// These two are just as the page wrote them, and players have texts like them.
const last_whole_drawer = `{"sheets":[{"napkin":{"kind":"cocktail","number":1},`
  + `"labels":["valley","ridge","ridge","valley","valley","valley","ridge","valley","ridge",`
  + `"ridge","valley","ridge"],"is_solved":true,"name":"cocktail-1"},{"napkin":{"kind":"cocktail",`
  + `"number":2},"labels":["blank","blank","ridge","ridge","blank","valley","blank","ridge",`
  + `"blank","blank","blank","blank","blank","blank","blank","ridge","blank","ridge","valley",`
  + `"blank","blank","blank","ridge","blank"],"is_solved":false,"name":"cocktail-2",`
  + `"pencil":["ridge","blank","blank","blank","blank","blank","blank","blank","blank","blank",`
  + `"blank","blank","blank","blank","blank","blank","blank","blank","blank","blank","blank",`
  + `"blank","blank","blank"],"guess":0}]}`

const first_entry = `{"napkin":{"kind":"cocktail","number":1},"labels":["valley","ridge","ridge",`
  + `"valley","valley","valley","ridge","valley","ridge","ridge","valley","ridge"],`
  + `"is_solved":true,"name":"cocktail-1"}`

test "a drawer that was saved whole opens with its trial and its done mark" with test_tabs {
  tab = open_with([("napkins", last_whole_drawer)])
  expect napkin_name(tab) == "Cocktail No. 2" and done_counts(tab)[0] == "1 done"
  expect steps.pencil_shown(tab) == ["A1–B2: ridge, in pencil, the guess"]
  expect notices(tab) == []
  tab.click("Keep")
  tab.reload()
  expect state_of(tab, crease("A1–B2")) == "ridge" and tab.is_enabled("Try it")
  tab.click("Previous napkin")
  expect progress(tab).starts_with("0 creases") and done_counts(tab)[0] == "1 done"
  expect tab.stored(:local, "napkins") == last_whole_drawer
}

test "a napkin's own entry opens with its labels and its done mark" with test_tabs {
  tab = open_with([("napkins/cocktail-1", first_entry)])
  expect progress(tab).starts_with("0 creases") and done_counts(tab)[0] == "1 done"
}

test "an earlier version's later save counts, but doesn't replace work done here" with test_tabs {
  tab = open_tab("/")
  tab.click(crease("A2–C2"))
  tab.store(:local, "napkins", last_whole_drawer)
  tab.visit("/?napkin=cocktail-1")
  expect progress(tab).starts_with("7 creases") and done_counts(tab)[0] == "1 done"
  tab.click("Next napkin")
  expect steps.pencil_shown(tab).size == 1
}

test "looking at napkins writes only which ones were looked at" with test_tabs {
  tab = open_with([("napkins", last_whole_drawer)])
  tab.click(crease("A1–B2"))
  before = all_stored(tab)
  for button in ["Previous napkin", "Previous napkin"] { tab.click(button) }
  tab.visit("/?napkin=dinner-7")
  expect all_stored(tab).filter((key, _) => not key.starts_with("napkins.latest")) == before
}

// A tab that runs the last version may be about to make its first move.
test "an earlier save with no work in it is left alone" with test_tabs {
  text = earlier_save_of([earlier_sheet("cocktail", 2, "", false)])
  tab = open_with([("napkins", text)])
  expect napkin_name(tab) == "Cocktail No. 2" and tab.stored(:local, "napkins") == text
}

// The first three can't be read, the fourth is another napkin's, and the last doesn't fit.
const damaged_entries: List<Text> = [
  "",
  first_entry[..first_entry.size - 1],
  first_entry.replace(`"number":1`, `"number":3`),
  first_entry.replace("1", "3"),
  first_entry.replace(`["valley",`, "["),
]

test "damage to an entry is told once, kept aside, and costs just its napkin" with test_tabs {
  set_time_limit(120s)
  text = damaged_entries[each(0..damaged_entries.size)]
  is_heard = each(false, true)
  tab = open_tab("/?napkin=cocktail-3")
  tab.click(css(".board > :nth-child(1 of .crease.blank)"))
  third = creases_shown(tab)
  tab.visit("/?napkin=cocktail-1")

  // The same damage is news again once the napkin has been played.
  for _ in 0..2 {
    tab.store(:local, "napkins/cocktail-1", text, is_heard: is_heard)
    if not is_heard { tab.reload() }
    for is_news in [true, false] {
      expect notices(tab) == if is_news { [damaged_save_notice] } else { [] }
      expect progress(tab).starts_with("8 creases") and done_counts(tab)[0] == "4 × 4"
      expect tab.stored(:local, "napkins.unread") == text
      tab.reload()
    }

    tab.click(crease("A2–C2"))
    tab.reload()
    expect progress(tab).starts_with("7 creases") and done_counts(tab)[0] == "4 × 4"
  }

  tab.visit("/?napkin=cocktail-3")
  expect creases_shown(tab) == third and notices(tab) == []
}

test "damage to the note of the latest napkin costs no work, and brings no notice" with test_tabs {
  tab = open_tab("/?napkin=cocktail-2")
  tab.click(crease("A1–B2"))
  tab.store(:local, "napkins.latest", "nonsense", is_heard: false)
  tab.visit("/")
  expect napkin_name(tab) == "Cocktail No. 1" and notices(tab) == []
  tab.click("Next napkin")
  expect napkin_name(tab) == "Cocktail No. 2" and state_of(tab, crease("A1–B2")) == "ridge"
  expect progress(tab).starts_with("15 creases left")
}

test "an earlier save's done mark outlasts damage to the napkin's entry" with test_tabs {
  finished = earlier_save_of([earlier_sheet("cocktail", 1, "VRRVVVRVRRVR", true)])
  tab = open_with([("napkins", finished), ("napkins/cocktail-1", "nonsense")])
  for is_news in [true, false] {
    expect napkin_name(tab) == "Cocktail No. 1" and progress(tab).starts_with("8 creases left")
    expect done_counts(tab)[0] == "1 done" and tab.stored(:local, "napkins.unread") == "nonsense"
    expect notices(tab) == if is_news { [damaged_save_notice] } else { [] }
    tab.reload()
  }
}

// These keys are spelled out, since players have them.
test "damage that has been told isn't told again, and each size opens where it was" with test_tabs {
  tab = open_with([
    ("napkins/cocktail-1", "nonsense"),
    ("napkins.told/cocktail-1", "nonsense"),
    ("napkins.latest", "dinner-7"),
    ("napkins.latest/dinner", "dinner-7"),
    ("napkins.latest/luncheon", "luncheon-3"),
  ])
  expect napkin_name(tab) == "Dinner No. 7" and notices(tab) == []
  steps.choose_kind(tab, "Luncheon")
  expect napkin_name(tab) == "Luncheon No. 3"
}
