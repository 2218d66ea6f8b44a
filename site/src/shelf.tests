import test_tabs { BrowserTab, css, open_tab }

import ./steps {
  crease, creases_shown, damaged_save_notice, done_counts, napkin_name, notices, open_with,
  progress, state_of,
}

// This is just as the page wrote it, and players have texts like it.
const first_entry = `{"napkin":{"kind":"cocktail","number":1},"labels":["valley","ridge","ridge",`
  + `"valley","valley","valley","ridge","valley","ridge","ridge","valley","ridge"],`
  + `"is_solved":true,"name":"cocktail-1"}`

test "a napkin's own entry opens with its labels and its done mark" with test_tabs {
  tab = open_with([("napkins/cocktail-1", first_entry)])
  expect progress(tab).starts_with("0 creases") and done_counts(tab)[0] == "1 done"
}

// The first three can't be read, the fourth is another napkin's, and the last doesn't fit.
const damaged_entries: List<Text> = [
  "",
  first_entry[..first_entry.size - 1],
  first_entry.replace(`"number":1`, `"number":3`),
  first_entry.replace("1", "3"),
  first_entry.replace(`["valley",`, "["),
]

test "damage to an entry is told once, kept aside, and costs just its napkin" with test_tabs {
  set_time_limit(120s)
  text = damaged_entries[each(0..damaged_entries.size)]
  is_heard = each(false, true)
  tab = open_tab("/?napkin=cocktail-3")
  tab.click(css(".board > :nth-child(1 of .crease.blank)"))
  third = creases_shown(tab)
  tab.visit("/?napkin=cocktail-1")

  // The same damage is news again once the napkin has been played.
  for _ in 0..2 {
    tab.store(:local, "napkins/cocktail-1", text, is_heard: is_heard)
    if not is_heard { tab.reload() }
    for is_news in [true, false] {
      expect notices(tab) == if is_news { [damaged_save_notice] } else { [] }
      expect progress(tab).starts_with("8 creases") and done_counts(tab)[0] == "4 × 4"
      expect tab.stored(:local, "napkins.unread") == text
      tab.reload()
    }

    tab.click(crease("A2–C2"))
    tab.reload()
    expect progress(tab).starts_with("7 creases") and done_counts(tab)[0] == "4 × 4"
  }

  tab.visit("/?napkin=cocktail-3")
  expect creases_shown(tab) == third and notices(tab) == []
}

// The first cocktail's answer fits the third's pins, so its labels can't give the damage away.
test "a saved entry whose number is damaged can't pass for another napkin's" with test_tabs {
  tab = test_tabs.open_tab("/?napkin=cocktail-3")
  if each(false, true) {
    for _ in 0..8 { tab.click(css(".board > :nth-child(1 of .crease.blank)")) }
  }

  third = creases_shown(tab)
  tab.visit("/?napkin=cocktail-1")
  steps.solve_first_napkin(tab)
  text = tab.stored(:local, "napkins/cocktail-1") else panic("nothing was saved")
  tab.store(:local, "napkins/cocktail-1", text.replace(`"number":1`, `"number":3`), is_heard: false)
  tab.visit("/?napkin=cocktail-3")
  expect creases_shown(tab) == third
    and done_counts(tab)[0] == "4 × 4"
    and notices(tab) == [damaged_save_notice]
}

test "damage to the note of the latest napkin costs no work, and brings no notice" with test_tabs {
  tab = open_tab("/?napkin=cocktail-2")
  tab.click(crease("A1–B2"))
  tab.store(:local, "napkins.latest", "nonsense", is_heard: false)
  tab.visit("/")
  expect napkin_name(tab) == "Cocktail No. 1" and notices(tab) == []
  tab.click("Next napkin")
  expect napkin_name(tab) == "Cocktail No. 2" and state_of(tab, crease("A1–B2")) == "ridge"
  expect progress(tab).starts_with("15 creases left")
}

// These keys are spelled out, since players have them.
test "damage that has been told isn't told again, and each size opens where it was" with test_tabs {
  tab = open_with([
    ("napkins/cocktail-1", "nonsense"),
    ("napkins.told/cocktail-1", "nonsense"),
    ("napkins.latest", "dinner-7"),
    ("napkins.latest/dinner", "dinner-7"),
    ("napkins.latest/luncheon", "luncheon-3"),
  ])
  expect napkin_name(tab) == "Dinner No. 7" and notices(tab) == []
  steps.choose_kind(tab, "Luncheon")
  expect napkin_name(tab) == "Luncheon No. 3"
}
