import test_tabs { BrowserTab, css, open_tab }

import ../steps { crease, numbers_in, point, state_of }

with test_tabs

fn details(tab: BrowserTab) -> List<Text> { tab.texts(css(".checklist small")) }

fn verdicts(tab: BrowserTab) -> List<Text> {
  [1, 2].map(row => tab.name_of(css(".checklist li:nth-child({row}) .verdict")))
}

test "the close-up shows the selected point's wedges, clockwise, with the narrow one marked" {
  tab = open_tab("/")
  expect tab.texts(css(".wedge")) == ["135°", "90°", "45°", "90°"]
  tab.click(point("D3"))
  expect tab.texts(css(".close-up h2")) == ["Point D3"]
  expect tab.texts(css(".wedge")) == ["90°", "135°", "90°", "45°"]
  expect tab.texts(css(".wedge text[x='-46'][y='-110']")) == ["45°"]
  expect tab.attribute(css(".narrowest path"), "d") == "M0 0L-120 -120A170 170 0 0 1 0 -170Z"
}

test "a crease in the close-up is the same crease as on the napkin" {
  tab = open_tab("/")
  expect tab.attribute("Crease 1, north: blank", "transform") == "matrix(0 -1 1 0 0 0)"
  tab.click("Crease 4, west: blank")
  expect state_of(tab, crease("A2–C2")) == "ridge"
  tab.click(crease("A2–C2"))
  tab.press_in("Crease 4, west: valley", "enter")
  expect state_of(tab, crease("A2–C2")) == "blank"
}

test "the close-up follows a click elsewhere, but stays for a crease that it shows" {
  tab = open_tab("/")
  tab.click(crease("C4–C5"))
  expect tab.texts(css(".close-up h2")) == ["Point C4"]
  tab.click(crease("D3–C4"))
  expect tab.texts(css(".close-up h2")) == ["Point C4"]
}

test "each rule is judged by itself" {
  tab = open_tab("/")
  expect verdicts(tab) == ["undecided", "undecided"]
  expect details(tab) == [
    "4 creases split 3 and 1. Here: 0 ridges, 2 valleys.",
    "The gold wedge has a valley so far.",
  ]

  tab.click(crease("C1–C2"))
  expect tab.is_visible("Once the gold wedge has one of each, the counts can’t differ by two.")

  tab.click(crease("A2–C2"))
  expect verdicts(tab) == ["broken", "holds"]

  tab.click(crease("A2–C2"))
  expect verdicts(tab) == ["holds", "broken"]
  expect details(tab)
    == ["4 creases split 3 and 1. Here: 1 ridge, 3 valleys.", "The gold wedge has two valleys."]
}

test "a point that obeys both rules but can't fold isn't called flat" {
  tab = steps.open_jammed_point()
  expect tab.texts(css(".wedge")) == ["45°", "45°", "135°", "135°"]
  expect verdicts(tab) == ["holds", "holds"] and tab.count(css(".narrowest")) == 0
  expect state_of(tab, point("D6")) == "jams" and tab.texts(css(".standing")) == ["jams"]
  expect tab.has_text(css(".trouble"), "pass through itself") and tab.count(css(".swatch")) == 0
  expect steps.progress(tab).ends_with("· 0 of 16 points flat")
}

// The sixth crease is pinned as a valley.
test "six creases split 4 and 2, and a fifth valley is one too many" {
  tab = open_tab("/?napkin=dinner-6")
  tab.click(point("B5"))
  expect tab.texts(css(".wedge")) == ["45°", "90°", "45°", "45°", "90°", "45°"]
  for key in "1 1 2 2 3 3".words() { tab.press(key) }
  expect details(tab)
    == ["6 creases split 4 and 2. Here: 0 ridges, 4 valleys.", "No wedge here is that narrow."]
  expect verdicts(tab) == ["undecided", "holds"]
  for key in "4 4".words() { tab.press(key) }
  expect verdicts(tab) == ["broken", "holds"]
}

// The sixth crease is pinned as a ridge.
test "eight creases split 5 and 3, and a sixth ridge is one too many" {
  tab = open_tab("/?napkin=luncheon-10")
  tab.click(point("D4"))
  for key in "1 2 3 8".words() { tab.press(key) }
  expect details(tab)[0] == "8 creases split 5 and 3. Here: 5 ridges, 0 valleys."
  expect verdicts(tab) == ["undecided", "holds"]
  tab.press("4")
  expect verdicts(tab) == ["broken", "holds"] and tab.texts(css(".standing")) == ["breaks a rule"]
  for key in "4 5 5 7 7".words() { tab.press(key) }
  expect verdicts(tab) == ["holds", "holds"] and tab.texts(css(".standing")) == ["lies flat"]
}

test "the gold wedge's note follows the labels on its two sides" {
  tab = open_tab("/?napkin=luncheon-3")
  tab.click(point("C3"))
  expect tab.texts(css(".wedge")) == ["135°", "90°", "45°", "90°"]
  expect tab.texts(css(".narrowest")) == ["45°"]
  for (key, note, verdict) in [
    ("1", "no labels yet", "undecided"),
    ("4", "a ridge so far", "undecided"),
    ("3", "two ridges", "broken"),
    ("3", "a ridge and a valley", "holds"),
    ("4", "two valleys", "broken"),
    ("4", "a valley so far", "undecided"),
  ] {
    tab.press(key)
    expect details(tab)[1] == "The gold wedge has {note}." and verdicts(tab)[1] == verdict
  }
}

// These are Lucide's drawings. The tick has two strokes that join, and the cross two that don't.
test "a rule that holds has a tick, a broken one has a cross, and an undecided one has neither" {
  tab = open_tab("/")
  dashes = tab.attribute(css(".checklist li:first-child path"), "d") else panic("no icon")
  for name in ["C1–C2", "A2–C2"] { tab.click(crease(name)) }
  expect tab.texts(css(".checklist li.broken div"))[0]
    .starts_with("Ridges and valleys differ in number by two.")
  expect tab.texts(css(".checklist li.holds div"))[0]
    .starts_with("A wedge narrower than both its neighbors has one of each.")
  tick = tab.attribute(css(".checklist .holds path"), "d") else panic("no icon")
  cross = tab.attribute(css(".checklist .broken path"), "d") else panic("no icon")
  expect tick.ends_with("M16 9l-5.5 5.5L8 12") and cross.ends_with("M15 9l-6 6M9 9l6 6")
  expect dashes != tick and dashes != cross
}

test "the note that the two rules clash shows only while neither has a cross" {
  tab = open_tab("/")
  expect tab.count(css(".trouble")) == 0
  tab.click(crease("C1–C2"))
  expect tab.count(css(".trouble")) == 1
  for _ in 0..2 {
    tab.click(crease("A2–C2"))
    expect verdicts(tab).has("broken") and tab.count(css(".trouble")) == 0
  }
}

// Each heading is in tenths, east and south.
test "each of eight creases in the close-up is named and drawn as the one that it stands for" {
  tab = open_tab("/?napkin=luncheon-10")
  tab.click(point("D4"))
  for i, (words, name, heading) in [
    ("north", "D2–D4", (0.0, -10.0)),
    ("northeast", "E3–D4", (7.0, -7.0)),
    ("east", "D4–F4", (10.0, 0.0)),
    ("southeast", "D4–E5", (7.0, 7.0)),
    ("south", "D4–D6", (0.0, 10.0)),
    ("southwest", "D4–C5", (-7.0, 7.0)),
    ("west", "B4–D4", (-10.0, 0.0)),
    ("northwest", "C3–D4", (-7.0, -7.0)),
  ] {
    spoke = css(".disc .crease[aria-label^='Crease {i + 1}, {words}:']")
    [cos, sin, ..] =
      numbers_in(tab.attribute(spoke, "transform"), "matrix(") else panic("not a matrix")
    expect ((cos * 10.0).round(), (sin * 10.0).round()) == heading
    tab.click(spoke)
    state = if words == "southwest" { "ridge, pinned" } else { "ridge" }
    expect state_of(tab, spoke) == state and state_of(tab, crease(name)) == state
  }
}
