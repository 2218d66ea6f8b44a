import test_tabs { BrowserTab, css, open_tab }

import ../steps { crease, point, state_of }

with test_tabs

fn details(tab: BrowserTab) -> List<Text> { tab.texts(css(".checklist small")) }

fn verdicts(tab: BrowserTab) -> List<Text> {
  [1, 2].map(row => tab.name_of(css(".checklist li:nth-child({row}) .verdict")))
}

test "the close-up shows the selected point's wedges, clockwise, with the narrow one marked" {
  tab = open_tab("/")
  expect tab.texts(css(".wedge")) == ["135°", "90°", "45°", "90°"]
  tab.click(point("D3"))
  expect tab.texts(css(".close-up h2")) == ["Point D3"]
  expect tab.texts(css(".wedge")) == ["90°", "135°", "90°", "45°"]
  expect tab.texts(css(".wedge text[x='-46'][y='-110']")) == ["45°"]
  expect tab.attribute(css(".narrowest path"), "d") == "M0 0L-120 -120A170 170 0 0 1 0 -170Z"
}

test "a crease in the close-up is the same crease as on the napkin" {
  tab = open_tab("/")
  expect tab.attribute("Crease 1, north: blank", "transform") == "matrix(0 -1 1 0 0 0)"
  tab.click("Crease 4, west: blank")
  expect state_of(tab, crease("A2–C2")) == "ridge"
  tab.click(crease("A2–C2"))
  tab.press_in("Crease 4, west: valley", "enter")
  expect state_of(tab, crease("A2–C2")) == "blank"
}

test "the close-up follows a click elsewhere, but stays for a crease that it shows" {
  tab = open_tab("/")
  tab.click(crease("C4–C5"))
  expect tab.texts(css(".close-up h2")) == ["Point C4"]
  tab.click(crease("D3–C4"))
  expect tab.texts(css(".close-up h2")) == ["Point C4"]
}

test "each rule is judged by itself" {
  tab = open_tab("/")
  expect verdicts(tab) == ["undecided", "undecided"]
  expect details(tab) == [
    "4 creases split 3 and 1. Here: 0 ridges, 2 valleys.",
    "The gold wedge has a valley so far.",
  ]

  tab.click(crease("C1–C2"))
  expect tab.is_visible("Once the gold wedge has one of each, the counts can’t differ by two.")

  tab.click(crease("A2–C2"))
  expect verdicts(tab) == ["broken", "holds"]

  tab.click(crease("A2–C2"))
  expect verdicts(tab) == ["holds", "broken"]
  expect details(tab)
    == ["4 creases split 3 and 1. Here: 1 ridge, 3 valleys.", "The gold wedge has two valleys."]
}

test "a point that obeys both rules but can't fold isn't called flat" {
  tab = steps.open_jammed_point()
  expect tab.texts(css(".wedge")) == ["45°", "45°", "135°", "135°"]
  expect verdicts(tab) == ["holds", "holds"] and tab.count(css(".narrowest")) == 0
  expect state_of(tab, point("D6")) == "jams" and tab.texts(css(".standing")) == ["jams"]
  expect tab.has_text(css(".trouble"), "pass through itself") and tab.count(css(".swatch")) == 0
  expect steps.progress(tab).ends_with("· 0 of 16 points flat")
}
