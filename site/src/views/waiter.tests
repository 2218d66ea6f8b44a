import test_tabs { css, open_tab }

import ../steps { crease, napkin_name, point, progress, remark, solve_first_napkin, state_of }

with test_tabs

test "a hint explains a step, marks its crease, and labels it only if asked" {
  tab = open_tab("/")
  tab.click(point("D3"))
  tab.click("Hint")
  expect remark(tab) == "The narrow wedge at D3 needs one of each, so D1–D3 is a ridge."
  expect tab.name_of(css(".board .hinted")) == "D1–D3: blank"
  tab.click("Label it")
  expect state_of(tab, crease("D1–D3")) == "ridge" and tab.count(css(".hinted")) == 0
  tab.click("Hint")
  expect remark(tab).ends_with("the other two creases there must match: D3–C4 is a ridge.")
}

test "the close-up moves to the point that a hint speaks of" {
  tab = open_tab("/")
  for key in "1 1 4 h".words() { tab.press(key) }
  expect remark(tab).starts_with("The narrow wedge at B3 ")
  expect tab.texts(css(".close-up h2")) == ["Point B3"]
}

test "a hint at a point with no narrow wedge gives the count" {
  tab = open_tab("/?napkin=luncheon-3")
  tab.click(point("D6"))
  for key in "1 2 2 3 h".words() { tab.press(key) }
  expect remark(tab)
    == "D6 has 2 ridges, 1 valley. They can only end up two apart if D6–C7 is a ridge."
}

test "a hint points out a slip, and can mend it" {
  tab = open_tab("/")
  tab.click(crease("C4–E4"))
  tab.press("h")
  expect remark(tab) == "A small slip, I’m afraid. C4–E4 should be a valley."
  tab.press("h")
  expect state_of(tab, crease("C4–E4")) == "valley"
}

test "a hint is withdrawn when the labels or the napkin change" {
  tab = open_tab("/")
  tab.click(crease("A2–C2"))
  tab.click("Hint")
  expect tab.is_visible("Label it")
  tab.click(each("Undo", "Start over", "Next napkin", "B3–B5: blank"))
  expect not tab.is_visible("Label it") and tab.count(css(".hinted")) == 0
}

test "hints lead through a banquet napkin, and a trial starts from the label that's wrong" {
  set_time_limit(120s)
  (number, conclusion) = each((1, "valley"), (2, "ridge"))
  tab = open_tab("/?napkin=banquet-{number}")
  var concluded = Set<Text>()
  for blanks in reverse 1..=tab.count(css(".board .blank")) {
    expect progress(tab).starts_with("{blanks} crease")
    tab.press("h")
    if remark(tab).starts_with("No single point") {
      name = "{tab.name_of(css(".board .hinted")).cut(':').0}"
      advice = remark(tab)
      while not tab.is_visible("Conclude it") {
        for _ in 0..2 { tab.press("h") }
        expect progress(tab).starts_with("{blanks} crease")
      }

      (last, broken) = (remark(tab), tab.texts(css(".close-up:has(.standing.broken) h2"))[0])
      tab.press("h")
      label = state_of(tab, crease(name))
      tried = if label == "ridge" { "valley" } else { "ridge" }
      expect advice
        == "No single point helps now. Try {name} as a {tried} in pencil, and we’ll follow what that forces."
      expect last
        == "If {name} is a {tried}, {broken.cut(' ').1 else ""} breaks a rule. So {name} is a {label}."
      concluded.add(label)
    } else {
      tab.press("h")
    }
  }

  expect concluded.has(conclusion) and remark(tab).starts_with("Impeccable.")
}

test "the finish claims flatness only around the points, and leads on" {
  tab = open_tab("/")
  solve_first_napkin(tab)
  expect remark(tab)
    == "Impeccable. Every crease is back, and the cloth lies flat around each of its 4 points."
  expect tab.has_text(css(".remark small"), "isn’t checked")
  tab.click("Another napkin")
  expect napkin_name(tab) == "Cocktail No. 2" and not progress(tab).starts_with("0 ")
}

test "a napkin that's full but wrong isn't finished" {
  tab = open_tab("/")
  for name in steps.first_ridges + steps.first_valleys { tab.click(crease(name)) }
  expect remark(tab) == "Every crease has a label, but not every point is happy. Look for a “!”."
}

test "the legend draws a ridge and a valley as the napkin does" {
  tab = open_tab("/")
  label = each("ridge", "valley")
  expect tab.texts(css(".legend li:has(.{label} > .thread)")) == [label]
}

test "a double click on the last hint leaves the finished napkin on the table" {
  tab = open_tab("/")
  for _ in 0..15 { tab.press("h") }
  tab.double_click("Label it")
  expect napkin_name(tab) == "Cocktail No. 1" and remark(tab).starts_with("Impeccable.")
}

test "the legend draws pencil and the guess as the napkin does" {
  tab = open_tab("/")
  expect tab.texts(css(".legend li:has(.sleeve)")) == ["pencil", "your guess"]
  expect tab.texts(css(".legend li:has(.blot)")) == ["your guess"]
}
