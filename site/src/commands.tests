import test_tabs { css, open_tab }

import ./steps { crease, napkin_name, progress, solve_first_napkin, state_of }

with test_tabs

test "undo and redo go a click at a time, and show where the change was" {
  tab = open_tab("/")
  expect tab.is_disabled("Undo") and tab.is_disabled("Redo") and tab.is_disabled("Start over")
  tab.click(crease("C1–C2"))
  tab.click(crease("C4–C5"))
  tab.click("Undo")
  expect state_of(tab, crease("C4–C5")) == "blank" and state_of(tab, crease("C1–C2")) == "ridge"
  tab.press("ctrl+z")
  expect tab.texts(css(".close-up h2")) == ["Point C2"] and tab.is_disabled("Undo")
  tab.click("Redo")
  expect state_of(tab, crease("C1–C2")) == "ridge"
}

test "the keyboard can redo" {
  tab = open_tab("/")
  for key in ["1", "ctrl+z", "ctrl+shift+z"] { tab.press(key) }
  expect state_of(tab, crease("C1–C2")) == "ridge"
}

test "starting over keeps the pinned labels, and can be undone" {
  tab = open_tab("/")
  solve_first_napkin(tab)
  tab.click("Start over")
  expect progress(tab) == "8 creases left · 0 of 4 points flat"
  tab.click("Undo")
  expect progress(tab) == "0 creases left · 4 of 4 points flat"
}

test "undo doesn't reach back to another napkin, or count a click on a pin" {
  tab = open_tab("/")
  tab.click(crease("C2–D3"))
  expect tab.is_disabled("Undo")
  tab.click(crease("C1–C2"))
  tab.click("Next napkin")
  expect tab.is_disabled("Undo")
}

test "the first napkin can be finished with the keyboard alone" {
  tab = open_tab("/")
  for key in "1 1 4 8 right 3 3 4 4 right 1 3 down 2 2 3".words() { tab.press(key) }
  expect progress(tab) == "0 creases left · 4 of 4 points flat"
}

test "up and down go to the nearest point, and left and right go in reading order" {
  tab = open_tab("/")
  for (key, name) in [("down", "C4"), ("left", "D3"), ("up", "C2"), ("right", "B3")] {
    tab.press(key)
    expect tab.texts(css(".close-up h2")) == ["Point {name}"]
  }
}

test "an arrow key on the tabs changes the napkin, and doesn't move the close-up too" {
  tab = open_tab("/")
  tab.press_in(css("[role=tab][aria-selected=true]"), "right")
  expect napkin_name(tab) == "Luncheon No. 1"
  fresh = open_tab("/?napkin=luncheon-1", browser: "other")
  expect tab.texts(css(".close-up h2")) == fresh.texts(css(".close-up h2"))
}

test "keys don't reach the napkin while the help is open" {
  tab = open_tab("/")
  tab.click("How to play")
  expect tab.is_visible("What “lies flat” means")
  tab.press("1")
  tab.click("Back to the table")
  expect state_of(tab, crease("C1–C2")) == "blank"
  tab.press("1")
  expect state_of(tab, crease("C1–C2")) == "ridge"
}

fn hold(tab: test_tabs.BrowserTab, key: Str, repeats: Int) {
  tab.key_down(key)
  for _ in 0..repeats { tab.key_repeat(key) }
  tab.key_up(key)
}

test "holding H gives one hint, and doesn't solve the napkin" {
  tab = open_tab("/")
  hold(tab, "h", 20)
  expect progress(tab) == "8 creases left · 0 of 4 points flat" and tab.is_visible("Label it")
}
