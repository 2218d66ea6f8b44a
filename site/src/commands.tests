import test_tabs { css, open_tab }

import ./steps { crease, napkin_name, progress, solve_first_napkin, state_of }

with test_tabs

test "undo and redo go a click at a time, and show where the change was" {
  tab = open_tab("/")
  expect tab.is_disabled("Undo") and tab.is_disabled("Redo") and tab.is_disabled("Start over")
  tab.click(crease("C1–C2"))
  tab.click(crease("C4–C5"))
  tab.click("Undo")
  expect state_of(tab, crease("C4–C5")) == "blank" and state_of(tab, crease("C1–C2")) == "ridge"
  tab.press("ctrl+z")
  expect tab.texts(css(".close-up h2")) == ["Point C2"] and tab.is_disabled("Undo")
  tab.click("Redo")
  expect state_of(tab, crease("C1–C2")) == "ridge"
}

test "the keyboard can redo" {
  tab = open_tab("/")
  for key in ["1", "ctrl+z", "ctrl+shift+z"] { tab.press(key) }
  expect state_of(tab, crease("C1–C2")) == "ridge"
}

test "starting over keeps the pinned labels, and can be undone" {
  tab = open_tab("/")
  solve_first_napkin(tab)
  tab.click("Start over")
  expect progress(tab) == "8 creases left · 0 of 4 points flat"
  tab.click("Undo")
  expect progress(tab) == "0 creases left · 4 of 4 points flat"
}

test "undo doesn't reach back to another napkin, or count a click on a pin" {
  tab = open_tab("/")
  tab.click(crease("C2–D3"))
  expect tab.is_disabled("Undo")
  tab.click(crease("C1–C2"))
  tab.click("Next napkin")
  expect tab.is_disabled("Undo")
}

test "the first napkin can be finished with the keyboard alone" {
  tab = open_tab("/")
  for key in "1 1 4 8 right 3 3 4 4 right 1 3 down 2 2 3".words() { tab.press(key) }
  expect progress(tab) == "0 creases left · 4 of 4 points flat"
}

test "up and down go to the nearest point, and left and right go in reading order" {
  tab = open_tab("/")
  for (key, name) in [("down", "C4"), ("left", "D3"), ("up", "C2"), ("right", "B3")] {
    tab.press(key)
    expect tab.texts(css(".close-up h2")) == ["Point {name}"]
  }
}

test "up and down stop at the edge, and left and right go round" {
  tab = open_tab("/")
  for (key, name) in [("up", "C2"), ("left", "C4"), ("down", "C4"), ("right", "C2")] {
    tab.press(key)
    expect tab.texts(css(".close-up h2")) == ["Point {name}"]
  }
}

test "an arrow key on the tabs changes the napkin, and doesn't move the close-up too" {
  tab = open_tab("/")
  tab.press_in(css("[role=tab][aria-selected=true]"), "right")
  expect napkin_name(tab) == "Luncheon No. 1"
  fresh = open_tab("/?napkin=luncheon-1", browser: "other")
  expect tab.texts(css(".close-up h2")) == fresh.texts(css(".close-up h2"))
}

test "keys don't reach the napkin while the help is open" {
  tab = open_tab("/")
  tab.click("How to play")
  expect tab.is_visible("What “lies flat” means")
  tab.press("1")
  tab.click("Back to the table")
  expect state_of(tab, crease("C1–C2")) == "blank"
  tab.press("1")
  expect state_of(tab, crease("C1–C2")) == "ridge"
}

fn hold(tab: test_tabs.BrowserTab, key: Str, repeats: Int) {
  tab.key_down(key)
  for _ in 0..repeats { tab.key_repeat(key) }
  tab.key_up(key)
}

test "holding H gives one hint, and doesn't solve the napkin" {
  tab = open_tab("/")
  hold(tab, "h", 20)
  expect progress(tab) == "8 creases left · 0 of 4 points flat" and tab.is_visible("Label it")
}

// The napkin that's showing, its labels, and whether a hint is on offer.
fn game_shown(tab: test_tabs.BrowserTab) -> List<Text> {
  [napkin_name(tab)] + steps.creases_shown(tab) + tab.texts(css(".toolbar .primary"))
}

// This tries each shortcut but undo and redo, and each control that can label a crease.
test "a key that's held does no more to the game than one press" {
  set_time_limit(120s)
  shortcuts =
    all_keys().filter(it => it.id is not :undo | :redo).map(it => ("Next napkin", it.keys))
  controls = ["Hint", "Crease 1, north: blank", "C1–C2: blank"]
  presses = shortcuts + controls.flat_map(it => [(it, "enter"), (it, "space")])
  (control, key) = presses[each(0..presses.size)]
  (pressed, held) = (open_tab("/"), open_tab("/", browser: "other"))
  pressed.press_in(control, key)
  held.focus(control)
  hold(held, key, 4)
  expect game_shown(held) == game_shown(pressed)
}

test "an arrow key that's held goes on from point to point" {
  tab = open_tab("/")
  hold(tab, "right", 2)
  expect tab.texts(css(".close-up h2")) == ["Point C4"]
}

test "undo and redo go on while their keys are held" {
  tab = open_tab("/")
  for name in ["A2–C2", "D1–D3", "C4–C5"] { tab.click(crease(name)) }
  tab.key_down("ctrl")
  hold(tab, "z", 2)
  expect progress(tab).starts_with("8 creases")
  tab.key_down("shift")
  hold(tab, "z", 2)
  expect progress(tab).starts_with("5 creases")
}

test "after a click on a size, Right moves to the next point, and Undo is kept" {
  tab = open_tab("/?napkin=cocktail-1")
  steps.choose_kind(tab, "Luncheon")
  for key in ["2", "right"] { tab.press(key) }
  expect napkin_name(tab) == "Luncheon No. 1" and state_of(tab, crease("B2–B3")) == "ridge"
  expect progress(tab).starts_with("21 creases") and tab.is_enabled("Undo")
  expect tab.texts(css(".close-up h2")) == ["Point F2"]
}

test "Left and Right change the size once the Tab key has reached it, even after a click" {
  tab = open_tab("/?napkin=cocktail-1")
  if each(false, true) {
    steps.choose_kind(tab, "Cocktail")
    tab.press("tab")
    while not tab.is_focused(css("[role=tab][aria-selected=true]")) { tab.press("shift+tab") }
  } else {
    tab.press("tab")
  }

  for (key, kind) in [
    ("right", "Luncheon"), ("enter", "Luncheon"), ("right", "Dinner"), ("left", "Luncheon"),
  ] {
    tab.press(key)
    expect napkin_name(tab) == "{kind} No. 1"
  }
}

type Pointer = mouse | finger | mouse_that_slips_off

// The napkin and the point that each of the four arrows leads to, in turn.
fn tour(tab: test_tabs.BrowserTab) -> List<Text> {
  var stops = List<Text>()
  for key in ["right", "down", "left", "up"] {
    tab.press(key)
    stops.extend([napkin_name(tab)] + tab.texts(css(".close-up h2")))
  }

  stops
}

test "whichever control a mouse or a finger has pressed, all four arrows move between points" {
  set_time_limit(120s)
  sizes = List.filled_by(4, at => css("[role=tab]:nth-child({at + 1})"))
  controls = sizes + ["Next napkin", "Try it", "Copy link"]
  control = controls[each(0..controls.size)]
  tab = open_tab("/?napkin=cocktail-1")
  if each(false, true) { tab.press("tab") }
  match Pointer.all[each(0..Pointer.all.size)] {
    :mouse => tab.click(control)
    :finger => tab.tap(control)
    :mouse_that_slips_off => {
      tab.hover(control)
      tab.pointer_down()
      tab.point_at(css("h1"), 5.0, 5.0)
      tab.pointer_up()
    }
  }

  expected = tour(open_tab(tab.address(), browser: "untouched"))
  expect tour(tab) == expected and expected[1] != expected[3]
}
