import test_tabs { BrowserTab, css, open_tab }

import ../steps { expect_all_in_view, napkin_name, open_phone }

with test_tabs

const main_button = ".toolbar .primary"

// The first napkin takes sixteen presses of H: one to offer each hint, and one to take it.
fn after_presses(count: Int) -> BrowserTab {
  tab = open_tab("/")
  for _ in 0..count { tab.press("h") }
  tab
}

test "a double click either stays with one napkin, or only opens the next" {
  set_time_limit(120s)
  (presses, napkin, blanks, button) = each(
    (0, 1, 7, "Hint"),
    (1, 1, 7, "Label it"),
    (14, 1, 0, "Another napkin"),
    (15, 1, 0, "Another napkin"),
    (16, 2, 16, "Hint"),
  )
  tab = after_presses(presses)
  tab.double_click(css(main_button))
  expect napkin_name(tab) == "Cocktail No. {napkin}" and tab.texts(css(main_button)) == [button]
  expect steps.progress(tab).starts_with("{blanks} creases")
}

test "separate presses go from the last hint to the next napkin, and on to its first hint" {
  tab = after_presses(15)
  is_keyboard = each(false, true)
  for button in ["Label it", "Another napkin", "Hint"] {
    if is_keyboard { tab.press_in(button, "enter") } else { tab.click(button) }
  }

  expect napkin_name(tab) == "Cocktail No. 2" and tab.is_visible("Label it")
}

test "after the last napkin of a size, “Another napkin” opens the first" {
  tab = open_tab("/?napkin=cocktail-100")
  while not tab.is_visible("Another napkin") { tab.press("h") }
  tab.click("Another napkin")
  expect napkin_name(tab) == "Cocktail No. 1" and steps.progress(tab).starts_with("8 creases left")
  expect steps.done_counts(tab)[0] == "1 done"
}

test "on a tablet, “Label it” appears just where “Hint” was" {
  tab = open_tab("/")
  tab.resize(1024, 1366)
  hint = tab.bounding_box("Hint")
  tab.click("Hint")
  expect tab.bounding_box("Label it") == hint
}

// These are windows that have the card beside the napkin. The keys bring up a hint, a point that
// breaks a rule, a slip, and a point that lies flat.
test "whatever the card says, its buttons stay under the finger" {
  set_time_limit(120s)
  (width, height) = each((900, 700), (900, 1200), (1024, 768), (1280, 1024), (1366, 650))
  tab = open_tab("/")
  tab.resize(width, height)
  first = tab.bounding_box(css(main_button))
  for key in "h 1 h h 4 h".words() {
    tab.press(key)
    expect (tab.bounding_box(css(main_button)).y - first.y).abs() < first.height / 2.0
  }
}

// These take the hints at the stall up to Conclude, and then try pencil that isn't forced.
const trial_keys = "h h h h h h h r t 1 2 2 5 5 h h h h"

test "the buttons stay under the finger through a trial, beside the napkin or below it" {
  set_time_limit(120s)
  (width, height) = each((390, 780), (900, 700), (1024, 768), (1280, 800), (1366, 650))
  tab = steps.open_stall()
  tab.resize(width, height)
  first = tab.bounding_box(css(".trial"))
  for key in trial_keys.words() {
    tab.press(key)
    expect (tab.bounding_box(css(".trial")).y - first.y).abs() < first.height / 2.0
  }
}

test "a phone shows the whole napkin, the head waiter's words and the buttons together" {
  set_time_limit(120s)
  tab = steps.open_stall()
  tab.resize(390, 780)
  disc = tab.bounding_box(css(".disc"))
  for key in trial_keys.words() {
    tab.press(key)
    expect_all_in_view(tab)
    expect tab.bounding_box(css(".disc")) == disc
  }
}

test "on a touch screen, each hint and the closing words are in view" {
  set_time_limit(240s)
  tab = open_phone(true)
  tab.visit("/?napkin={each("cocktail-1", "banquet-5")}")
  while tab.texts(css(main_button)) != ["Another napkin"] {
    tab.press("h")
    expect_all_in_view(tab)
  }

  expect tab.has_text(css(".remark"), "isn’t checked")
}

const stall_letters = steps.stall.lower_ascii().replace(".", "b")

// An address, some keys, and what he then says. Between them, they have each kind of remark.
const scenes: List<(Text, Text, Text)> = [
  ("cocktail-1", "", "Click a crease"),
  ("banquet-5", "", "A banquet fold"),
  ("cocktail-1&labels=nrrrvvrrrrrrr", "", "not every point is happy"),
  ("cocktail-1&labels=nvrrvvvrvrrvr", "", "isn’t checked"),
  ("cocktail-1", "1 1 4 h", "needs one of each"),
  ("cocktail-1", "h", "must match"),
  ("cocktail-1", "1 t right 4 h", "Mending it"),
  ("cocktail-1", "1 t right 4", "even without the pencil"),
  ("cocktail-1", "t", "writing in pencil"),
  ("cocktail-1", "t 1 1", "Your guess"),
  ("cocktail-1", "t 1", "You may conclude"),
  ("cocktail-1", "t 1 h", "So C1–C2 is"),
  ("cocktail-1", "t 1 1 4 4", "isn’t forced"),
  ("cocktail-1&labels=tQrrvvvrvrrvr", "h", "Keep your pencil"),
  (
    "luncheon-3&labels=tvrbbrbbbbbbbbvbbbrrbbbrbvbvbbbrrbvrrbPqb",
    "down down right h",
    "Unforced pencil aside",
  ),
  ("banquet-5&labels=n{stall_letters}", "h", "No single point"),
  ("banquet-5&labels=t{stall_letters.replace("bbrb", "bbrP")}", "h", "settles nothing"),
]

// The spare line is for longer names, and for a phone whose typeface is wider.
test "whatever the head waiter says fits a phone with a line to spare, by touch or mouse" {
  set_time_limit(120s)
  tab = open_phone(each(false, true))
  (napkin, keys, words) = scenes[each(0..scenes.size)]
  tab.visit("/?napkin={napkin}")
  for key in keys.words() { tab.press(key) }
  expect tab.has_text(css(".remark"), words)
  expect_all_in_view(tab)
  remark = tab.bounding_box(css(".remark"))
  expect remark.y + remark.height + 21.0 <= 780.0
}

// A touch screen has larger buttons, and "Another napkin" is the widest main one.
test "on a phone, the tools share one row with the main button, and don't overlap" {
  set_time_limit(120s)
  tab = test_tabs.open_blank_tab()
  if each(false, true) { tab.add_touch_screen() }
  tab.visit(each("/", "/?napkin=cocktail-1&labels=nvrrvvvrvrrvr"))
  for width in [320, 360, 390] {
    tab.resize(width, 780)
    boxes = tab.bounding_boxes(css("{main_button}, .tools button"))
    expect boxes.size == 6 and not tab.overflows_horizontally(css("html, .toolbar"))
    for at in 1..boxes.size {
      expect boxes[at].y == boxes[0].y and boxes[at].width >= 24.0
      expect boxes[at].x > boxes[at - 1].x + boxes[at - 1].width - 0.1
    }
  }
}
