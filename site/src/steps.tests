// Steps and questions that the page tests share.
//
// Most of those tests play the first cocktail napkin, whose answer here was worked out by hand. Its
// starting labels are the valleys C2–D3 and C2–B3, and the ridges B3–C4 and D3–E3.
import json
import test_tabs { BrowserTab, css, open_tab }

import ./drawer { Sheet }
import ./logic/helpers { labels_of }
import ./logic/rules { Label }
import ./making/napkin { Napkin }

pub const first_ridges: List<Text> = ["A2–C2", "D1–D3", "D3–C4", "C4–C5"]
pub const first_valleys: List<Text> = ["C1–C2", "A3–B3", "B3–B5", "C4–E4"]

pub fn crease(name: Str) -> Text { css(".board .crease[aria-label^='{name}:']") }

pub fn crease_at(position: Int) -> Text { css(".board > :nth-child({position + 1} of .crease)") }

pub fn point(name: Str) -> Text { css(".point[aria-label^='Point {name}:']") }

// What a screen reader is told about a crease or a point, after its name.
pub fn state_of(tab: BrowserTab, target: Str) -> Text {
  words = tab.attribute(target, "aria-label") else panic("no label")
  words.cut_text(": ").1 else panic("no state")
}

// Every crease on the napkin, in the order that they're drawn, as in "C2–D3: valley, pinned".
pub fn creases_shown(tab: BrowserTab) -> List<Text> {
  screen = tab.screen()
  board = screen.lines().first_where(line => line.starts_with("(Napkin)")) else panic("no napkin")
  board.split('[').list().map(control => "{control.cut(']').0}").filter(it => it.contains("–"))
}

// Reads an attribute such as "matrix(0 1 -1 0 720 0)".
pub fn numbers_in(text: Str?, prefix: Str) -> List<F64> {
  rest = text?.strip_prefix(prefix) else panic("no {prefix}")
  rest.replace(")", "").words().list().map(word => word.to_float() else panic("not a number"))
}

pub fn progress(tab: BrowserTab) -> Text { tab.texts(css(".progress")).join("") }

pub fn solve_first_napkin(tab: BrowserTab) {
  for name in first_ridges + first_valleys + first_valleys { tab.click(crease(name)) }
}

// Labels D6, whose wedges are 45°, 45°, 135° and 135°, so that its one valley is between the wide
// two.
pub fn open_jammed_point() -> BrowserTab {
  tab = open_tab("/?napkin=luncheon-3")
  tab.click(point("D6"))
  for key in "1 2 3 4 4".words() { tab.press(key) }
  tab
}

pub fn choose_kind(tab: BrowserTab, title: Str) { tab.click(css("[role=tab]", showing: title)) }

pub fn napkin_name(tab: BrowserTab) -> Text { tab.texts(css(".napkin-name")).join("") }

// What each kind's tab says under its title, such as "1 done" or "4 × 4".
pub fn done_counts(tab: BrowserTab) -> List<Text> { tab.texts(css(".kind small")) }

pub fn remark(tab: BrowserTab) -> Text { tab.texts(css(".remark p")).join("") }

// Labels blank creases, as in "I6–J7 ridge, I6–J6 valley".
pub fn label(tab: BrowserTab, labels: Str) {
  for pair in labels.split(',').list().filter(it => not it.is_empty()) {
    (name, kind) = pair.trim().cut(' ')
    if kind == "ridge" { tab.click(crease(name)) } else { tab.right_click(crease(name)) }
  }
}

pub const damaged_save_notice = "Some saved work couldn’t be read, so that part starts afresh."

// What each toast says, without its buttons. The newest comes first.
pub fn notices(tab: BrowserTab) -> List<Text> {
  tab.texts(css(".toast"))
    .map(it => "{it.replace("×", "").replace("Undo it", "").replace("Try again", "").trim()}")
}

// Returns the link without its site, which is how a test's tab takes an address.
pub fn copy_link(tab: BrowserTab) -> Text {
  tab.click(test_tabs.role(:button, "Copy link"))
  rest = tab.copied()?.cut_text("://").1 else panic("no whole link was copied")
  "/{rest.cut('/').1 else panic("no path")}"
}

// The creases that have a label and no pin.
pub fn labeled(tab: BrowserTab) -> List<Text> {
  creases_shown(tab).filter(it => not it.ends_with("blank") and not it.ends_with("pinned"))
}

// The creases that are in pencil, as in "C4–E4: ridge, in pencil".
pub fn pencil_shown(tab: BrowserTab) -> List<Text> {
  creases_shown(tab).filter(it => it.contains("in pencil"))
}

// Banquet No. 5 with every label that single points force. Its answer makes I6–J6 and J6–J7 ridges,
// and I6–J7 and J6–K6 valleys.
pub const stall =
  "VVVRVRRRRVVVRRRRVVVRRVVVVVRVVVVVRRVRVVVRRVVRVRVVVRVRVRVRVRRRRVVVRRVRRRV..R.V.RRVRRRR"
    + "VRRRRRVRVRRVRRVRVVRRVRVRVVRVRVVVRVVR"

pub const progress_at_stall = "4 creases left · 42 of 45 points flat"

pub fn open_stall() -> BrowserTab {
  open_labeled(Napkin { kind: :banquet, number: 5 }, labels_of(stall))
}

// Opens the page in a browser that has these keys and texts in its storage.
pub fn open_with(stored: [(Text, Text)], address: Str = "/", browser: Str = "tab") -> BrowserTab {
  tab = test_tabs.open_blank_tab(browser: browser)
  for (key, text) in stored { tab.store(:local, key, text) }
  tab.visit(address)
  tab
}

// Opens a napkin whose entry has these labels.
pub fn open_labeled(napkin: Napkin, labels: [Label]) -> BrowserTab {
  name = napkin.name()
  sheet = Sheet { napkin, labels, is_done: not labels.has(:blank), name }
  open_with([("napkins/{name}", json.encode(sheet))], "/?napkin={name}")
}

pub fn all_stored(tab: BrowserTab) -> Map<Text, Text> {
  Map.of(tab.stored_keys(:local), key => (key, tab.stored(:local, key) else panic("no text")))
}

pub fn expect_notice_covers_no_tab_or_crease(tab: BrowserTab) {
  for (width, height) in [(1280, 800), (390, 800), (390, 780)] {
    tab.resize(width, height)
    toast = tab.bounding_box(css(".toast"))
    expect not tab.bounding_boxes(css(".kind, .board .crease")).any(it => it.overlaps(toast))
  }
}

// A blank tab, in a browser of its own.
pub fn open_phone(has_touch: Bool) -> BrowserTab {
  tab = test_tabs.open_blank_tab(browser: "phone")
  if has_touch { tab.add_touch_screen() }
  tab.resize(390, 780)
  tab
}

// The napkin, the head waiter's words and all ten buttons are within a phone's window.
pub fn expect_all_in_view(tab: BrowserTab) {
  boxes = tab.bounding_boxes(css(".board, .remark, .toolbar button"))
  expect boxes.size == 12 and boxes.has(tab.bounding_box(css("[aria-label='Copy link']")))
  for box in boxes {
    expect box.x >= 0.0 and box.x + box.width <= 390.0
    expect box.y >= 0.0 and box.y + box.height <= 780.0
  }
}
