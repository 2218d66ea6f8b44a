import test_tabs { BrowserTab, css, open_tab }

import ../logic/helpers { spot_of }
import ../making/napkin { Kind }
import ../steps { crease, creases_shown, numbers_in, point, solve_first_napkin, state_of }

with test_tabs

const tick = "M-6 0l4 5l8 -10"
const exclamation_mark = "M0 -8V1M0 7V8"

// A point's classes, which give its color, and the signs that are drawn on it.
fn look_of(tab: BrowserTab, name: Str) -> (Text?, List<Text?>) {
  sign = css(".point[aria-label^='Point {name}:'] .sign")
  (
    tab.attribute(point(name), "class"),
    List.filled_by(tab.count(sign), _ => tab.attribute(sign, "d")),
  )
}

test "an open point has no sign, a broken one has a “!”, and a flat one has a tick" {
  tab = open_tab("/")
  expect look_of(tab, "C2") == ("point open", [])
  tab.click(crease("C1–C2"))
  expect look_of(tab, "C2") == ("point broken", [exclamation_mark])
  tab.click(crease("C1–C2"))
  tab.click(crease("A2–C2"))
  expect look_of(tab, "C2") == ("point flat", [tick])
  expect tab.count(css(".board .sign")) == 1
}

test "a jammed point has a “!”, and not a tick" {
  expect look_of(steps.open_jammed_point(), "D6") == ("point jammed", [exclamation_mark])
}

test "the studs turn to brass only when the napkin is solved" {
  tab = open_tab("/")
  for name in steps.first_ridges + steps.first_valleys { tab.click(crease(name)) }
  expect tab.count(css(".board.solved")) == 0 and tab.count(css(".ripple")) == 0
  for name in steps.first_valleys { tab.click(crease(name)) }
  expect tab.count(css(".board.solved")) == 1 and tab.count(css(".ripple")) == 4
}

test "a crease is drawn as the label that it's said to have, with a pin only if it was given" {
  tab = open_tab("/")
  if each(false, true) { solve_first_napkin(tab) }
  for words in creases_shown(tab) {
    (name, state) = (words.cut(':').0, words.cut_text(": ").1 else panic("no state"))
    drawn = ".board .crease[aria-label^='{name}:']"
    for label in ["blank", "ridge", "valley"] {
      expect (tab.count(css("{drawn}.{label} > .thread")) == 1) == state.starts_with(label)
    }

    expect (tab.count(css("{drawn} .pin")) == 1) == state.ends_with("pinned")
  }
}

// The player reads the angles off the drawing, so it has to be true to the grid at every size.
test "each crease is drawn between the two spots in its name" {
  set_time_limit(120s)
  kind = each(Kind.cocktail, :luncheon, :dinner, :banquet)
  tab = open_tab("/?napkin={kind.name}-2")
  square = 960.0 / F64(kind.size)
  for words in creases_shown(tab) {
    name = words.cut(':').0
    [cos, sin, _, _, x, y] =
      numbers_in(tab.attribute(crease(name), "transform"), "matrix(") else panic("not a matrix")
    thread = css(".board .crease[aria-label^='{name}:'] .thread")
    length = numbers_in(tab.attribute(thread, "d"), "M0 0H")[0]
    drawn = [(x, y), (x + cos * length, y + sin * length)]
    for end, spot in name.split_text("–").list().map(it => spot_of(it)) {
      expect (drawn[end].0 - square * F64(spot.x)).abs() < 0.01
      expect (drawn[end].1 - square * F64(spot.y)).abs() < 0.01
    }
  }
}

// The place on the napkin that's this share of the way along a crease, from its first spot.
fn along(name: Str, kind: Kind, share: F64) -> (F64, F64) {
  [from, to] = name.split_text("–").list().map(it => spot_of(it)) else panic("not a crease")
  square = 960.0 / F64(kind.size)
  (
    square * (F64(from.x) + share * F64(to.x - from.x)),
    square * (F64(from.y) + share * F64(to.y - from.y)),
  )
}

fn click_at(tab: BrowserTab, place: (F64, F64)) {
  tab.point_at(css(".board"), place.0, place.1)
  tab.pointer_down()
  tab.pointer_up()
}

fn close_up_title(tab: BrowserTab) -> Text { tab.texts(css(".close-up h2")).join("") }

test "a short crease takes clicks near its points, and a dot still selects its point" {
  tab = open_tab("/?napkin=banquet-3")
  click_at(tab, along("D2–D3", :banquet, 0.3))
  expect state_of(tab, crease("D2–D3")) == "ridge"
  click_at(tab, along("D2–D3", :banquet, 0.7))
  expect state_of(tab, crease("D2–D3")) == "valley"
  labeled = creases_shown(tab)
  for (share, name) in [(0.0, "D2"), (1.0, "D3")] {
    click_at(tab, along("D2–D3", :banquet, share))
    expect close_up_title(tab) == "Point {name}" and creases_shown(tab) == labeled
  }
}
