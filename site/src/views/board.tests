import test_tabs { BrowserTab, css, open_tab }

import ../logic/grid { Direction }
import ../logic/helpers { spot_of }
import ../making/napkin { Kind }
import ../steps { crease, creases_shown, numbers_in, point, solve_first_napkin, state_of }

with test_tabs

const tick = "M-6 0l4 5l8 -10"
const exclamation_mark = "M0 -8V1M0 7V8"

// A point's classes, which give its color, and the signs that are drawn on it.
fn look_of(tab: BrowserTab, name: Str) -> (Text?, List<Text?>) {
  sign = css(".point[aria-label^='Point {name}:'] .sign")
  (
    tab.attribute(point(name), "class"),
    List.filled_by(tab.count(sign), _ => tab.attribute(sign, "d")),
  )
}

test "an open point has no sign, a broken one has a “!”, and a flat one has a tick" {
  tab = open_tab("/")
  expect look_of(tab, "C2") == ("point open", [])
  tab.click(crease("C1–C2"))
  expect look_of(tab, "C2") == ("point broken", [exclamation_mark])
  tab.click(crease("C1–C2"))
  tab.click(crease("A2–C2"))
  expect look_of(tab, "C2") == ("point flat", [tick])
  expect tab.count(css(".board .sign")) == 1
}

test "a jammed point has a “!”, and not a tick" {
  expect look_of(steps.open_jammed_point(), "D6") == ("point jammed", [exclamation_mark])
}

test "the studs turn to brass only when the napkin is solved" {
  tab = open_tab("/")
  for name in steps.first_ridges + steps.first_valleys { tab.click(crease(name)) }
  expect tab.count(css(".board.solved")) == 0 and tab.count(css(".ripple")) == 0
  for name in steps.first_valleys { tab.click(crease(name)) }
  expect tab.count(css(".board.solved")) == 1 and tab.count(css(".ripple")) == 4
}

test "a crease is drawn as the label that it's said to have, with a pin only if it was given" {
  tab = open_tab("/")
  if each(false, true) { solve_first_napkin(tab) }
  for words in creases_shown(tab) {
    (name, state) = (words.cut(':').0, words.cut_text(": ").1 else panic("no state"))
    drawn = ".board .crease[aria-label^='{name}:']"
    for label in ["blank", "ridge", "valley"] {
      expect (tab.count(css("{drawn}.{label} > .thread")) == 1) == state.starts_with(label)
    }

    expect (tab.count(css("{drawn} .pin")) == 1) == state.ends_with("pinned")
  }
}

// The player reads the angles off the drawing, so it has to be true to the grid at every size.
test "each crease is drawn between the two spots in its name" {
  set_time_limit(120s)
  kind = each(Kind.cocktail, :luncheon, :dinner, :banquet)
  tab = open_tab("/?napkin={kind.name}-2")
  square = 960.0 / F64(kind.size)
  for words in creases_shown(tab) {
    name = words.cut(':').0
    [cos, sin, _, _, x, y] =
      numbers_in(tab.attribute(crease(name), "transform"), "matrix(") else panic("not a matrix")
    thread = css(".board .crease[aria-label^='{name}:'] .thread")
    length = numbers_in(tab.attribute(thread, "d"), "M0 0H")[0]
    drawn = [(x, y), (x + cos * length, y + sin * length)]
    for end, spot in name.split_text("–").list().map(it => spot_of(it)) {
      expect (drawn[end].0 - square * F64(spot.x)).abs() < 0.01
      expect (drawn[end].1 - square * F64(spot.y)).abs() < 0.01
    }
  }
}

// The place on the napkin that's this share of the way along a crease, from its first spot.
fn along(name: Str, kind: Kind, share: F64) -> (F64, F64) {
  [from, to] = name.split_text("–").list().map(it => spot_of(it)) else panic("not a crease")
  square = 960.0 / F64(kind.size)
  (
    square * (F64(from.x) + share * F64(to.x - from.x)),
    square * (F64(from.y) + share * F64(to.y - from.y)),
  )
}

fn click_at(tab: BrowserTab, place: (F64, F64)) {
  tab.point_at(css(".board"), place.0, place.1)
  tab.pointer_down()
  tab.pointer_up()
}

fn close_up_title(tab: BrowserTab) -> Text { tab.texts(css(".close-up h2")).join("") }

test "a short crease takes clicks near its points, and a dot still selects its point" {
  tab = open_tab("/?napkin=banquet-3")
  click_at(tab, along("D2–D3", :banquet, 0.3))
  expect state_of(tab, crease("D2–D3")) == "ridge"
  click_at(tab, along("D2–D3", :banquet, 0.7))
  expect state_of(tab, crease("D2–D3")) == "valley"
  labeled = creases_shown(tab)
  for (share, name) in [(0.0, "D2"), (1.0, "D3")] {
    click_at(tab, along("D2–D3", :banquet, share))
    expect close_up_title(tab) == "Point {name}" and creases_shown(tab) == labeled
  }
}

fn open_napkin(kind: Kind, has_touch_screen: Bool) -> BrowserTab {
  tab = test_tabs.open_blank_tab()
  if has_touch_screen { tab.add_touch_screen() }
  tab.visit("/?napkin={kind.name}-3")
  tab
}

// For each direction, the shortest blank crease that runs that way, between two points if any does.
fn shortest_creases(tab: BrowserTab, kind: Kind) -> List<Text> {
  var shortest = Map<Direction, ((Int, Int), Text)>()
  for words in creases_shown(tab).filter(it => it.ends_with("blank")) {
    name = "{words.cut(':').0}"
    ends = name.split_text("–").list().map(it => spot_of(it))
    rank = (ends[0].blocks_to(ends[1]), ends.count(it => not it.is_inner(kind.size)))
    edit best = shortest.get_or_insert(ends[0].direction_to(ends[1]), (rank, name))
    if rank < best.0 { best = (rank, name) }
  }

  shortest.values().map(it => it.1)
}

test "at every size, the mouse finds a crease all along its middle half" {
  set_time_limit(120s)
  kind = each(Kind.cocktail, :luncheon, :dinner, :banquet)
  tab = open_napkin(kind, each(false, true))
  names = shortest_creases(tab, kind)
  expect names.size >= 3
  for name in names {
    for (share, label) in [(0.25, "ridge"), (0.75, "valley"), (0.5, "blank")] {
      click_at(tab, along(name, kind, share))
      expect state_of(tab, crease(name)) == label
    }
  }
}

// Places that are this far from D3 on Banquet No. 3, in each of the eight directions.
fn around_point(distance: F64) -> List<(F64, F64)> {
  (x, y) = along("D2–D3", :banquet, 1.0)
  List.filled_by(8, step => {
    angle = (45.0 * F64(step)).to_radians()
    (x + distance * angle.cos(), y + distance * angle.sin())
  })
}

// A dot is largest when it has a “!”, where its radius is a little over 21.
test "the mouse selects a point from anywhere on its dot" {
  set_time_limit(120s)
  tab = open_napkin(:banquet, false)
  tab.click(point("D3"))
  for key in "1 2 3 4 4".words() { tab.press(key) }
  expect state_of(tab, point("D3")) == "breaks a rule"
  labeled = creases_shown(tab)
  for place in around_point(20.0) {
    tab.click(point("D2"))
    click_at(tab, place)
    expect close_up_title(tab) == "Point D3" and creases_shown(tab) == labeled
  }
}

// A halo's radius is 34, though near its edge Chromium may move a tap onto a diagonal crease. A
// laptop may have a touch screen and not say so, and a tablet may have a mouse.
test "a finger selects a point from out in its halo, even just after the mouse was used" {
  set_time_limit(120s)
  tab = open_napkin(:banquet, each(false, true))
  follows_mouse = each(false, true)
  labeled = creases_shown(tab)
  for (x, y) in around_point(26.0) + around_point(32.0).chunks(2).map(pair => pair[0]) {
    if follows_mouse { tab.click(point("D2")) } else { tab.tap(point("D2")) }
    tab.finger_down(css(".board"), x, y)
    tab.finger_up()
    expect close_up_title(tab) == "Point D3" and creases_shown(tab) == labeled
  }
}
