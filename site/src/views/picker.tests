import test_tabs { BrowserTab, css, open_tab }

import ../making/napkin { Napkin }
import ../making/published
import ../steps { choose_kind, creases_shown, napkin_name }

with test_tabs

fn expect_drawing_of(tab: BrowserTab, napkin: Napkin) {
  puzzle = napkin.puzzle()
  expect tab.count(css(".board .crease")) == puzzle.pattern.creases.size
  expect tab.count(css(".board .point")) == puzzle.pattern.points.size
  expect tab.count(css(".board .pin")) == puzzle.givens.count(label => label != :blank)
}

test "the tabs and arrows choose a napkin, and its address can be shared" {
  tab = open_tab("/")
  choose_kind(tab, "Dinner")
  tab.click("Next napkin")
  expect napkin_name(tab) == "Dinner No. 2" and tab.address() == "/?napkin=dinner-2"
  expect_drawing_of(tab, Napkin { kind: :dinner, number: 2 })
  expect_drawing_of(open_tab(tab.address(), browser: "friend"), Napkin { kind: :dinner, number: 2 })
}

// The page makes its napkins in JavaScript, where the tests in making/ run as native code.
test "an address opens the napkin that was published under it" {
  set_time_limit(120s)
  name = "{each("cocktail", "luncheon", "dinner", "banquet")}-{each(1, 37, 100)}"
  published.expect_same(name, creases_shown(open_tab("/?napkin={name}")))
}

test "the numbers go round" {
  tab = open_tab("/")
  tab.click("Previous napkin")
  expect napkin_name(tab) == "Cocktail No. 100"
  tab.click("Next napkin")
  expect napkin_name(tab) == "Cocktail No. 1"
}

test "a mistyped address opens the first napkin" {
  name = each("dinner", "dinner-0", "dinner-101", "supper-1", "")
  expect napkin_name(open_tab("/?napkin={name}")) == "Cocktail No. 1"
}

test "an address is put in its plain form, and one that names no napkin opens the latest" {
  tab = open_tab("/?napkin=dinner-07")
  expect napkin_name(tab) == "Dinner No. 7" and tab.address() == "/?napkin=dinner-7"
  tab.visit("/?napkin=supper-1")
  expect napkin_name(tab) == "Dinner No. 7" and tab.address() == "/?napkin=dinner-7"
  expect tab.count(css(".toast")) == 0
}

test "a point that's selected on a large napkin doesn't outlive it" {
  tab = open_tab("/?napkin=banquet-1")
  tab.click(css(".point:last-of-type"))
  choose_kind(tab, "Cocktail")
  expect tab.texts(css(".close-up h2")) == ["Point C2"]
}

test "in a short window, a click on a size chooses it and doesn't scroll" {
  tab = open_tab("/")
  tab.resize(780, 390)
  before = tab.bounding_box(css("h1"))
  choose_kind(tab, "Luncheon")
  expect napkin_name(tab) == "Luncheon No. 1" and tab.bounding_box(css("h1")) == before
}
