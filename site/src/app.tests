import test_tabs { css, open_tab }

import ./steps { crease, point, progress, solve_first_napkin, state_of }

with test_tabs

test "the first napkin has twelve creases, four of them pinned" {
  tab = open_tab("/")
  expect tab.count(css(".board .crease")) == 12 and tab.count(css(".board .pin")) == 4
  expect tab.count(css(".board .ridge")) == 2 and tab.count(css(".board .valley")) == 2
  expect progress(tab) == "8 creases left · 0 of 4 points flat"
}

test "a crease and a point are drawn where their names say" {
  tab = open_tab("/")
  expect tab.attribute(crease("D1–D3"), "transform") == "matrix(0 1 -1 0 720 0)"
  expect tab.attribute(css(".board [aria-label^='D1–D3'] .thread"), "d") == "M0 0H480"
  expect tab.attribute(point("C4"), "transform") == "translate(480 720)"
  expect tab.texts(css(".board text[x='480']")) == ["C"]
  expect tab.texts(css(".board text[y='720']")) == ["4"]
}

test "clicks take a crease through ridge, valley and blank" {
  tab = open_tab("/")
  for expected in ["ridge", "valley", "blank"] {
    tab.click(crease("C1–C2"))
    expect state_of(tab, crease("C1–C2")) == expected
  }
}

test "a right click goes the other way" {
  tab = open_tab("/")
  for expected in ["valley", "ridge", "blank"] {
    tab.right_click(crease("C1–C2"))
    expect state_of(tab, crease("C1–C2")) == expected
  }
}

test "a click with Shift held goes the other way too" {
  tab = open_tab("/")
  tab.key_down("shift")
  for expected in ["valley", "ridge", "blank"] {
    tab.click(crease("C1–C2"))
    expect state_of(tab, crease("C1–C2")) == expected
  }
}

test "a pinned crease doesn't change, and the page says why" {
  tab = open_tab("/")
  tab.click(crease("C2–D3"))
  tab.click(crease("C2–D3"))
  expect tab.count(css(".toast")) == 1
  expect state_of(tab, crease("C2–D3")) == "valley, pinned"
  expect tab.is_visible("That crease is pinned. It was labeled before you began.")
}

test "a point shows when it's broken, and when it lies flat" {
  tab = open_tab("/")
  tab.click(crease("C1–C2"))
  expect state_of(tab, point("C2")) == "breaks a rule"
  tab.click(crease("C1–C2"))
  expect state_of(tab, point("C2")) == "open"
  tab.click(crease("A2–C2"))
  expect state_of(tab, point("C2")) == "lies flat"
  expect progress(tab) == "6 creases left · 1 of 4 points flat"
}

test "the example in README.md goes as shown" {
  tab = open_tab("/?napkin=cocktail-1")
  expect progress(tab) == "8 creases left · 0 of 4 points flat"
  tab.click(crease("C1–C2"))
  expect state_of(tab, crease("C1–C2")) == "ridge"
  expect tab.texts(css(".close-up h2, .standing")) == ["Point C2", "breaks a rule"]
  tab.click(crease("C1–C2"))
  expect state_of(tab, crease("C1–C2")) == "valley"
  tab.click(crease("A2–C2"))
  expect tab.texts(css(".close-up h2, .standing")) == ["Point C2", "lies flat"]
  expect progress(tab) == "6 creases left · 1 of 4 points flat"
  tab.click("Hint")
  expect steps.remark(tab) == "The narrow wedge at B3 needs one of each, so B3–B5 is a valley."
}

test "a stray click doesn't spoil a finished napkin" {
  tab = open_tab("/")
  solve_first_napkin(tab)
  tab.click(crease("C1–C2"))
  expect progress(tab) == "0 creases left · 4 of 4 points flat"
}

test "the cloth's shading follows the labels" {
  tab = open_tab("/")
  corner = css(".facet[points*='960,0']")
  unlabeled = tab.attribute(corner, "fill")
  tab.click(crease("D1–D3"))
  expect tab.count(css(".facet")) == 9 and tab.attribute(corner, "fill") != unlabeled
}

test "the page fits a phone, and a tap labels the crease that's under the finger" {
  tab = test_tabs.open_blank_tab()
  tab.add_touch_screen()
  tab.resize(360, 740)
  tab.visit("/")
  tab.tap(crease("D3–C4"))
  expect state_of(tab, crease("D3–C4")) == "ridge"
  expect not tab.overflows_horizontally(css("html"))
}

test "in half of a wide screen, the napkin is larger than on a phone" {
  tab = open_tab("/")
  tab.resize(390, 800)
  on_a_phone = tab.bounding_box(css(".board")).width
  tab.resize(900, 1000)
  expect tab.bounding_box(css(".board")).width > on_a_phone
}

test "in a window of any shape, the napkin is no narrower than the card, and the page fits" {
  set_time_limit(120s)
  tab = open_tab("/")
  for width in [360, 800, 900, 1024, 1280, 1920] {
    for height in [650, 800, 1080, 1366] {
      tab.resize(width, height)
      expect tab.bounding_box(css(".board")).width >= tab.bounding_box(css(".menu-card")).width
      expect not tab.overflows_horizontally(css("html"))
    }
  }
}

test "clicking at random never breaks the page" {
  set_time_limit(120s)
  open_tab("/").run_random_steps(80)
}
