import test_tabs { BrowserTab, css, open_tab, wait }

import ../making/napkin { Napkin }
import ../steps { crease }

with test_tabs

const slider = "Fold the cloth around this point"

fn flatten_first_point() -> BrowserTab {
  tab = open_tab("/")
  for name in ["C1–C2", "C1–C2", "A2–C2"] { tab.click(crease(name)) }
  tab
}

test "a point folds itself once it lies flat, and stops showing when it doesn't" {
  tab = flatten_first_point()
  open = tab.attribute(css(".swatch svg"), "viewBox")
  wait(2s)
  expect tab.value(slider) == "100" and tab.count(css(".swatch polygon")) == 4
  expect tab.attribute(css(".swatch svg"), "viewBox") != open

  // Each of the one ridge and three valleys is drawn on both of its wedges.
  expect tab.count(css(".swatch .ridge")) == 2 and tab.count(css(".swatch .valley")) == 6
  tab.click(crease("A2–C2"))
  expect tab.count(css(".swatch")) == 0
}

test "the open swatch has its one ridge to the west, as the point does" {
  tab = flatten_first_point()
  tab.type(slider, "0")
  expect tab.count(css(".swatch .ridge .thread[d^='M0 0L-200.0 ']")) == 2
}

test "the slider takes over in the middle of a fold" {
  tab = flatten_first_point()
  wait(800ms)
  tab.type(slider, "20")
  wait(2s)
  expect tab.value(slider) == "20"
}

test "an arrow key on the slider doesn't move the close-up away" {
  tab = flatten_first_point()
  tab.press_in(slider, "left")
  expect tab.texts(css(".close-up h2")) == ["Point C2"]
}

// With three valleys, the cloth's face is folded inward, so only its green back can be on top.
test "a cross of three valleys ends up with its back outward" {
  tab = open_tab("/?napkin=luncheon-5")
  tab.click(steps.point("D3"))
  for i, label in ["valley", "valley", "valley", "ridge"] {
    spoke = css(".disc .crease[aria-label^='Crease {i + 1},']")
    while not steps.state_of(tab, spoke).starts_with(label) { tab.click(spoke) }
  }

  expect tab.texts(css(".wedge")) == ["90°", "90°", "90°", "90°"]
  tab.type(slider, each("70", "85", "100"))
  expect tab.count(css(".swatch polygon:last-of-type[fill^='hsl(152 ']")) == 1
}

test "where six or eight creases meet, the commoner kind decides which side ends on top" {
  set_time_limit(120s)
  (green, cream) = (152, 42)
  (name, spot, ridges, valleys, hue) =
    each(("luncheon-22", "D5", 2, 4, green), ("dinner-3", "E5", 5, 3, cream))
  napkin = Napkin.named(name) else panic("no such napkin")
  tab = steps.open_labeled(napkin, napkin.puzzle().answer)
  tab.click(steps.point(spot))
  expect (tab.count(css(".disc .ridge")), tab.count(css(".disc .valley"))) == (ridges, valleys)
  tab.type(slider, "100")
  expect tab.count(css(".swatch polygon:last-of-type[fill^='hsl({hue} ']")) == 1
}
