import test_tabs { css, open_tab }

test "the page draws each crease and each point" with test_tabs {
  tab = open_tab("/")
  pattern = Napkin { kind: :dinner, number: 1 }.puzzle().pattern
  expect tab.count(css(".crease")) == pattern.creases.size
  expect tab.count(css(".point")) == pattern.points.size
}
