// Storage that's full for a while, and then has room again.
import test_tabs { BrowserTab, css, open_tab }

import ./steps { crease, done_counts, progress, state_of }

with test_tabs

// This waits, since a notice takes a moment to go.
fn is_warned(tab: BrowserTab) -> Bool {
  test_tabs.wait(1s)
  tab.has_text(css("body"), "Your changes couldn't be saved on this device.")
}

// The ridge on the first napkin's A2–C2 isn't saved, and there's room again.
fn after_a_failed_save() -> BrowserTab {
  tab = open_tab("/?napkin=cocktail-1")
  tab.set_storage_full(true)
  tab.click(crease("A2–C2"))
  expect is_warned(tab)
  tab.click("Dismiss")
  tab.set_storage_full(false)
  tab
}

test "after a failed save and a look from another tab, finished napkins are saved" {
  set_time_limit(120s)
  tab = after_a_failed_save()
  open_tab("/?napkin=cocktail-2").close()
  for blanks in [7, 16, 8] {
    for _ in 0..blanks * 2 { tab.press("h") }
    tab.click("Another napkin")
  }

  expect done_counts(tab)[0] == "3 done" and not is_warned(tab)
  tab.visit("/?napkin=cocktail-1")
  expect progress(tab).starts_with("0 creases") and done_counts(tab)[0] == "3 done"
}

test "the next move saves what couldn't be saved, and keeps what another tab saved meanwhile" {
  tab = after_a_failed_save()
  open_tab("/?napkin=cocktail-2").click(crease("A1–B2"))
  tab.click(crease("D1–D3"))
  fresh = open_tab("/?napkin=cocktail-1")
  expect state_of(fresh, crease("A2–C2")) == "ridge" and state_of(fresh, crease("D1–D3")) == "ridge"
  expect progress(fresh).starts_with("6 creases")
  fresh.click("Next napkin")
  expect state_of(fresh, crease("A1–B2")) == "ridge" and progress(fresh).starts_with("15 creases")
}
