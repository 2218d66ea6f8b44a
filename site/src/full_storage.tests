// Storage that's full for a while, and then has room again.
import test_tabs { BrowserTab, css, open_tab }

import ./steps { crease, done_counts, progress, state_of }

with test_tabs

// This waits, since a notice takes a moment to go.
fn is_warned(tab: BrowserTab) -> Bool {
  test_tabs.wait(1s)
  tab.has_text(css("body"), "Your changes couldn't be saved on this device.")
}

// The ridge on the first napkin's A2–C2 isn't saved, and there's room again.
fn after_a_failed_save() -> BrowserTab {
  tab = open_tab("/?napkin=cocktail-1")
  tab.set_storage_full(true)
  tab.click(crease("A2–C2"))
  expect is_warned(tab)
  tab.click("Dismiss")
  tab.set_storage_full(false)
  tab
}

test "after a failed save and a look from another tab, finished napkins are saved" {
  set_time_limit(120s)
  tab = after_a_failed_save()
  open_tab("/?napkin=cocktail-2").close()
  for blanks in [7, 16, 8] {
    for _ in 0..blanks * 2 { tab.press("h") }
    tab.click("Another napkin")
  }

  expect done_counts(tab)[0] == "3 done" and not is_warned(tab)
  tab.visit("/?napkin=cocktail-1")
  expect progress(tab).starts_with("0 creases") and done_counts(tab)[0] == "3 done"
}

test "the next move saves what couldn't be saved, and keeps what another tab saved meanwhile" {
  tab = after_a_failed_save()
  open_tab("/?napkin=cocktail-2").click(crease("A1–B2"))
  tab.click(crease("D1–D3"))
  fresh = open_tab("/?napkin=cocktail-1")
  expect state_of(fresh, crease("A2–C2")) == "ridge" and state_of(fresh, crease("D1–D3")) == "ridge"
  expect progress(fresh).starts_with("6 creases")
  fresh.click("Next napkin")
  expect state_of(fresh, crease("A1–B2")) == "ridge" and progress(fresh).starts_with("15 creases")
}

test "a failure is told once until saving works, in any tab, and then it's told again" {
  tab = after_a_failed_save()
  tab.set_storage_full(true)
  tab.click(crease("D1–D3"))
  expect not is_warned(tab)
  tab.set_storage_full(false)
  match each("here", "in another tab") {
    "here" => tab.click(crease("C4–C5"))
    else => open_tab("/?napkin=cocktail-2").click(crease("A1–B2"))
  }

  tab.set_storage_full(true)
  tab.click("Try it")
  expect is_warned(tab)
}

test "the warning stays until “Try again” works, and covers no tab or crease" {
  set_time_limit(120s)
  tab = test_tabs.open_blank_tab()
  tab.add_touch_screen()
  tab.visit("/")
  tab.set_storage_full(true)
  tab.click(crease("A2–C2"))
  tab.click("Try again")
  test_tabs.wait(1m)
  steps.expect_notice_covers_no_tab_or_crease(tab)
  tab.set_storage_full(false)
  tab.click("Try again")
  expect not is_warned(tab)
  tab.reload()
  expect state_of(tab, crease("A2–C2")) == "ridge"
}

test "another tab's saved labels replace unsaved ones, but a finished napkin stays done" {
  tab = open_tab("/")
  tab.set_storage_full(true)
  steps.solve_first_napkin(tab)
  tab.set_storage_full(false)
  other = open_tab("/")
  other.click(crease("D1–D3"))
  expect progress(tab).starts_with("7 creases") and done_counts(tab)[0] == "1 done"
  other.click(crease("C4–C5"))
  tab.click("Next napkin")
  tab.click(crease("A1–B2"))
  other.reload()
  expect progress(other).starts_with("6 creases") and done_counts(other)[0] == "1 done"
}

test "unsaved work outlasts the loss of its napkin's entry, or damage to it" {
  tab = open_tab("/")
  tab.click(crease("A2–C2"))
  tab.set_storage_full(true)
  tab.click("Try it")
  tab.set_storage_full(false)
  tab.store(:local, "napkins/cocktail-1", each<Text?>(none, "nonsense"))
  tab.click("Next napkin")
  tab.visit("/?napkin=cocktail-1")
  expect state_of(tab, crease("A2–C2")) == "ridge, sure"
}

type Side = Int where 0 <= it < 2

// Each tab goes back and forth between the first two napkins, and clicks one crease of each.
type Event = click(Side) | switch_napkin(Side) | dismiss(Side) | reload(Side) | fill | make_room
type Events = List<Event> where it.size <= 12

const clicked: List<Text> = ["A2–C2", "A1–B2"]
const cycle: List<Text> = ["blank", "ridge", "valley"]

// A napkin's work is its crease's place in `cycle`. `has_dismissed` lasts until saving works.
data TabModel { napkin: Int, unsaved: Map<Int, Int> = Map(), has_dismissed: Bool = false }
data Model { tabs: List<TabModel>, saved: Map<Int, Int> = Map(), is_full: Bool = false }

fn Model.work(self, side: Int, napkin: Int) -> Int {
  @tabs[side].unsaved.get(napkin) else @saved.get(napkin) else 0
}

fn Model.save(edit self, side: Int) {
  if @is_full { return }
  for napkin, work in replace(edit @tabs[side].unsaved, Map()) {
    if @saved.get(napkin) == work { continue }
    @saved[napkin] = work
    _ = @tabs[1 - side].unsaved.swap_remove(napkin)
    for edit tab in @tabs { tab.has_dismissed = false }
  }
}

test "however storage fills and empties, each move is saved or the player is warned" (
  is_full_at_first: Bool,
  events: Events,
) {
  set_time_limit(120s)
  tabs = [open_tab("/?napkin=cocktail-1"), open_tab("/?napkin=cocktail-2")]
  var model = Model { tabs: [TabModel { napkin: 0 }, TabModel { napkin: 1 }] }
  opening: List<Event> = if is_full_at_first { [:fill, :click(0), :make_room] } else { [] }
  for event in opening + events + [:make_room, :click(0), :click(1)] {
    match event {
      :click(side) => {
        napkin = model.tabs[side].napkin
        tabs[side].click(crease(clicked[napkin]))
        work = (model.work(side, napkin) + 1) % cycle.size
        model.tabs[side].unsaved[napkin] = work
        if model.saved.get(napkin) == work { _ = model.tabs[side].unsaved.swap_remove(napkin) }
        model.save(side)
        if not model.is_full { expect not is_warned(tabs[side]) }
        if not model.tabs[side].unsaved.is_empty() {
          expect is_warned(tabs[side]) or model.tabs[side].has_dismissed
        }
      }
      :switch_napkin(side) => {
        tabs[side].click(
          if model.tabs[side].napkin == 0 { "Next napkin" } else { "Previous napkin" }
        )
        model.tabs[side].napkin = 1 - model.tabs[side].napkin
        model.save(side)
      }
      :dismiss(side) => if is_warned(tabs[side]) {
        tabs[side].click("Dismiss")
        model.tabs[side].has_dismissed = true
      }
      :reload(side) => {
        tabs[side].reload()
        model.tabs[side] = TabModel { napkin: model.tabs[side].napkin }
      }
      :fill | :make_room => {
        model.is_full = event == :fill
        tabs[0].set_storage_full(model.is_full)
      }
    }

    for side, tab in model.tabs {
      expect state_of(tabs[side], crease(clicked[tab.napkin]))
        == cycle[model.work(side, tab.napkin)]
    }
  }

  for napkin, name in clicked {
    fresh = open_tab("/?napkin=cocktail-{napkin + 1}")
    expect state_of(fresh, crease(name)) == cycle[model.saved.get(napkin) else 0]
  }
}
