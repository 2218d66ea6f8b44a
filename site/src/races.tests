// Two tabs that act before either has seen the other's writes. Each gets a browser of its own with
// a copy of the same storage, and what they wrote is then put together key by key, as a browser
// does it. None of this knows which keys the page uses.
import test_tabs { BrowserTab, open_tab }

import ./earlier_texts { earlier_save_of, earlier_sheet, with_trial }
import ./steps { all_stored, creases_shown, done_counts, open_with, progress }

with test_tabs

type Texts = Map<Text, Text>

// The first napkin is begun, the second has a trial, and the third is finished.
const earlier_save = earlier_save_of([
  earlier_sheet("cocktail", 1, "..RVV.R.R...", false),
  with_trial(
    earlier_sheet("cocktail", 2, "..RR.V.R.......R.RV...R.", false),
    "R.......................",
    0,
  ),
  earlier_sheet("cocktail", 3, "VRRVVRRVRVVR", true),
])

type Past = nothing | earlier_version | played_since

// Damage is to the first napkin's entry, wherever that's kept.
table Damage | replacement: Str {
  undamaged  | `"number":1},"labels":[`
  unreadable | `"number":1},"labels":`
  misfit     | `"number":1},"labels":["blank",`
}

fn texts_after(past: Past, damage: Damage) -> Texts {
  var texts = Texts()
  if past != :nothing { texts["napkins"] = earlier_save }
  if past == :played_since {
    tab = open_with(texts.into_list(), "/?napkin=cocktail-1", browser: "past")
    tab.click(steps.crease("D1–D3"))
    texts = all_stored(tab)
  }

  for _, edit text in texts {
    text = text.replace(Damage.undamaged.replacement, damage.replacement)
  }

  texts
}

type Act = label | try_it | rub_out | undo | finish_by_link | look_around
type Acts = List<Act> where it.size <= 3

// Plays one napkin, and only looks at others. It returns whether that one was ever finished.
fn play(tab: BrowserTab, acts: [Act], finished_link: Str) -> Bool {
  var was_finished = false
  for act in acts {
    match act {
      :label => tab.press("1")
      :try_it => tab.press("t")
      :rub_out => tab.press("r")
      :undo => tab.press("ctrl+z")
      :finish_by_link => tab.visit(finished_link)
      :look_around => for way in ["Previous", "Next", "Next", "Previous"] {
        tab.click("{way} napkin")
      }
    }

    was_finished = was_finished or progress(tab).starts_with("0 creases")
  }

  was_finished
}

const finished_links: List<Text> = [
  "/?napkin=cocktail-1&labels=nvrrvvvrvrrvr",
  "/?napkin=cocktail-2&labels=nrvrrvvrrvvrvrvvrvrvrvvrr",
]

test "whatever two tabs do at once, each napkin is as its own tab left it" (
  past: Past,
  damage: Damage,
  acts: (Acts, Acts),
  is_first_later: Bool,
) {
  set_time_limit(120s)
  before = texts_after(past, damage)
  var after = copy before
  var expected = List<List<Text>>()
  var done = if past == :nothing { 0 } else { 1 }
  var written = List<Texts>()
  for at, own_acts in [acts.0, acts.1] {
    tab = open_with(before.into_list(), "/?napkin=cocktail-{at + 1}", browser: "tab {at}")
    if play(tab, own_acts, finished_links[at]) { done += 1 }
    expected.push(creases_shown(tab))
    written.push(all_stored(tab))
  }

  if is_first_later { written.reverse() }
  for texts in written {
    after.retain((key, _) => texts.has(key) or not before.has(key))
    for key, text in texts {
      if before.get(key) != text { after[key] = text }
    }
  }

  tab = open_with(after.into_list(), "/?napkin=cocktail-1", browser: "afterward")
  for creases in expected {
    expect creases_shown(tab) == creases
    tab.click("Next napkin")
  }

  expect progress(tab).starts_with(if past == :nothing { "8 creases" } else { "0 creases" })
  expect done_counts(tab)[0] == if done == 0 { "4 × 4" } else { "{done} done" }
}
