import test_tabs { BrowserTab, css, open_tab }

import ./earlier_texts { earlier_save_of, earlier_sheet, with_trial }
import ./logic/game { Game }
import ./steps {
  all_stored, crease, damaged_save_notice, done_counts, labeled, napkin_name, notices, open_with,
  progress, state_of,
}

const first_cocktail = earlier_sheet("cocktail", 1, "VRRVVVRVRRVR", true)
const second_cocktail = earlier_sheet("cocktail", 2, "RVRRVVRRVVRVRVVRVRVRVVRR", true)
const first_luncheon = earlier_sheet("luncheon", 1, "VRVR.....V.R.......V.RR..V.RV.VR.", false)

const begun_cocktail = earlier_sheet("cocktail", 1, "..RVV.R.R...", false)
const sound_save = earlier_save_of([first_cocktail, second_cocktail, first_luncheon])
const misspelled_save = sound_save.replace(`["valley","ridge","ridge"`, `["valley","rigde","ridge"`)

// This visits the second cocktail and the first luncheon, which are as the sound save has them.
fn expect_other_napkins_kept(tab: BrowserTab) {
  tab.visit("/?napkin=cocktail-2")
  expect tab.has_text(css(".remark"), "Impeccable") and notices(tab) == []
  tab.visit("/?napkin=luncheon-1")
  expect labeled(tab) == ["B3–A4: ridge", "C4–B5: valley", "C5–B6: valley"] and notices(tab) == []
}

test "an earlier version's save opens with all its labels and done marks" with test_tabs {
  tab = open_with([("napkins", sound_save)])
  expect napkin_name(tab) == "Luncheon No. 1" and notices(tab) == []
  expect done_counts(tab) == ["2 done", "6 × 6", "8 × 8", "10 × 10"]
  tab.visit("/?napkin=cocktail-1")
  expect progress(tab) == "0 creases left · 4 of 4 points flat"
  expect_other_napkins_kept(tab)
  expect tab.stored(:local, "napkins.unread") is none
}

// This is written out, and not saved by the test, since players already have text of this shape.
const unnamed_save = `{"sheets":[{"napkin":{"kind":"cocktail","number":1},"is_solved":false,`
  + `"labels":["valley","blank","ridge","valley","valley","blank","ridge","blank","ridge","blank",`
  + `"blank","ridge"]}]}`

test "labels that an earlier version saved come back on the same creases" with test_tabs {
  tab = open_with([("napkins", unnamed_save)])
  expect labeled(tab) == ["C1–C2: valley", "A2–C2: ridge", "C4–C5: ridge"]
}

// This is just as the page wrote it once sheets had names and trials, and players have texts like
// it.
const named_save = `{"sheets":[{"napkin":{"kind":"cocktail","number":1},`
  + `"labels":["valley","ridge","ridge","valley","valley","valley","ridge","valley","ridge",`
  + `"ridge","valley","ridge"],"is_solved":true,"name":"cocktail-1"},{"napkin":{"kind":"cocktail",`
  + `"number":2},"labels":["blank","blank","ridge","ridge","blank","valley","blank","ridge",`
  + `"blank","blank","blank","blank","blank","blank","blank","ridge","blank","ridge","valley",`
  + `"blank","blank","blank","ridge","blank"],"is_solved":false,"name":"cocktail-2",`
  + `"pencil":["ridge","blank","blank","blank","blank","blank","blank","blank","blank","blank",`
  + `"blank","blank","blank","blank","blank","blank","blank","blank","blank","blank","blank",`
  + `"blank","blank","blank"],"guess":0}]}`

test "a save with names opens with its trial and its done mark" with test_tabs {
  tab = open_with([("napkins", named_save)])
  expect napkin_name(tab) == "Cocktail No. 2" and done_counts(tab)[0] == "1 done"
  expect steps.pencil_shown(tab) == ["A1–B2: ridge, in pencil, the guess"]
  expect notices(tab) == []
  tab.click("Keep")
  tab.reload()
  expect state_of(tab, crease("A1–B2")) == "ridge" and tab.is_enabled("Try it")
  tab.click("Previous napkin")
  expect progress(tab).starts_with("0 creases") and done_counts(tab)[0] == "1 done"
  expect tab.stored(:local, "napkins") == named_save
}

test "an earlier version's later save counts, but doesn't replace work done here" with test_tabs {
  tab = open_tab("/")
  tab.click(crease("A2–C2"))
  tab.store(:local, "napkins", named_save)
  tab.visit("/?napkin=cocktail-1")
  expect progress(tab).starts_with("7 creases") and done_counts(tab)[0] == "1 done"
  tab.click("Next napkin")
  expect steps.pencil_shown(tab).size == 1
}

test "looking at napkins writes only which ones were looked at" with test_tabs {
  tab = open_with([("napkins", named_save)])
  tab.click(crease("A1–B2"))
  before = all_stored(tab)
  for button in ["Previous napkin", "Previous napkin"] { tab.click(button) }
  tab.visit("/?napkin=dinner-7")
  expect all_stored(tab).filter((key, _) => not key.starts_with("napkins.latest")) == before
}

// A tab that still runs the version that wrote it may be about to make its first move.
test "an earlier save with no work in it is left alone" with test_tabs {
  text = earlier_save_of([earlier_sheet("cocktail", 2, "", false)])
  tab = open_with([("napkins", text)])
  expect napkin_name(tab) == "Cocktail No. 2" and tab.stored(:local, "napkins") == text
}

test "an earlier save's done mark outlasts damage to the napkin's entry" with test_tabs {
  finished = earlier_save_of([earlier_sheet("cocktail", 1, "VRRVVVRVRRVR", true)])
  tab = open_with([("napkins", finished), ("napkins/cocktail-1", "nonsense")])
  for is_news in [true, false] {
    expect napkin_name(tab) == "Cocktail No. 1" and progress(tab).starts_with("8 creases left")
    expect done_counts(tab)[0] == "1 done" and tab.stored(:local, "napkins.unread") == "nonsense"
    expect notices(tab) == if is_news { [damaged_save_notice] } else { [] }
    tab.reload()
  }
}

test "a mark on earlier work that doesn't fit goes once there's damage to mend" with test_tabs {
  tab = open_tab("/")
  tab.click(crease("A2–C2"))
  tab.store(:local, "napkins", earlier_save_of([earlier_sheet("cocktail", 1, "VRR", true)]))
  expect done_counts(tab)[0] == "1 done" and notices(tab) == []
  tab.store(:local, "napkins/dinner-7", "nonsense")
  expect done_counts(tab)[0] == "4 × 4" and notices(tab) == [damaged_save_notice]
  expect labeled(tab) == ["A2–C2: ridge"]
}

test "a misspelled sheet costs just its own napkin, and the player is told once" with test_tabs {
  tab = open_with([("napkins", misspelled_save)])
  expect napkin_name(tab) == "Luncheon No. 1" and done_counts(tab)[0] == "1 done"
  expect notices(tab) == [damaged_save_notice]
  tab.visit("/?napkin=cocktail-1")
  expect progress(tab).starts_with("8 creases") and notices(tab) == []
  tab.click(crease("A2–C2"))
  tab.reload()
  expect labeled(tab) == ["A2–C2: ridge"] and notices(tab) == []
  expect_other_napkins_kept(tab)
  expect done_counts(tab)[0] == "1 done"
  expect tab.stored(:local, "napkins.unread") == misspelled_save
}

test "if nothing can be read, everything starts afresh, and the text is kept aside" with test_tabs {
  text = each(`{`, "", "nonsense", "[]")
  tab = open_with([("napkins", text)])
  expect napkin_name(tab) == "Cocktail No. 1" and progress(tab).starts_with("8 creases")
  expect notices(tab) == [damaged_save_notice] and tab.stored(:local, "napkins.unread") == text
  tab.reload()
  expect notices(tab) == [] and tab.stored(:local, "napkins.unread") == text
}

test "the notice stays until it's dismissed, and covers no tab or crease" with test_tabs {
  tab = open_with([("napkins", misspelled_save)])
  test_tabs.wait(1m)
  steps.expect_notice_covers_no_tab_or_crease(tab)
  tab.click("Dismiss")
  expect test_tabs.becomes_true(2s, () => notices(tab) == [])
}

// These are finished, begun, in a trial, and only looked at. The last has a slip, and the first
// one's labels happen to fit its pins.
const sheet_texts: List<Text> = [
  first_cocktail,
  second_cocktail,
  first_luncheon,
  with_trial(earlier_sheet("cocktail", 5, "R.V.", false), ".V.R", 3),
  earlier_sheet("cocktail", 4, "", false),
  earlier_sheet("cocktail", 3, "RR..V..V...R", false),
]

fn sheet_of(text: Str) -> Sheet {
  sheet = json.try_decode<Sheet>(text) else panic("not a sheet")
  Sheet { ..sheet, name: sheet.napkin.name() }
}

fn expect_others_kept(at: Int, damaged: Str) {
  others = (sheet_texts[..at] + sheet_texts[at + 1..]).map(it => sheet_of(it))
  found = salvage(earlier_save_of(sheet_texts[..at] + ["{damaged}"] + sheet_texts[at + 1..])).sheets
  for other in others.filter(it => not it.labels.is_empty()) {
    expect found.filter(it => it.napkin == other.napkin) == [other]
  }
}

test "whichever character of a sheet is lost, changed or added, the other napkins are kept" {
  set_time_limit(120s)
  at = each(0..sheet_texts.size)
  text = sheet_texts[at]
  for place in 0..text.size {
    for stray in ["", "x", "1", "2", "3", `"`, `{`, `}`, "[", "]", ",", `\`] {
      expect_others_kept(at, text[..place] + stray + text[place + 1..])
      expect_others_kept(at, text[..place] + stray + text[place..])
    }
  }
}

test "whatever takes the place of a stretch of a sheet, the other napkins are kept" (
  from: u8,
  length: u8,
  stray: Text,
) {
  for at, text in sheet_texts {
    start = Int(from) % text.size
    expect_others_kept(at, text[..start] + stray + text[min(start + length, text.size)..])
  }
}

test "a save that's cut short keeps every sheet before the cut" {
  whole = earlier_save_of(sheet_texts)
  for size in 0..whole.size {
    text = whole[..size]
    expect salvage(text).sheets
      == sheet_texts.filter(it => text.contains(it)).map(it => sheet_of(it))
  }
}

test "damage outside the sheets costs no napkin" {
  (sound, damaged) = each(("sheets", "shets"), (`},{`, `}{`), (`}]}`, `}]}}`), (`{"sheets"`, ""))
  expect salvage(earlier_save_of(sheet_texts).replace(sound, damaged)).sheets
    == sheet_texts.map(it => sheet_of(it))
}

// The first two can't be read. The third takes another napkin's number, and the last two have
// labels that don't fit.
const damaged_sheets: List<Text> = [
  first_cocktail.replace("is_solved", "is_slved"),
  first_cocktail.replace(`"labels":[`, `"labels:{`),
  first_cocktail.replace(`"number":1`, `"number":2`),
  earlier_sheet("cocktail", 1, "VRRVVVRVRRV", true),
  earlier_sheet("cocktail", 1, "VRRRVVRVRRVR", true),
]

// These have pencil on a sure label, a guess that's blank or no crease, too little pencil, pencil
// with no guess, a guess with no pencil, and a trial on a finished napkin.
const damaged_trials: List<Text> = [
  with_trial(begun_cocktail, "..V.......R.", 10),
  with_trial(begun_cocktail, "..........R.", 11),
  with_trial(begun_cocktail, "..........R.", 12),
  with_trial(begun_cocktail, "..........R.", -1),
  with_trial(begun_cocktail, "..........R", 10),
  with_trial(begun_cocktail, "..........R.", 10).replace("guess", "gess"),
  with_trial(begun_cocktail, "..........R.", 10).replace("pencil", "pencl"),
  with_trial(first_cocktail, "............", 10).replace(`,"guess":10`, ""),
]

test "a saved trial opens with its guess, even when another sheet is damaged" with test_tabs {
  in_trial = with_trial(begun_cocktail, ".........VR.", 10)
  text = earlier_save_of([each(second_cocktail, second_cocktail[1..]), in_trial])
  tab = open_with([("napkins", text)])
  expect steps.pencil_shown(tab)
    == ["D3–C4: valley, in pencil", "C4–E4: ridge, in pencil, the guess"]
  expect progress(tab).starts_with("7 creases")
}

test "a trial that doesn't fit its napkin is damage, and costs no other napkin" with test_tabs {
  set_time_limit(120s)
  text =
    earlier_save_of([second_cocktail, first_luncheon, damaged_trials[each(0..damaged_trials.size)]])
  tab = open_with([("napkins", text)])
  expect progress(tab).starts_with("8 creases") and tab.is_enabled("Try it")
  expect notices(tab) == [damaged_save_notice] and tab.stored(:local, "napkins.unread") == text
  expect_other_napkins_kept(tab)
}

type Arrival = before_opening | while_open | unheard

test "however damage comes, it's told once, kept aside, and costs one napkin" with test_tabs {
  set_time_limit(120s)
  text =
    earlier_save_of([damaged_sheets[each(0..damaged_sheets.size)], second_cocktail, first_luncheon])
  arrival = Arrival.all[each(0..Arrival.all.size)]
  at_first = if arrival == :before_opening { text } else { sound_save }
  tab = open_with([("napkins", at_first)], "/?napkin=cocktail-1")
  if arrival != :before_opening {
    tab.store(:local, "napkins", text, is_heard: arrival == :while_open)
  }

  if arrival == :unheard {
    tab.click("Start over")
  } else {
    expect notices(tab) == [damaged_save_notice]
  }

  expect progress(tab).starts_with("8 creases") and done_counts(tab)[0] == "1 done"
  tab.click(crease("A2–C2"))
  expect notices(tab) == [damaged_save_notice]
  expect_other_napkins_kept(tab)
  expect tab.stored(:local, "napkins.unread") == text
}

test "damage that's found while storage is full is kept aside once there's room" with test_tabs {
  tab = test_tabs.open_blank_tab()
  tab.store(:local, "napkins", misspelled_save)
  tab.set_storage_full(true)
  tab.visit("/?napkin=cocktail-1")
  tab.click(crease("A2–C2"))
  expect notices(tab).count(it => it == damaged_save_notice) == 1
    and done_counts(tab)[0] == "1 done"
  tab.set_storage_full(false)
  tab.click(crease("A2–C2"))
  test_tabs.wait(1s)
  expect notices(tab) == [damaged_save_notice]
    and tab.stored(:local, "napkins.unread") == misspelled_save
  expect_other_napkins_kept(tab)
}

test "whichever napkin a sheet with a `name` is changed to name, it isn't read" (other: Napkin) {
  napkin = Napkin { kind: :cocktail, number: 1 }
  var drawer = Drawer {}
  drawer.put(napkin, Game(napkin.puzzle()))
  text = json.encode(EarlierSave { sheets: drawer.sheets })
  found = salvage(text.replace(json.encode(napkin), json.encode(other)))
  expect found.sheets == if other == napkin { drawer.sheets } else { [] }
  expect found.is_salvaged == (other != napkin)
}

test "after any save, an earlier version's sheets can't pass for another's either" with test_tabs {
  tab = open_with([("napkins", sound_save)])
  tab.click("Next napkin")
  text = tab.stored(:local, "napkins") else panic("nothing was saved")
  damaged = text.replace(`"cocktail","number":1`, `"cocktail","number":3`)
  tab.store(:local, "napkins", damaged, is_heard: false)
  tab.visit("/?napkin=cocktail-3")
  expect progress(tab).starts_with("8 creases") and done_counts(tab)[0] == "1 done"
  expect notices(tab) == [damaged_save_notice]
  expect_other_napkins_kept(tab)
}

test "two tabs that hear of the same damage tell it once, and keep the same work" with test_tabs {
  first = open_with([("napkins", sound_save)], "/?napkin=cocktail-1")
  second = open_tab("/?napkin=cocktail-1")
  first.store(:local, "napkins", misspelled_save)
  for tab in [first, second] {
    expect progress(tab).starts_with("8 creases") and done_counts(tab)[0] == "1 done"
  }

  expect notices(first) + notices(second) == [damaged_save_notice]
  expect first.stored(:local, "napkins.unread") == misspelled_save
  expect_other_napkins_kept(second)
}
