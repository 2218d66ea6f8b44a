// Trials in pencil, as a player sees them.
import test_tabs { BrowserTab, css, open_tab }

import ./steps {
  crease, creases_shown, done_counts, label, open_stall, pencil_shown, point, progress,
  progress_at_stall, remark, state_of,
}

with test_tabs

fn is_in_trial(tab: BrowserTab) -> Bool { tab.is_disabled("Try it") and tab.is_enabled("Rub out") }

// A trial on Cocktail No. 1.
fn open_trial(pencil: Str) -> BrowserTab {
  tab = open_tab("/")
  tab.click("Try it")
  label(tab, pencil)
  tab
}

test "every way of labeling writes in pencil, on the napkin and in the close-up" {
  tab = open_tab("/")
  tab.press("t")
  expect remark(tab) == "You’re writing in pencil. The first crease that you label is your guess."
  tab.press("1")
  tab.click("Crease 4, west: blank")
  tab.right_click(crease("C4–E4"))
  tab.press_in(crease("C4–C5"), "enter")
  expect pencil_shown(tab) == [
    "C1–C2: ridge, in pencil, the guess",
    "A2–C2: ridge, in pencil",
    "C4–E4: valley, in pencil",
    "C4–C5: ridge, in pencil",
  ]
  expect tab.count(css(".board .sleeve")) == 4 and progress(tab).starts_with("8 creases")
  expect tab.name_of(css(".board .crease:has(.blot)")).starts_with("C1–C2")
  tab.click(point("C2"))
  expect tab.count(css(".disc .sleeve")) == 2
  expect tab.name_of(css(".disc .crease:has(.blot)"))
    == "Crease 1, north: ridge, in pencil, the guess"
  expect tab.texts(css(".standing")) == ["breaks a rule"]
  expect tab.has_text(css(".checklist"), "Here: 2 ridges, 2 valleys.")
}

test "a sure label can't be changed during a trial, and rubbing out leaves it as it was" {
  tab = open_stall()
  stall = creases_shown(tab)
  tab.click("Try it")
  label(tab, "J6–K6 valley, I6–J6 valley")
  expect state_of(tab, point("J6")) == "breaks a rule" and tab.is_disabled("Conclude")
  expect remark(tab) == "J6 breaks a rule, but that proves nothing: I6–J6 isn’t forced."
  for _ in 0..2 { tab.click(crease("I6–H7")) }
  expect state_of(tab, crease("I6–H7")) == "ridge, sure" and tab.count(css(".toast")) == 1
  expect tab.is_visible("That label is sure. It can’t be changed until the trial ends.")
  tab.click("Rub out")
  expect creases_shown(tab) == stall and progress(tab) == progress_at_stall
  expect not is_in_trial(tab)
}

test "a pin and a sure label are each explained once, and again when that notice has gone" {
  tab = open_tab("/")
  label(tab, "A2–C2 ridge")
  tab.click("Try it")
  for _ in 0..2 {
    for name in ["C2–D3", "A2–C2", "C2–D3", "A2–C2"] { tab.click(crease(name)) }
    expect tab.count(css(".toast")) == 2
    expect tab.is_visible("That crease is pinned. It was labeled before you began.")
    expect tab.is_visible("That label is sure. It can’t be changed until the trial ends.")
    test_tabs.wait(4s)
    expect tab.count(css(".toast")) == 0
  }
}

test "the answer in pencil gives every point its tick, but finishes nothing until it's kept" {
  tab = open_stall()
  tab.click("Try it")
  label(tab, "I6–J6 ridge, J6–J7 ridge, I6–J7 valley, J6–K6 valley")
  expect tab.count(css(".point.flat")) == 45 and progress(tab) == progress_at_stall
  expect not remark(tab).contains("Impeccable") and done_counts(tab)[3] == "10 × 10"
  trial = creases_shown(tab)
  tab.reload()
  expect creases_shown(tab) == trial and done_counts(tab)[3] == "10 × 10"
  expect state_of(tab, crease("I6–J6")) == "ridge, in pencil, the guess"
  tab.click("Hint")
  expect remark(tab) == "Every crease has a label, and no point breaks. Keep your pencil."
  tab.click(each("Keep", "Keep it"))
  expect remark(tab).starts_with("Impeccable") and done_counts(tab)[3] == "1 done"
  tab.press("t")
  expect tab.is_disabled("Try it") and not is_in_trial(tab)
}

test "the guess stays the guess when it's switched, and clearing it clears all the pencil" {
  tab = open_trial("C4–E4 ridge, D3–C4 ridge")
  expect state_of(tab, point("C4")) == "breaks a rule" and tab.is_enabled("Conclude")
  tab.click(crease("C4–E4"))
  expect pencil_shown(tab) == ["D3–C4: ridge, in pencil", "C4–E4: valley, in pencil, the guess"]
  expect remark(tab).starts_with("Your guess is that C4–E4 is a valley.")
    and tab.is_disabled("Conclude")
  tab.click(crease("C4–E4"))
  expect tab.count(css(".board .blank")) == 8 and is_in_trial(tab)
  tab.click(crease("A2–C2"))
  expect pencil_shown(tab) == ["A2–C2: ridge, in pencil, the guess"]
}

test "beginning, each pencil change and each ending are one step for Undo and Redo" {
  tab = open_tab("/")
  look = (creases_shown(tab), false)
  var looks: List<(List<Text>, Bool)> = [look]
  for control in [
    "Try it",
    "C4–E4: blank",
    "D3–C4: blank",
    each("Rub out", "Keep", "Conclude", "Start over"),
  ] {
    tab.click(control)
    looks.push((creases_shown(tab), is_in_trial(tab)))
  }

  expect pencil_shown(tab) == [] and not is_in_trial(tab)
  for earlier in reverse looks[..4] {
    tab.click("Undo")
    expect (creases_shown(tab), is_in_trial(tab)) == earlier
  }

  expect tab.is_disabled("Undo")
  for later in looks[1..] {
    tab.click("Redo")
    expect (creases_shown(tab), is_in_trial(tab)) == later
  }
}

test "R rubs out and K keeps, and a key that doesn't apply is no step for Undo" {
  tab = open_tab("/")
  for key in "r k c".words() { tab.press(key) }
  expect tab.is_disabled("Undo")
  for key in "t 1 t r t 4 c t k".words() { tab.press(key) }
  expect state_of(tab, crease("C1–C2")) == "blank" and state_of(tab, crease("A2–C2")) == "ridge"
  for _ in 0..6 { tab.click("Undo") }
  expect tab.is_disabled("Undo")
}

test "a trial stays with its napkin, shows in another tab, and comes back after Start over" {
  (first, second) = (open_tab("/"), open_tab("/"))
  label(first, "A2–C2 ridge")
  first.click("Try it")
  label(first, "C4–E4 ridge")
  trial = creases_shown(first)
  expect trial.has("A2–C2: ridge, sure") and trial.has("C4–E4: ridge, in pencil, the guess")
  expect creases_shown(second) == trial and progress(second).starts_with("7 creases")
  second.click("Next napkin")
  expect not is_in_trial(second) and pencil_shown(second) == []
  second.click("Previous napkin")
  expect is_in_trial(second) and creases_shown(second) == trial
  second.click("Start over")
  for tab in [first, second] {
    expect progress(tab).starts_with("8 creases") and not is_in_trial(tab)
  }

  second.click("Undo")
  for tab in [first, second] { expect creases_shown(tab) == trial }
}

test "a trial with no guess yet is saved too, and one tab can't undo another's pencil" {
  first = open_trial("")
  second = open_tab("/")
  expect is_in_trial(second) and first.is_enabled("Undo")
  label(second, "C4–E4 ridge")
  expect first.is_disabled("Undo") and progress(first).starts_with("8 creases")
}

test "a guess whose forced pencil breaks a point can be concluded, and Undo brings the trial back" {
  tab = open_stall()
  tab.click("Try it")
  label(tab, "I6–J7 ridge, I6–J6 valley")
  expect tab.count(css(".point.broken")) == 0 and tab.is_disabled("Conclude")
  label(tab, "J6–J7 valley")
  expect state_of(tab, point("J6")) == "breaks a rule" and progress(tab).starts_with("4 creases")
  expect remark(tab) == "If I6–J7 is a ridge, J6 breaks a rule. You may conclude."
  if each(false, true) { tab.press("c") } else { tab.click("Conclude") }
  expect ["I6–J7", "I6–J6", "J6–J7"].map(it => state_of(tab, crease(it)))
    == ["valley", "blank", "blank"]
  expect progress(tab).starts_with("3 creases") and not is_in_trial(tab)
  tab.click("Undo")
  expect pencil_shown(tab) == [
    "I6–J6: valley, in pencil",
    "I6–J7: ridge, in pencil, the guess",
    "J6–J7: valley, in pencil",
  ]
}

test "pencil that's written before its reason is forced once the reason is there" {
  tab = open_stall()
  tab.click("Try it")
  label(tab, "I6–J6 valley, J6–J7 valley")
  expect remark(tab).ends_with("J6–J7 isn’t forced.") and tab.is_disabled("Conclude")
  label(tab, "I6–J7 ridge")
  expect tab.is_enabled("Conclude")
}

test "sure labels that break a point rule out Conclude, and a hint mends them and ends the trial" {
  tab = open_tab("/")
  label(tab, "C1–C2 ridge")
  tab.click("Try it")
  label(tab, "A3–B3 ridge")
  expect state_of(tab, point("B3")) == "breaks a rule" and tab.is_disabled("Conclude")
  expect remark(tab) == "C2 breaks a rule even without the pencil, so this trial proves nothing."
  tab.click("Hint")
  expect remark(tab)
    == "A small slip, I’m afraid. C1–C2 should be a valley. Mending it rubs out the trial."
  tab.click("Label it")
  expect state_of(tab, crease("C1–C2")) == "valley" and state_of(tab, crease("A3–B3")) == "blank"
  expect not is_in_trial(tab)
}

test "concluding the last crease finishes the napkin" {
  tab = open_tab("/")
  for _ in 0..14 { tab.press("h") }
  last = "{tab.name_of(css(".board .blank")).cut(':').0}"
  tab.click("Try it")
  label(tab, "{last} {if steps.first_ridges.has(last) { "valley" } else { "ridge" }}")
  tab.click("Conclude")
  expect remark(tab).starts_with("Impeccable") and done_counts(tab)[0] == "1 done"
}

test "at the stall, hints pencil just what the break needs, each with its reason, and conclude" {
  tab = open_stall()
  var said = List<Text>()
  for button in ["Pencil it", "Pencil it", "Pencil it", "Conclude it"] {
    expect progress(tab) == progress_at_stall
    tab.click("Hint")
    said.push("{tab.name_of(css(".board .hinted")).cut(':').0}: {remark(tab)}")
    tab.click(button)
  }

  expect said == [
    "J6–J7: No single point helps now. Try J6–J7 as a valley in pencil, and we’ll follow what that forces.",
    "I6–J7: The narrow wedge at J7 needs one of each, so I6–J7 is a ridge.",
    "I6–J6: J6 has 0 ridges, 4 valleys. They can only end up two apart if I6–J6 is a ridge.",
    "J6–J7: If J6–J7 is a valley, I6 breaks a rule. So J6–J7 is a ridge.",
  ]
  expect progress(tab).starts_with("3 creases") and not is_in_trial(tab)
  expect state_of(tab, crease("J6–J7")) == "ridge"
}

test "pencil is never called a slip, and a trial that settles nothing is rubbed out" {
  tab = open_stall()
  stall = creases_shown(tab)
  tab.click("Try it")
  label(tab, "J6–K6 ridge")
  tab.click("Hint")
  expect remark(tab) == "Nothing more is forced, so this trial settles nothing. Rub it out."
  tab.click("Rub it out")
  expect creases_shown(tab) == stall and not is_in_trial(tab)
}

test "a hint counts only forced pencil, and replaces pencil that says the opposite" {
  tab = open_tab("/?napkin=luncheon-3")
  tab.click(point("D6"))
  for key in "1 2 2 t 3 4 4 h".words() { tab.press(key) }
  expect remark(tab)
    == "Unforced pencil aside, D6 has 2 ridges, 1 valley. They can only end up two apart if D6–C7 is a ridge."
  tab.press("h")
  expect state_of(tab, crease("D6–C7")) == "ridge, in pencil"
}

test "with no guess yet, a hint ends the trial and goes as usual" {
  tab = open_trial("")
  tab.click("Hint")
  expect not is_in_trial(tab) and remark(tab).ends_with("must match: C1–C2 is a valley.")
  tab.click("Label it")
  expect state_of(tab, crease("C1–C2")) == "valley"
  for _ in 0..2 { tab.click("Undo") }
  expect is_in_trial(tab)
}

test "a hint is withdrawn when a trial begins, changes or ends" {
  tab = open_tab("/")
  for key in "t 1 4 r".words() {
    if key != "1" { tab.press("h") }
    tab.press(key)
    expect tab.is_visible("Hint") and tab.count(css(".hinted")) == 0
  }
}

// A browser may keep the keys from the page while a disabled button has the focus. Aiming the
// pointer makes this run in a real one.
test "the keys still work after a trial's button has disabled itself" {
  tab = open_tab("/")
  tab.point_at("Try it", 20.0, 10.0)
  tab.pointer_down()
  tab.pointer_up()
  tab.press("1")
  expect pencil_shown(tab) == ["C1–C2: ridge, in pencil, the guess"]
  tab.press_in("Conclude", "enter")
  tab.press("t")
  expect state_of(tab, crease("C1–C2")) == "valley, sure"
}
