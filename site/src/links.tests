// Links to a napkin as it stands, as their sender and their opener see them.
import test_tabs { BrowserTab, css, open_tab }

import ./steps {
  copy_link, crease, creases_shown, damaged_save_notice, done_counts, label, labeled, napkin_name,
  notices, open_with, pencil_shown, progress, remark, state_of,
}

with test_tabs

// These are written out, since links that have been sent have to go on working.
const plain_address = "/?napkin=cocktail-1"
const the_link = "{plain_address}&labels=nvbrvvbrbrbrb"
const trial_link = "{plain_address}&labels=tbbrvvbrbrqPb"
const finished_link = "{plain_address}&labels=nvrrvvvrvrrvr"

const damaged_link_notice = "That link was damaged, so its labels weren’t used."
const displaced_notice = "The link replaced your work. Undo brings it back."

fn expect_the_link_shown(tab: BrowserTab) {
  expect labeled(tab) == ["C1–C2: valley", "A2–C2: ridge", "C4–E4: ridge"]
  expect progress(tab) == "5 creases left · 1 of 4 points flat"
  expect tab.address() == plain_address
}

test "a link's labels are the opener's own, to change and to find after a reload" {
  tab = open_tab(the_link)
  expect_the_link_shown(tab)
  expect notices(tab) == []
  tab.click(crease("C4–E4"))
  tab.reload()
  expect labeled(tab) == ["C1–C2: valley", "A2–C2: ridge", "C4–E4: valley"]
}

test "a link is one step for Undo and Redo, and leaves other napkins alone" {
  tab = open_tab("/?napkin=cocktail-2")
  label(tab, "A1–B2 ridge")
  tab.click("Previous napkin")
  label(tab, "A3–B3 valley")
  tab.visit(the_link)
  expect_the_link_shown(tab)
  expect notices(tab) == [displaced_notice]
  tab.click("Undo")
  expect labeled(tab) == ["A3–B3: valley"] and progress(tab).starts_with("7 creases")
  expect tab.is_disabled("Undo")
  tab.click("Redo")
  expect_the_link_shown(tab)
  tab.click("Next napkin")
  expect labeled(tab) == ["A1–B2: ridge"] and progress(tab).starts_with("15 creases")
}

test "the notice comes just when a label or a guess is lost, and Undo brings back any work" {
  set_time_limit(120s)
  (sure, pencil, link, is_displaced) = each<(Text, Text?, Text, Bool)>(
    ("A2–C2 ridge", none, the_link, false),
    ("A2–C2 valley", none, the_link, true),
    ("C4–E4 ridge", none, trial_link, true),
    ("A2–C2 ridge", "", the_link, false),
    ("", "C4–E4 ridge", the_link, true),
    ("", "C4–E4 ridge", trial_link, false),
    ("", "C4–E4 valley", trial_link, true),
    ("", "C4–E4 ridge, A3–B3 ridge", trial_link, true),
    ("", "D3–C4 valley, C4–E4 ridge", trial_link, true),
  )
  tab = open_tab("/")
  label(tab, sure)
  if pencil is some(labels) {
    tab.click("Try it")
    label(tab, labels)
  }

  own = creases_shown(tab)
  tab.visit(link)
  expect creases_shown(tab) == creases_shown(open_tab(link, browser: "friend"))
  expect notices(tab) == if is_displaced { [displaced_notice] } else { [] }
  tab.click(if is_displaced { "Undo it" } else { "Undo" })
  expect creases_shown(tab) == own and tab.is_enabled("Rub out") == (pencil is not none)
  expect tab.is_disabled("Undo")
}

fn open_over_own_work() -> BrowserTab {
  tab = open_tab("/")
  label(tab, "A3–B3 valley")
  tab.visit(the_link)
  tab
}

test "the notice of displaced work stays for just as long as Undo would bring that back" {
  tab = open_over_own_work()
  tab.click("Hint")
  test_tabs.wait(1m)
  expect notices(tab) == [displaced_notice]
  match each("Undo", "Next napkin", "Label it", "another tab") {
    "another tab" => label(open_tab("/"), "D1–D3 ridge")
    button => tab.click(button)
  }

  expect test_tabs.becomes_true(2s, () => notices(tab) == [])
}

test "a link's notices cover no tab or crease, and dismissing one changes nothing" {
  set_time_limit(120s)
  tab = test_tabs.open_blank_tab()
  tab.add_touch_screen()
  tab.visit(trial_link)
  tab.visit(each(the_link, the_link[..the_link.size - 1]))
  shown = creases_shown(tab)
  test_tabs.wait(1s)
  steps.expect_notice_covers_no_tab_or_crease(tab)
  tab.click("Dismiss")
  expect test_tabs.becomes_true(2s, () => notices(tab) == []) and creases_shown(tab) == shown
}

test "a link that changes nothing makes no step and no notice" {
  link = each(the_link, trial_link)
  tab = open_tab(link)
  expect tab.is_enabled("Undo")
  tab.visit(link)
  expect tab.is_disabled("Undo") and notices(tab) == [] and tab.address() == plain_address
}

test "going back to a link doesn't open it again" {
  tab = open_tab(the_link)
  tab.click(crease("C4–E4"))
  tab.visit("/?napkin=cocktail-2")
  tab.back()
  expect state_of(tab, crease("C4–E4")) == "valley" and tab.address() == plain_address
}

test "a link's pencil stays pencil, with its guess" {
  tab = open_tab(trial_link)
  expect labeled(tab)
    == ["A2–C2: ridge, sure", "D3–C4: valley, in pencil", "C4–E4: ridge, in pencil, the guess"]
  tab.reload()
  expect pencil_shown(tab).size == 2 and progress(tab).starts_with("7 creases")
  tab.click("Rub out")
  expect labeled(tab) == ["A2–C2: ridge"]
}

test "a link to a finished napkin makes it done, and no later link takes that away" {
  tab = open_tab(finished_link)
  expect remark(tab).starts_with("Impeccable") and done_counts(tab)[0] == "1 done"
  tab.visit(the_link)
  expect_the_link_shown(tab)
  expect done_counts(tab)[0] == "1 done"
}

// The last three name no napkin, though their labels fit the one that opens.
test "none of a damaged link is used, and the page says so" {
  set_time_limit(120s)
  tab = open_tab("/")
  label(tab, "A3–B3 valley")
  saved = steps.all_stored(tab)
  tab.visit(
    each(
      the_link[..the_link.size - 1],
      trial_link[..trial_link.size - 1],
      "{plain_address}&labels=",
      "{plain_address}&labels",
      "{plain_address}&labels=%ff%",
      "{plain_address}&labels=nvbrrvbrbrbrb",
      the_link.replace("cocktail-1", "cocktail-101"),
      the_link.replace("cocktail", "cocktal"),
      the_link.replace("napkin=cocktail-1&", ""),
    )
  )
  test_tabs.wait(1m)
  expect notices(tab) == [damaged_link_notice] and steps.all_stored(tab) == saved
  expect labeled(tab) == ["A3–B3: valley"] and progress(tab).starts_with("7 creases")
  expect tab.is_disabled("Undo") and tab.address() == plain_address
  tab.reload()
  expect notices(tab) == []
}

// The link's labels fit the third cocktail's pins too.
test "a link never labels the napkin that was open before it, or the one that's opened next" {
  tab = open_tab("/?napkin=cocktail-3")
  tab.visit(finished_link)
  expect napkin_name(tab) == "Cocktail No. 1"
  for _ in 0..2 { tab.click("Next napkin") }
  expect labeled(tab) == [] and notices(tab) == [] and tab.address() == "/?napkin=cocktail-3"
}

test "a link opens over a damaged save, which is told and kept aside" {
  tab = open_with([("napkins", "nonsense")], the_link)
  expect notices(tab) == [damaged_save_notice]
  expect tab.stored(:local, "napkins.unread") == "nonsense" and tab.is_enabled("Undo")
  tab.reload()
  expect_the_link_shown(tab)
}

test "a damaged link over a damaged save brings both notices" {
  tab = open_with([("napkins/cocktail-1", "nonsense")], "{plain_address}&labels=x")
  expect notices(tab) == [damaged_link_notice, damaged_save_notice]
}

test "a link opens when nothing can be saved" {
  tab = test_tabs.open_blank_tab()
  tab.set_storage_full(true)
  tab.visit(the_link)
  expect_the_link_shown(tab)
}

test "a tab that's already open follows a link, and the Undo of it" {
  first = open_tab("/")
  label(first, "A3–B3 valley")
  second = open_tab(the_link)
  expect_the_link_shown(first)
  second.click("Undo")
  expect labeled(first) == ["A3–B3: valley"]
}

const three_labels = "A2–C2 ridge, C1–C2 valley, C4–E4 ridge"

test "a copied link has every label, right or wrong, and doesn't follow later moves" {
  tab = open_tab("/")
  label(tab, three_labels)
  link = copy_link(tab)
  expect link == the_link and notices(tab) == ["Link copied."]
  label(tab, "A3–B3 valley")
  friend = open_tab(link, browser: "friend")
  expect_the_link_shown(friend)
  expect notices(friend) == []
  friend.click("Hint")
  expect remark(friend) == "A small slip, I’m afraid. C4–E4 should be a valley."
}

test "copying changes nothing, even in a trial with a hint on offer" {
  tab = open_tab("/")
  label(tab, "A2–C2 ridge")
  tab.click("Try it")
  label(tab, "C4–E4 ridge, D3–C4 valley, A3–B3 ridge")
  for button in ["Undo", "Hint"] { tab.click(button) }
  before = (tab.screen(), steps.all_stored(tab))
  expect copy_link(tab) == trial_link
  tab.hover(css("h1"))
  test_tabs.wait(10s)
  expect (tab.screen(), steps.all_stored(tab)) == before
}

test "copying again, with the button's tooltip showing, gives the napkin as it is then" {
  tab = open_tab("/")
  expect copy_link(tab) == "{plain_address}&labels=nbbbvvbrbrbbb"
  tab.press("t")
  expect copy_link(tab) == "{plain_address}&labels=tbbbvvbrbrbbb"
}

test "a link to an untouched napkin shows it untouched" {
  link = copy_link(open_tab("/", browser: "friend"))
  tab = open_over_own_work()
  tab.visit(link)
  expect labeled(tab) == [] and notices(tab) == [displaced_notice]
}

test "a banquet goes from a desk to a phone, where all is in view together" {
  set_time_limit(120s)
  desk = open_tab("/?napkin=banquet-5")
  for _ in 0..76 * 2 { desk.press("h") }
  expect progress(desk) == steps.progress_at_stall
  phone = steps.open_phone(true)
  phone.visit(copy_link(desk))
  expect creases_shown(phone).size == 120 and creases_shown(phone) == creases_shown(desk)
  steps.expect_all_in_view(phone)
}
