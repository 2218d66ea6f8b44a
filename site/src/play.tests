import test_tabs { css, open_tab }

import ./earlier_texts { earlier_save_of, earlier_sheet }
import ./logic/helpers
import ./steps {
  choose_kind, crease, done_counts, napkin_name, progress, solve_first_napkin, state_of,
}

with test_tabs

test "each napkin keeps its own labels, through a reload" {
  tab = open_tab("/")
  tab.click(crease("A2–C2"))
  tab.click("Next napkin")
  expect tab.is_disabled("Start over")
  tab.reload()
  tab.click("Previous napkin")
  expect state_of(tab, crease("A2–C2")) == "ridge"
}

test "the page, and each kind of napkin, opens where it was left" {
  tab = open_tab("/")
  tab.click("Next napkin")
  tab.click("Next napkin")
  choose_kind(tab, "Luncheon")
  tab.visit("/")
  expect napkin_name(tab) == "Luncheon No. 1"
  choose_kind(tab, "Cocktail")
  expect napkin_name(tab) == "Cocktail No. 3"
}

test "a napkin from a friend's link is still there after a look at another size" {
  tab = open_tab("/?napkin=luncheon-7")
  choose_kind(tab, "Cocktail")
  choose_kind(tab, "Luncheon")
  expect napkin_name(tab) == "Luncheon No. 7"
}

type Arrival = link | link_over_saved | next | previous | tab_of_its_kind | another_napkin
type Return = bare_address | tabs | link_then_tab

test "however a napkin got on the table, each way back finds it" {
  set_time_limit(120s)
  tab = open_tab("/")
  match Arrival.all[each(0..Arrival.all.size)] {
    :link => tab.visit("/?napkin=cocktail-7")
    :link_over_saved => {
      for _ in 0..2 { tab.click("Next napkin") }
      tab.visit("/?napkin=cocktail-2")
    }
    :next => tab.click("Next napkin")
    :previous => tab.click("Previous napkin")
    :tab_of_its_kind => {
      for title in ["Luncheon", "Cocktail"] { choose_kind(tab, title) }
    }
    :another_napkin => {
      solve_first_napkin(tab)
      tab.click("Another napkin")
    }
  }

  left = napkin_name(tab)
  match Return.all[each(0..Return.all.size)] {
    :bare_address => tab.visit("/")
    :tabs => {
      for title in ["Luncheon", "Cocktail"] { choose_kind(tab, title) }
    }
    :link_then_tab => {
      tab.visit("/?napkin=luncheon-7")
      choose_kind(tab, "Cocktail")
    }
  }

  expect napkin_name(tab) == left
}

// A tab hears of another's save a moment late. That's the same sheet in either form of save.
test "opening a napkin never writes over the labels that are saved for it" {
  tab = open_tab("/?napkin=cocktail-2")
  sheet = earlier_sheet("cocktail", 1, "V.RVV.R.R..R", false)
  (key, text) = each(("napkins/cocktail-1", sheet), ("napkins", earlier_save_of([sheet])))
  tab.store(:local, key, text, is_heard: false)
  tab.click("Previous napkin")
  expect progress(tab).starts_with("5 creases")
  tab.reload()
  expect progress(tab).starts_with("5 creases")
}

test "a napkin that's finished twice is counted once, under its own kind" {
  tab = open_tab("/")
  solve_first_napkin(tab)
  for button in ["Undo", "Redo"] {
    tab.click(button)
    expect done_counts(tab) == ["1 done", "6 × 6", "8 × 8", "10 × 10"]
  }
}

test "a finished napkin is still counted after it's opened again" {
  tab = open_tab("/")
  solve_first_napkin(tab)
  for button in ["Next napkin", "Previous napkin"] { tab.click(button) }
  expect done_counts(tab)[0] == "1 done"
}

test "a done napkin that's started over stays done, and plays like a fresh one" {
  tab = open_tab("/")
  solve_first_napkin(tab)
  tab.click("Start over")
  tab.reload()
  expect progress(tab).starts_with("8 creases") and done_counts(tab)[0] == "1 done"
  for button in ["Hint", "Label it", "Undo"] { tab.click(button) }
  for name in steps.first_valleys + steps.first_valleys + steps.first_ridges {
    tab.click(crease(name))
  }

  expect tab.has_text(css(".remark"), "Impeccable") and done_counts(tab)[0] == "1 done"
  tab.click("Undo")
  expect progress(tab).starts_with("1 crease left") and done_counts(tab)[0] == "1 done"
}

test "a napkin that's full but wrong isn't done" {
  tab = open_tab("/")
  for name in steps.first_ridges + steps.first_valleys { tab.click(crease(name)) }
  expect progress(tab).starts_with("0 creases") and done_counts(tab)[0] == "4 × 4"
  tab.reload()
  expect progress(tab).starts_with("0 creases") and done_counts(tab)[0] == "4 × 4"
}

test "a napkin stays done when another tab starts it over" {
  (first, second) = (open_tab("/"), open_tab("/"))
  solve_first_napkin(first)
  second.click("Start over")
  for tab in [first, second] {
    expect progress(tab).starts_with("8 creases") and done_counts(tab)[0] == "1 done"
  }
}

test "two tabs share their labels, and one can't undo the other's work" {
  (first, second) = (open_tab("/"), open_tab("/"))
  first.click(crease("A2–C2"))
  second.click(crease("D1–D3"))
  expect state_of(first, crease("D1–D3")) == "ridge"
    and state_of(second, crease("A2–C2")) == "ridge"
  expect first.is_disabled("Undo")
}

test "a tab with another napkin leaves this one's labels and undo alone" {
  (first, second) = (open_tab("/"), open_tab("/?napkin=luncheon-1"))
  first.click(crease("A2–C2"))
  second.click("Next napkin")
  expect state_of(first, crease("A2–C2")) == "ridge" and not first.is_disabled("Undo")
}

test "saved labels that don't fit the napkin are dropped" {
  tab = open_tab("/")
  tab.click(crease("A2–C2"))
  text = tab.stored(:local, "napkins/cocktail-1") else panic("nothing was saved")
  tab.store(:local, "napkins/cocktail-1", each("nonsense", text.replace("valley", "ridge")))
  tab.reload()
  expect progress(tab) == "8 creases left · 0 of 4 points flat"
  expect state_of(tab, crease("C2–D3")) == "valley, pinned"
}

test "play goes on when nothing can be saved" {
  tab = open_tab("/")
  tab.set_storage_full(true)
  solve_first_napkin(tab)
  expect progress(tab) == "0 creases left · 4 of 4 points flat"
}

test "a hint is withdrawn when another tab changes the labels" {
  (first, second) = (open_tab("/"), open_tab("/"))
  first.click("Hint")
  expect first.is_visible("Label it")
  second.click(crease("C1–C2"))
  expect first.is_visible("Hint")
}

type Position = Int where 0 <= it < 12

type Move =
  | click(Position)
  | right_click(Position)
  | click_in_other_tab(Position)
  | try_it
  | try_and_click(Position)
  | rub_out
  | keep
  | conclude
  | undo
  | redo
  | start_over
  | finish
  | reload
  | look_at_next
  | copy_link
  | open_link

type Moves = List<Move> where it.size <= 12

// The first napkin's labels as letters, with capitals for those that are pinned. In pencil, a ridge
// is p and a valley is q, with a capital for the guess. A + at the end says that a trial is on.
const start = "...VV.R.R..."
const answer = "vrrVVvRvRrvr"

fn letters_shown(tab: test_tabs.BrowserTab) -> Text {
  steps.creases_shown(tab)
      .map(words => match words.cut_text(": ").1 else "" {
        "blank" => "."
        "ridge" | "ridge, sure" => "r"
        "valley" | "valley, sure" => "v"
        "ridge, in pencil" => "p"
        "valley, in pencil" => "q"
        "ridge, in pencil, the guess" => "P"
        "valley, in pencil, the guess" => "Q"
        "ridge, pinned" => "R"
        "valley, pinned" => "V"
        else => "?"
      })
      .join("")
    + (if tab.is_enabled("Rub out") { "+" } else { "" })
}

// Replaces each letter of `from` with the one at the same place in `to`, and drops the +.
fn ended(labels: Str, from: Str, to: Str) -> Text {
  labels[..start.size].bytes.map(it => "{Char(from.find(it).map(at => to[at]) else it)}").join("")
}

fn rubbed_out(labels: Str) -> Text { ended(labels, "pqPQ", "....") }

fn can_conclude(labels: Str) -> Bool {
  guess = labels.bytes.find_where(it => it is 'P' | 'Q') else return false
  sure = helpers.labels_of(rubbed_out(labels).upper_ascii())
  pencil = helpers.labels_of(ended(labels, "rvRVpqPQ", "....RVRV"))
  helpers.may_conclude(Napkin { kind: :cocktail, number: 1 }.puzzle().pattern, sure, pencil, guess)
}

data Model { labels: Text = start, past: List<Text> = [], future: List<Text> = [] }

fn Model.change_to(edit self, labels: Str) {
  if labels == @labels { return }
  @past.push(@labels)
  @future.clear()
  @labels = labels
}

fn Model.try_it(edit self) {
  if @labels != answer and not @labels.has('+') { @change_to(@labels + "+") }
}

fn Model.penciled(self, at: Int, cycle: Str) -> Text {
  is_guess = @labels[at] is 'P' | 'Q' or not (@labels.has('P') or @labels.has('Q'))
  letters = cycle
    .replace("r", if is_guess { "P" } else { "p" })
    .replace("v", if is_guess { "Q" } else { "q" })
  now = letters.find(@labels[at]) else return @labels
  if is_guess and now == 2 { return rubbed_out(@labels) + "+" }
  "{@labels[..at]}{Char(letters[(now + 1) % 3])}{@labels[at + 1..]}"
}

// `cycle` has the letters in the order that this kind of click goes through them.
fn Model.clicked(self, at: Int, cycle: Str) -> Text {
  if @labels.has('+') { return @penciled(at, cycle) }
  now = cycle.find(@labels[at]) else return @labels
  if @labels == answer {
    @labels
  } else {
    "{@labels[..at]}{Char(cycle[(now + 1) % 3])}{@labels[at + 1..]}"
  }
}

test "two tabs agree with a plain model of clicks, trials, links, undo and saving" (moves: Moves) {
  set_time_limit(120s)
  (tab, other) = (open_tab("/"), open_tab("/"))
  var model = Model {}, was_ever_finished = false

  // Until one is copied, the link is a friend's.
  var link = "/?napkin=cocktail-1&labels=tbbrvvbrbrqPb", linked = "..rVV.R.RqP.+"
  for move in moves {
    match move {
      :click(at) => {
        tab.click(steps.crease_at(at))
        model.change_to(model.clicked(at, ".rv"))
      }
      :right_click(at) => {
        tab.right_click(steps.crease_at(at))
        model.change_to(model.clicked(at, ".vr"))
      }
      :click_in_other_tab(at) => {
        other.click(steps.crease_at(at))
        labels = model.clicked(at, ".rv")
        if labels != model.labels { model = Model { labels } }
      }
      :try_it => {
        tab.press("t")
        model.try_it()
      }
      :try_and_click(at) => {
        tab.press("t")
        model.try_it()
        tab.click(steps.crease_at(at))
        model.change_to(model.clicked(at, ".rv"))
      }
      :rub_out => {
        tab.press("r")
        model.change_to(rubbed_out(model.labels))
      }
      :keep => {
        tab.press("k")
        model.change_to(ended(model.labels, "pqPQ", "rvrv"))
      }
      :conclude => {
        tab.press("c")
        if can_conclude(model.labels) { model.change_to(ended(model.labels, "pqPQ", "..vr")) }
      }
      :undo => {
        tab.press("ctrl+z")
        if model.past.pop() is some(labels) {
          model.future.push(replace(edit model.labels, labels))
        }
      }
      :redo => {
        tab.press("ctrl+shift+z")
        if model.future.pop() is some(labels) {
          model.past.push(replace(edit model.labels, labels))
        }
      }
      :start_over => {
        if model.labels != start { tab.click("Start over") }
        model.change_to(start)
      }
      :finish => for at in 0..answer.size {
        if model.labels.has('+') {
          tab.click("Rub out")
          model.change_to(rubbed_out(model.labels))
        }

        if model.labels[at] == answer[at] { continue }
        is_forward = model.clicked(at, ".rv")[at] == answer[at]
        if is_forward {
          tab.click(steps.crease_at(at))
        } else {
          tab.right_click(steps.crease_at(at))
        }

        model.change_to(model.clicked(at, if is_forward { ".rv" } else { ".vr" }))
      }
      :reload => {
        tab.reload()
        model = Model { labels: model.labels }
      }
      :look_at_next => {
        tab.click("Next napkin")
        tab.click("Previous napkin")
        model = Model { labels: model.labels }
      }
      :copy_link => {
        link = steps.copy_link(tab)
        linked = model.labels
      }
      :open_link => {
        tab.visit(link)
        loses_work = any at in 0..start.size {
          model.labels[at] != '.' and model.labels[at] != linked[at]
        }

        expect tab.is_visible("Undo it") == loses_work
        model = Model { labels: model.labels }
        model.change_to(linked)
      }
    }

    was_ever_finished = was_ever_finished or model.labels == answer
    count = if was_ever_finished { "1 done" } else { "4 × 4" }
    expect done_counts(tab)[0] == count and done_counts(other)[0] == count
    expect letters_shown(tab) == model.labels and letters_shown(other) == model.labels
    expect tab.is_disabled("Undo") == model.past.is_empty()
    expect tab.is_disabled("Redo") == model.future.is_empty()
    expect tab.is_disabled("Start over") == (model.labels == start)
    expect other.is_enabled("Conclude") == can_conclude(model.labels)
    expect progress(tab)
      .starts_with("{rubbed_out(model.labels).bytes.count(it => it == '.')} crease")
  }
}
