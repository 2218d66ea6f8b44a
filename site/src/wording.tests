// The brief lets the page claim flatness only around single points. This goes through all of its
// screens, and collects each sentence that speaks of folding or flatness, including those that only
// a screen reader gives. A new one fails here until someone has read it and put it on the list.
import test_tabs { BrowserTab, open_tab }

import ./steps { crease, point, solve_first_napkin }

with test_tabs

const page_head: [u8] = embed "../index.html"

const about_one_point: List<Text> = [
  "# of # points flat",
  "Get this point to lie flat, and watch it fold",
  "Point B#: lies flat",
  "Point C#: lies flat",
  "Point C#: lies flat, on",
  "Point D#: lies flat",
  "Point C# lies flat",
  "The cloth around this point, folding flat",
  "Fold the cloth around this point",
  "Every crease is back, and the cloth lies flat around each of its # points",
  "What “lies flat” means",
  "It means that a small circle of cloth around that one point can be folded flat",
]

const claiming_nothing: List<Text> = [
  "Creases in the Napkin You shook out the head waiter’s best fold",
  "A banquet fold",
  "openfolded",  // These are the two ends of the swatch's slider.
  "Whether the whole napkin folds flat at once is a harder question, and isn’t checked",
]

// Each number becomes a #.
fn talk_of_flatness(tab: BrowserTab) -> List<Text> {
  var text = tab.screen().replace(": \"", "\n")
  for mark in ".?·[]()<>".chars { text = text.replace("{mark}", "\n") }
  for digit in 0..=9 { text = text.replace("{digit}", "#").replace("##", "#") }
  text.lines().map(line => "{line.trim()}").filter(line => {
    line.lower_ascii().contains("flat") or line.lower_ascii().contains("fold")
  })
}

fn visit_every_screen(look: fn(BrowserTab)) {
  tab = open_tab("/")
  look(tab)

  // This has the help, a hint, a point that's broken, and a napkin that's full but wrong.
  for button in ["How to play", "Back to the table", "Hint", "C1–C2: blank", "Hint"] {
    tab.click(button)
    look(tab)
  }

  tab.click("Start over")
  for name in steps.first_ridges + steps.first_valleys { tab.click(crease(name)) }
  look(tab)

  tab.click("Start over")
  solve_first_napkin(tab)
  tab.click(point("C2"))
  expect tab.is_visible("Another napkin")
  look(tab)

  // This has a trial with no guess, one to conclude, a break that proves nothing, and their hints.
  tab.click("Start over")
  for key in "t 1 h 1 4 4 h h".words() {
    tab.press(key)
    look(tab)
  }

  look(steps.open_jammed_point())
  look(open_tab("/?napkin=banquet-1"))
}

test "the page claims flatness only around single points" {
  var said = Set<Text>()
  visit_every_screen(tab => {
    for sentence in talk_of_flatness(tab) { said.add(sentence) }
  })

  allowed = about_one_point + claiming_nothing
  for sentence in said { expect allowed.has(sentence) }
  expect allowed.filter(sentence => not said.has(sentence)) == []
}

test "the page's title and description don't speak of flatness" {
  expect page_head.contains("Creases in the Napkin")
  expect not page_head.lower_ascii().contains("flat")
}
