import test_tabs { BrowserTab, css, open_tab }

with test_tabs

fn open_help() -> BrowserTab {
  tab = open_tab("/")
  tab.click("How to play")
  tab
}

test "the help gives both rules" {
  expect open_help().texts(css(".help ol li")) == [
    "Ridges and valleys differ in number by two: 3 and 1, or 4 and 2, or 5 and 3.",
    "A wedge narrower than both its neighbors lies between one ridge and one valley.",
  ]
}

test "the help says that “lies flat” is about one point, and not the whole napkin" {
  expect open_help().texts(css(".help h3 + p", showing: "flat")) == [
    "It means that a small circle of cloth around that one point can be folded flat. It says "
      + "nothing about the whole napkin, whose distant layers might get in each other’s way.",
  ]
}

test "the help says that a ridge stands up, and a valley dips" {
  tab = open_help()
  expect tab.has_text(css(".help"), "Each crease either stands up as a ridge or dips as a valley.")
  expect tab.texts(css(".help .ridge")) == ["ridge"]
  expect tab.texts(css(".help .valley")) == ["valley"]
}

test "the help says which napkins need a trial" {
  expect open_help().texts(css(".help ol + p")) == [
    "Each napkin has one answer, and you never have to guess. Up to dinner size, there’s always a "
      + "point that settles a crease. At a banquet, you’ll sometimes have to try a crease both "
      + "ways, and follow each until one breaks a rule.",
  ]
}

test "the help explains a trial, and gives the key for each of its buttons" {
  tab = open_help()
  expect tab.has_text(css(".help"), "The first crease that you pencil is your guess")
  expect tab.texts(css(".help ul b")) == ["Rub out", "Keep", "Conclude"]
  expect tab.texts(css(".help dl"))[0].contains(
    "Try it, in pencil T Rub out the pencil R Keep the pencil K Conclude that the guess is wrong C"
  )
}

test "the help says what Copy link does" {
  expect open_help().texts(css(".help h3 + p", showing: "Copy link")) == [
    "Press “Copy link”, the button with the chain, for a link to this napkin as it stands, pencil "
      + "and all. Opening it replaces the opener’s labels on that napkin, and Undo brings theirs back.",
  ]
}

test "the help says when the arrows change the size" {
  expect open_help().texts(css(".help h3 + p", showing: "arrows")) == [
    "The arrows move between points, and 1 to 8 label the creases in the close-up. If you reach "
      + "the sizes by the Tab key, Left and Right change the size.",
  ]
}
