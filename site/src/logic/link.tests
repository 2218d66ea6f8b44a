import ../making/napkin { Kind, Napkin }
import ./helpers { labels_of }

fn first_puzzle() -> Puzzle { Napkin { kind: :cocktail, number: 1 }.puzzle() }

fn in_trial(sure: Str, pencil: Str, guess: Int?) -> Work {
  Work { labels: labels_of(sure), trial: Trial { pencil: labels_of(pencil), guess } }
}

// These are written out, since links that have been sent rely on them.
test "each kind of label has its letter" {
  (letters, work) = each(
    ("nbbbvvbrbrbbb", Work { labels: labels_of("...VV.R.R...") }),
    ("nvbrvvbrbrbrb", Work { labels: labels_of("V.RVV.R.R.R.") }),
    ("tbbrvvbrbrbbb", in_trial("..RVV.R.R...", "............", none)),
    ("tqbrvvbrbrpPb", in_trial("..RVV.R.R...", "V........RR.", 10)),
    ("tQbrvvbrbrbbp", in_trial("..RVV.R.R...", "V..........R", 0)),
    ("trrrvvrrrrrrr", in_trial("RRRVVRRRRRRR", "............", none)),
  )
  expect write(work) == letters and read(letters, first_puzzle()) == work
}

test "letters that can't be work on the napkin aren't read" {
  letters = each(
    "nvbrvvbrbrbrbb",  // There's one too many.
    "nvbrvvbrbrbxb",   // x isn't a label.
    "xvbrvvbrbrbrb",
    "nvbrvvbrbrbé",
    "nvbrrvbrbrbrb",  // A pin is switched, cleared or in pencil.
    "nvbrbvbrbrbrb",
    "tvbrQvbrbrbrb",
    "nvbrvvbrbrbPb",  // There's pencil but no trial.
    "tvbrvvbrbrbpb",  // There's pencil but no guess.
    "tQbrvvbrbrbPb",  // There are two guesses.
    "tvrrvvvrvrrvr",  // A finished napkin has a trial.
  )
  expect read(letters, first_puzzle()) is none
}

type Stroke = (u8, Label)

test "whatever is played reads back, but not if any of it is cut off" (
  kind: Kind,
  sure: List<Stroke>,
  pencil: List<Stroke>?,
) {
  var game = Game(Napkin { kind, number: 5 }.puzzle())
  for (at, label) in sure { game.label(Int(at) % game.labels.size, label) }
  if pencil is some(strokes) {
    game.begin_trial()
    for (at, label) in strokes { game.label(Int(at) % game.labels.size, label) }
  }

  letters = write(game.work())
  expect read(letters, game.puzzle) == game.work()
  for size in 0..letters.size { expect read(letters[..size], game.puzzle) is none }
}
