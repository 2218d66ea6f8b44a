// A napkin's work as letters, for a link. The first says whether a trial is on, and then there's
// one for each crease, so any cut leaves too few. Links that have been sent rely on these letters.
import ./game { Game, Work }
import ./puzzle { Puzzle }
import ./rules { Label }
import ./trial { Trial }

// None of these is punctuation, which a chat might leave off the end of a link.
table letter(sure: Label, pencil: Label, is_guess: Bool) -> u8 {
  :ridge  | _       | _     => 'r'
  :valley | _       | _     => 'v'
  _       | :ridge  | false => 'p'
  _       | :valley | false => 'q'
  _       | :ridge  | true  => 'P'
  _       | :valley | true  => 'Q'
  _       | _       | _     => 'b'
}

table sure_in(byte: u8) -> Label {
  'r'  => :ridge
  'v'  => :valley
  else => :blank
}

table pencil_in(byte: u8) -> Label {
  'p' or 'P' => :ridge
  'q' or 'Q' => :valley
  else       => :blank
}

pub fn write(work: Work) -> Text {
  require if work.trial is some(trial) { trial.pencil.size == work.labels.size }
  claim never panics
  claim terminates
  claim result.size == work.labels.size + 1 and (result[0] == 't') == (work.trial is not none)
  claim result[0] is 'n' | 't'
  claim every at, sure in work.labels {
    pencil = if work.trial is some(trial) { trial.pencil[at] } else { Label.blank }
    result[at + 1] == letter(sure, pencil, work.trial?.guess == at)
  }

  var letters: Text = if work.trial is none { "n" } else { "t" }
  for at, sure in work.labels {
    pencil = if work.trial is some(trial) { trial.pencil[at] } else { Label.blank }
    letters.push(letter(sure, pencil, work.trial?.guess == at))
  }

  letters
}

// Returns none if the letters are damaged, or can't be work on this puzzle.
pub fn read(letters: Str, puzzle: Puzzle) -> Work? {
  // Nothing is read but the whole of a link that could have been copied from this puzzle.
  claim if result is some(work) { work.fits(puzzle) and write(work) == letters }
  claim if letters.size != puzzle.givens.size + 1 { result is none }
  claim never panics

  if letters.is_empty() { return none }
  creases = letters.bytes[1..]
  trial = Trial { pencil: creases.map(pencil_in), guess: creases.find_where(it => it is 'P' | 'Q') }
  work = Work { labels: creases.map(sure_in), trial: if letters[0] == 't' { trial } else { none } }

  // A stray letter, a second guess or pencil outside a trial wouldn't be written back.
  if work.fits(puzzle) and write(work) == letters { work } else { none }
}

// A link gives its opener just what its sender had, and so pencil stays pencil.
pub proof fn reads_back(game: Game) {
  claim read(write(game.work()), game.puzzle) == some(game.work())

  creases = write(game.work()).bytes[1..]
  prove creases.map(sure_in) == game.labels
}
