// A napkin's work as letters, for a link. The first says whether a trial is on, and then there's
// one for each crease, so any cut leaves too few. Links that have been sent rely on these letters.
import ./game { Work }
import ./puzzle { Puzzle }
import ./rules { Label }
import ./trial { Trial }

// None of these is punctuation, which a chat might leave off the end of a link.
table letter(sure: Label, pencil: Label, is_guess: Bool) -> u8 {
  :ridge  | _       | _     => 'r'
  :valley | _       | _     => 'v'
  _       | :ridge  | false => 'p'
  _       | :valley | false => 'q'
  _       | :ridge  | true  => 'P'
  _       | :valley | true  => 'Q'
  _       | _       | _     => 'b'
}

table sure_in(byte: u8) -> Label {
  'r'  => :ridge
  'v'  => :valley
  else => :blank
}

table pencil_in(byte: u8) -> Label {
  'p' or 'P' => :ridge
  'q' or 'Q' => :valley
  else       => :blank
}

pub fn write(work: Work) -> Text {
  var letters: Text = if work.trial is none { "n" } else { "t" }
  for at, sure in work.labels {
    pencil = if work.trial is some(trial) { trial.pencil[at] } else { Label.blank }
    letters.push(letter(sure, pencil, work.trial?.guess == at))
  }

  letters
}

// Returns none if the letters are damaged, or can't be work on this puzzle.
pub fn read(letters: Str, puzzle: Puzzle) -> Work? {
  if letters.is_empty() { return none }
  creases = letters.bytes[1..]
  trial = Trial { pencil: creases.map(pencil_in), guess: creases.find_where(it => it is 'P' | 'Q') }
  work = Work { labels: creases.map(sure_in), trial: if letters[0] == 't' { trial } else { none } }

  // A stray letter, a second guess or pencil outside a trial wouldn't be written back.
  if work.fits(puzzle) and write(work) == letters { work } else { none }
}
