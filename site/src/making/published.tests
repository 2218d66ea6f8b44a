// The napkins that players already have addresses and saved labels for.
//
// published.txt has a fingerprint for each, of its creases and their starting labels. The creases'
// order counts too, since labels are saved by position. If one differs, a change has put another
// napkin under an old number, so mend the code and leave that file as it is.
import codec
import sha256

import ../logic/puzzle { Puzzle }

const fingerprints: [u8] = embed "published.txt"

// Each crease in the words that the page has for it, such as "C2–D3: valley, pinned".
pub fn creases_of(puzzle: Puzzle) -> List<Text> {
  List.filled_by(puzzle.givens.size, at => {
    given = puzzle.givens[at]
    state = if given == :blank { "blank" } else { "{given.name}, pinned" }
    "{puzzle.pattern.creases[at].name()}: {state}"
  })
}

fn line_for(name: Str, creases: [Text]) -> Text {
  "{name} {codec.hex(sha256.sha256(creases.join("\n"))[..6])}"
}

pub fn expect_same(name: Str, creases: [Text]) {
  lines = fingerprints.utf8_lossy().lines().map(line => "{line}")
  expect lines.filter(line => line.starts_with("{name} ")) == [line_for(name, creases)]
}
