// What the head waiter has to say: how to begin, a hint, or a word of praise.
import ../logic/clue { Clue }
import ../logic/hint { Hint }
import ../logic/rules
import ../logic/trial { Finding }
import ../play
import ./checklist { tally }
import ./crease { Sleeve }

fn hint_words(hint: Hint) -> Text {
  match hint {
    :label(clue) if play.is_in_trial => "{reasoning(clue)} Mending it rubs out the trial."
    :label(clue) | :pencil(clue) => reasoning(clue)
    :guess(step) =>
      "No single point helps now. Try {crease_name(step.crease)} as a {step.label.name} in "
        + "pencil, and we’ll follow what that forces."
    :conclude(at) => {
      (crease, label) = the_guess() else panic("there's no guess to conclude from")
      "If {crease} is a {label.name}, {point_name(at)} breaks a rule. So {crease} is a {rules.other(label).name}."
    }
    :keep => "Every crease has a label, and no point breaks. Keep your pencil."
    :rub_out => "Nothing more is forced, so this trial settles nothing. Rub it out."
  }
}

fn reasoning(clue: Clue) -> Text {
  crease = crease_name(clue.step.crease)
  conclusion = "{crease} is a {clue.step.label.name}"
  match clue.reason {
    :mistake => "A small slip, I’m afraid. {crease} should be a {clue.step.label.name}."
    :narrow_wedge(at) => "The narrow wedge at {point_name(at)} needs one of each, so {conclusion}."
    :wedge_cancels(at) =>
      "The narrow wedge at {point_name(at)} takes one of each, so the other two creases there "
        + "must match: {conclusion}."
    :counting(at) => "{tally_at(at)}. They can only end up two apart if {conclusion}."
    :told => "Between ourselves, {conclusion}."
  }
}

fn the_guess() -> (Text, rules.Label)? {
  guess = try play.current.trial?.guess
  (crease_name(guess), play.all_labels[guess])
}

fn trial_remark(finding: Finding) -> Text {
  (name, label) = the_guess()
    else return "You’re writing in pencil. The first crease that you label is your guess."
  guessed = "{name} is a {label.name}"
  match finding {
    :no_break => "Your guess is that {guessed}. Pencil what that forces, and see if a point breaks."
    :conclusive(at) => "If {guessed}, {point_name(at)} breaks a rule. You may conclude."
    :broken_anyway(at) =>
      "{point_name(at)} breaks a rule even without the pencil, so this trial proves nothing."
    :unforced(at, crease) =>
      "{point_name(at)} breaks a rule, but that proves nothing: {crease_name(crease)} isn’t forced."
  }
}

fn crease_name(crease: Int) -> Text { play.pattern.creases[crease].name() }

fn point_name(at: Int) -> Text { play.pattern.points[at].spot.name() }

// The close-up counts all pencil, so this says if its own count leaves some out.
fn tally_at(at: Int) -> Text {
  point = play.pattern.points[at]
  counted = point.labels(play.current.grounded())
  aside = if counted == point.labels(play.all_labels) { "" } else { "Unforced pencil aside, " }
  "{aside}{point_name(at)} has {tally(counted)}"
}

pub view Waiter() {
  <section class="waiter" aria-label="The head waiter">
    <h2>"The head waiter"</h2>
    <div class="remark" role="status">
      if play.is_solved {
        <p>
          <strong>"Impeccable."</strong>
          " Every crease is back, and the cloth lies flat around each of its " "{play.pattern.points.size} points."
        </p>
        <small>
          "Whether the whole napkin folds flat at once is a harder question, and isn’t checked."
        </small>
      } else if play.offered_hint is some(hint) {
        <p>{hint_words(hint)}</p>
      } else if play.finding is some(finding) {
        <p>{trial_remark(finding)}</p>
      } else if play.current.blanks() == 0 {
        <p>"Every crease has a label, but not every point is happy. Look for a “!”."</p>
      } else if play.on_table.kind == :banquet {
        <p>
          "A banquet fold. When no single point helps, press “Try it”, and follow a guess in pencil."
        </p>
      } else {
        <p>
          "Click a crease once for a ridge, and twice for a valley. Make both rules hold at every point."
        </p>
      }
    </div>
    if not play.is_solved and play.offered_hint is none { <Legend/> }
  </section>
}

view Legend() {
  <ul class="legend">
    <li>
      <svg class="ridge" viewBox="-6 -14 70 28" aria-hidden="true">
        <path class="thread" d="M0 0H58"/>
      </svg>
      "ridge"
    </li>
    <li>
      <svg class="valley" viewBox="-6 -14 70 28" aria-hidden="true">
        <path class="thread" d="M0 0H58"/>
      </svg>
      "valley"
    </li>
    <li>
      <svg viewBox="-16 -14 32 28" aria-hidden="true"><path d="M0 -11l13 11l-13 11l-13 -11Z"/></svg>
      "pinned for you"
    </li>
    for is_guess in [false, true] {
      <li>
        <svg class="penciled" viewBox="-4 -27 84 54" aria-hidden="true">
          <Sleeve length={76.0} is_guess={is_guess}/>
        </svg>
        if is_guess { "your guess" } else { "pencil" }
      </li>
    }
  </ul>
}
