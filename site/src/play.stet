// The game that's on the table, and all that the player can do to it.
import extra/undo

import ./address
import ./logic/game { Game, Work }
import ./logic/grid { Direction }
import ./logic/hint { Hint }
import ./logic/rules { Label }
import ./making/napkin { Kind, Napkin }
import ./notices
import ./saving

pub var on_table = address.napkin_named() else saving.saved.drawer.latest()
pub var current = resume(@on_table)

// The position of the point that the close-up shows.
pub var selected = 0

pub var offered_hint: Hint? = none
var history = undo.History<Work>.new()

pub live can_undo = @history.can_undo()
pub live can_redo = @history.can_redo()
pub live pattern = @current.puzzle.pattern
pub live is_in_trial = @current.trial is not none
pub live finding = @current.finding()

// Points are judged by sure labels and pencil together, but only sure labels count as progress.
pub live all_labels = @current.all_labels()
pub live standings = @current.as_if_kept().standings()
pub live sure_standings = if @is_in_trial { @current.standings() } else { @standings }
pub live is_solved = @current.is_solved()

pub live hinted_crease: Int? = match @offered_hint {
  some(:label(clue) | :pencil(clue)) => clue.step.crease
  some(:guess(step)) => step.crease
  some(:conclude(_)) => @current.trial?.guess
  else => none
}

fn resume(napkin: Napkin) -> Game {
  var game = Game(napkin.puzzle())
  game.restore(saving.saved.drawer.work_of(napkin))
  game
}

// A hint about the old labels may no longer make sense, and nor may an offer to undo a link.
fn withdraw_offers() {
  @offered_hint = none
  offer_displaced_work.stop()
}

// Every change of the labels ends here.
fn finish_change() {
  withdraw_offers()
  saving.save(:move)
}

// If another tab has changed this napkin, Undo is cleared, since it would erase that tab's work.
pub fn show_saved_work() {
  before = @current.work()
  @current.restore(saving.saved.drawer.work_of(@on_table))
  if @current.work() == before { return }
  @history.clear()
  withdraw_offers()
}

pub fn open(napkin: Napkin) {
  if napkin == @on_table { return }
  @on_table = napkin
  @current = resume(napkin)
  @selected = 0
  @history.clear()
  withdraw_offers()
}

pub fn open_kind(kind: Kind) {
  if kind != @on_table.kind { open(saving.saved.drawer.latest_of(kind)) }
}

table next_label(label: Label, is_backward: Bool) -> Label {
  :blank  | false => :ridge
  :ridge  | false => :valley
  :blank  | true  => :valley
  :valley | true  => :ridge
  _       | _     => :blank
}

pub fn select(point: Int) { @selected = point }

pub fn move_selection(direction: Direction) {
  @selected = @pattern.neighbor(@selected, direction) else return
}

// Of a crease's two ends, the player has probably reasoned from the one with fewer blanks.
fn bring_into_close_up(crease: Int) {
  ends = @pattern.ends[crease]
  if ends.has(@selected) { return }
  fullest = ends.min_by(at => @pattern.points[at].labels(@all_labels).count(it => it == :blank))
  @selected = fullest else return
}

pub fn cycle(crease: Int, is_backward: Bool = false) {
  bring_into_close_up(crease)
  if @is_solved { return }
  if @current.is_given(crease) { return notices.explain(:pinned) }
  if @current.is_held(crease) { return notices.explain(:sure) }
  label = next_label(@all_labels[crease], is_backward)
  change(game => game.label(crease, label))
}

// Cycles one of the selected point's creases, counting clockwise from north.
pub fn cycle_spoke(spoke: Int) {
  cycle(@pattern.points[@selected].creases.get(spoke) else return)
}

pub fn start_over() { change(game => game.start_over()) }

pub fn begin_trial() { change(game => game.begin_trial()) }

pub fn rub_out() { change(game => game.rub_out()) }

pub fn keep() { change(game => game.keep()) }

pub fn conclude() { change(game => game.conclude()) }

pub fn take_linked_work(work: Work) {
  is_displacing = work.displaces(@current.work())
  change(game => game.restore(work))
  if is_displacing { offer_displaced_work() }
}

action offer_displaced_work() {
  skip if running

  if await notices.offer_to_undo_link() { undo_step() }
}

// Makes a change that Undo can take back. A key that doesn't apply just now makes none.
fn change(make: fn(edit Game)) {
  before = @current.work()
  make(edit @current)
  if @current.work() == before { return }
  @history.record(before)
  finish_change()
}

pub fn undo_step() {
  var work = @current.work()
  if @history.undo(edit work) { revisit(work) }
}

pub fn redo_step() {
  var work = @current.work()
  if @history.redo(edit work) { revisit(work) }
}

fn revisit(work: Work) {
  var then = @current
  then.restore(work)
  for crease, label in then.all_labels() {
    if label != @all_labels[crease] { bring_into_close_up(crease) }
  }

  @current = then
  finish_change()
}

// The first call explains a step, and the second takes it.
pub fn ask_for_hint() {
  if @offered_hint is some(offered) {
    if @hinted_crease is some(crease) { bring_into_close_up(crease) }
    change(game => offered.apply(edit game))
    return
  }

  if @current.trial is some(trial) and trial.guess is none { rub_out() }
  hint = Hint.next(@current, @selected) else return
  match hint {
    :label(clue) | :pencil(clue) => match clue.reason {
      :narrow_wedge(at) | :wedge_cancels(at) | :counting(at) => select(at)
      :mistake | :told => bring_into_close_up(clue.step.crease)
    }
    :guess(step) => bring_into_close_up(step.crease)
    :conclude(at) => select(at)
    :keep | :rub_out => {}
  }

  @offered_hint = hint
}
