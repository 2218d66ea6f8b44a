// The browser's storage as one tab sees it. Each napkin has a key of its own, which only a move on
// that napkin writes. A tab sees other tabs' writes late, so it would undo them if it wrote more.
import json

import ./drawer { Drawer, Sheet }
import ./logic/game { Game }
import ./logic/puzzle { Puzzle }
import ./making/napkin { Kind, Napkin }

pub type Place =
  | entry(Napkin)
  // A damaged entry's text, once the player has been told. The entry itself waits for a move.
  | told(Napkin)
  | latest
  | latest_of(Kind)
  // Earlier versions kept a whole drawer here. It's read for napkins that have no entry yet.
  | earlier
  // The latest damaged text.
  | unread

pub const key_prefix = "napkins"

pub fn Place.key(self) -> Text {
  match self {
    :entry(napkin) => "{key_prefix}/{napkin.name()}"
    :told(napkin) => "{key_prefix}.told/{napkin.name()}"
    :latest => "{key_prefix}.latest"
    :latest_of(kind) => "{key_prefix}.latest/{kind.name}"
    :earlier => key_prefix
    :unread => "{key_prefix}.unread"
  }
}

pub fn Place.with_key(key: Str) -> Place? {
  name = key.cut('/').1 else ""
  candidates: List<Place> = if Napkin.named(name) is some(napkin) {
    [:entry(napkin), :told(napkin)]
  } else if Kind.from_name(name) is some(kind) {
    [:latest_of(kind)]
  } else {
    [:latest, :earlier, :unread]
  }

  candidates.first_where(place => place.key() == key)
}

// `waiting` has what this tab has yet to write, with none for a key to remove. `drawer` is read
// from what's stored, with that on top.
pub type Shelf {
  stored: Map<Place, Text> = Map(),
  pub readonly waiting: Map<Place, Text?> = Map(),
  pub readonly drawer: Drawer = Drawer {},
}

pub fn Shelf.new(stored: Map<Place, Text>) -> Shelf {
  var shelf = Shelf {}
  shelf.catch_up(stored)
  shelf
}

fn Shelf.get(self, place: Place) -> Text? {
  if @waiting.get(place) is some(text) { text } else { @stored.get(place) }
}

// Whether the same is waiting to be written for this napkin in both.
spec fn Shelf.agrees_with(self, other: Shelf, napkin: Napkin) -> Bool {
  @waiting.get(:entry(napkin)) == other.waiting.get(:entry(napkin))
}

fn Shelf.set(edit self, place: Place, text: Text?) {
  if text == @stored.get(place) { @waiting.swap_remove(place) } else { @waiting[place] = text }
}

pub fn Shelf.mark_written(edit self, place: Place) {
  written = @waiting.swap_remove(place) else return
  if written is some(text) { @stored[place] = text } else { @stored.swap_remove(place) }
}

// Takes in what other tabs have written, and returns whether there was anything.
pub fn Shelf.catch_up(edit self, stored: Map<Place, Text>) -> ignorable Bool {
  // What's waiting goes on waiting, unless another tab has written to that very place.
  claim every place: Place {
    is_written = stored.has(place) and stored.get(place) != old @stored.get(place)
    is_written or @waiting.get(place) == old @waiting.get(place)
  }

  if stored == @stored { return false }
  before = replace(edit @stored, stored)
  for place, text in stored {
    if @waiting.has(place) and text != before.get(place) { @give_way(place, text) }
  }

  @drawer = @read_drawer()
  true
}

// What another tab has saved stands over what this one couldn't, unless it's damaged. A napkin that
// was finished here is still done.
fn Shelf.give_way(edit self, place: Place, text: Str) {
  if place is :entry(napkin) {
    theirs = Sheet.read(text, napkin) else return
    if @drawer.is_done(napkin) and not theirs.is_done {
      return @set(place, json.encode(Sheet { ..theirs, is_done: true }))
    }
  }

  @waiting.swap_remove(place)
}

fn Shelf.entries(self) -> List<(Napkin, Text)> {
  places = @stored.keys() + @waiting.keys().filter(place => not @stored.has(place))
  places.filter_map(place => if place is :entry(napkin) { (napkin, try @get(place)) } else { none })
}

fn Shelf.napkin_at(self, place: Place) -> Napkin? { Napkin.named(try @get(place)) }

fn Shelf.read_drawer(self) -> Drawer {
  earlier = @get(:earlier).map(text => Drawer.read(text)) else Drawer {}
  var drawer = earlier
  for (napkin, text) in @entries() {
    is_told = @get(:told(napkin)) == text
    sheet = if is_told { none } else { Sheet.read(text, napkin) }
    if sheet is none and not is_told { drawer.is_salvaged = true }
    drawer.lay(sheet else Sheet.blank(napkin))
  }

  for kind in Kind.all {
    drawer.open(@napkin_at(:latest_of(kind)) else earlier.latest_of(kind))
  }

  drawer.open(@napkin_at(:latest) else earlier.latest())
  drawer
}

// Sets aside what can't be read, and this napkin's work if it doesn't fit. It returns whether there
// was any such damage.
pub fn Shelf.mend(edit self, napkin: Napkin, puzzle: Puzzle) -> Bool {
  claim every other: Napkin { @agrees_with(old self, other) }

  if not @drawer.is_damaged(napkin, puzzle) {
    @name_earlier_sheets()
    return false
  }

  if @get(:earlier) is some(text) {
    var earlier = Drawer.read(text)
    if earlier.mend(napkin, puzzle) {
      @set(:earlier, json.encode(earlier))
      @set(:unread, text)
    }
  }

  for (owner, text) in @entries() {
    invariant every other: Napkin { @agrees_with(old self, other) }

    is_misfit = owner == napkin and @drawer.has_misfit(napkin, puzzle)
    if (is_misfit or Sheet.read(text, owner) is none) and @get(:told(owner)) != text {
      @set(:told(owner), text)
      @set(:unread, text)
    }
  }

  @drawer = @read_drawer()
  true
}

// The first versions didn't name their sheets, so damage could pass one off as another's.
fn Shelf.name_earlier_sheets(edit self) {
  text = @get(:earlier) else return
  if text.contains(`"name"`) { return }
  earlier = Drawer.read(text)
  if earlier.sheets.any(sheet => not sheet.labels.is_empty()) {
    @set(:earlier, json.encode(earlier))
  }
}

pub fn Shelf.open(edit self, napkin: Napkin) {
  claim every other: Napkin { @agrees_with(old self, other) }

  if @drawer.latest() == napkin { return }
  @drawer.open(napkin)
  @set(:latest_of(napkin.kind), napkin.name())
  @set(:latest, napkin.name())
}

pub fn Shelf.put(edit self, napkin: Napkin, game: Game) {
  claim every other: Napkin { other == napkin or @agrees_with(old self, other) }

  @open(napkin)
  @drawer.put(napkin, game)
  @set(:entry(napkin), json.encode(@drawer.sheet_of(napkin)))
  @set(:told(napkin), none)
}
