// The texts in the browser's storage, as one tab sees them, and the keys that they're under.
import ./making/napkin { Kind, Napkin }

pub type StorageKey =
  // A napkin's sheet, as JSON.
  | entry(Napkin)
  // A damaged entry's text, once the player has been told. The entry itself waits for a move.
  | told(Napkin)
  // The names of the napkins that were opened last, of all and of each size.
  | latest
  | latest_of(Kind)
  // The latest damaged text.
  | unread
  // What was saved before napkins had entries of their own.
  | earlier_save

pub const key_prefix = "napkins"

pub fn StorageKey.name(self) -> Text {
  match self {
    :entry(napkin) => "{key_prefix}/{napkin.name()}"
    :told(napkin) => "{key_prefix}.told/{napkin.name()}"
    :latest => "{key_prefix}.latest"
    :latest_of(kind) => "{key_prefix}.latest/{kind.name}"
    :unread => "{key_prefix}.unread"
    :earlier_save => key_prefix
  }
}

pub fn StorageKey.named(name: Str) -> StorageKey? {
  ending = name.cut('/').1 else ""
  candidates: List<StorageKey> = if Napkin.named(ending) is some(napkin) {
    [:entry(napkin), :told(napkin)]
  } else if Kind.from_name(ending) is some(kind) {
    [:latest_of(kind)]
  } else {
    [:latest, :earlier_save, :unread]
  }

  candidates.first_where(key => key.name() == name)
}

// `waiting` has what this tab has yet to write, with none for a key to remove.
pub data Texts { stored: Map<StorageKey, Text> = Map(), waiting: Map<StorageKey, Text?> = Map() }

// What the key will hold once all that's waiting has been written.
pub fn Texts.get(self, key: StorageKey) -> Text? {
  if @waiting.get(key) is some(text) { text } else { @stored.get(key) }
}

// Whether this key holds the same in both, and has the same waiting to be written.
pub spec fn Texts.matches(self, other: Texts, key: StorageKey) -> Bool {
  @get(key) == other.get(key) and @waiting.get(key) == other.waiting.get(key)
}

pub fn Texts.set(edit self, key: StorageKey, text: Text?) {
  claim @get(key) == text
  claim every other: StorageKey { other == key or @matches(old self, other) }

  if text == @stored.get(key) { @waiting.swap_remove(key) } else { @waiting[key] = text }
}

pub fn Texts.mark_written(edit self, key: StorageKey) {
  claim every other: StorageKey { @get(other) == (old self).get(other) }

  written = @waiting.swap_remove(key) else return
  if written is some(text) { @stored[key] = text } else { @stored.swap_remove(key) }
}

pub fn Texts.entries(self) -> List<(Napkin, Text)> {
  claim every (napkin, entry) in result { @get(:entry(napkin)) == entry }
  claim every napkin: Napkin {
    if @get(:entry(napkin)) is some(entry) { result.has((napkin, entry)) }
  }

  keys = @stored.keys() + @waiting.keys().filter(key => not @stored.has(key))
  keys.filter_map(key => if key is :entry(napkin) { (napkin, try @get(key)) } else { none })
}
