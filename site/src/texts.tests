test "each key has a name of its own, and no other name is a key's" {
  napkins = Kind.all.flat_map(kind => List.filled_by(100, at => Napkin { kind, number: at + 1 }))
  var keys: List<StorageKey> = [:latest, :earlier_save, :unread]
  for kind in Kind.all { keys.push(:latest_of(kind)) }
  for napkin in napkins { keys.extend([:entry(napkin), :told(napkin)]) }
  for key in keys { expect StorageKey.named(key.name()) == key }
  for name in ["", "x0", "napkins/", "napkins/dinner", "napkins/dinner-07", "forks/dinner-7"] {
    expect StorageKey.named(name) is none
  }
}
