// The care that both saves take of damaged text: noticing it, keeping it aside and picking out the
// parts that can be read.
import json { Json, Node }
import storage

// Returns none if any part is damaged. That includes a name that a save doesn't have, which may be
// all that's left of one that it does.
pub fn read_if_undamaged<T: Json + Owned>(text: Str) -> T? {
  some(json.decode_strict<T>(text)) catch _ { none }
}

// Changes the slot that's saved under `key`, and keeps any damaged text there as "key.unread". A
// slot would only do that by itself if it could read none of the text.
pub helper keeper<T: Json + Copy + Owned>(slot: storage.slot<T>, key: Str, was_damaged: Bool) {
  fn keep_damaged_text() {
    text = Storage.get(:local, key) else return
    if read_if_undamaged<T>(text) is none { _ = Storage.set(:local, "{key}.unread", text) }
  }

  // The copy is there as soon as the page tells of the damage.
  task keep_damaged_text_at_once {
    run while was_damaged

    keep_damaged_text()
  }

  // The text that this replaces may have been damaged since the tab last heard of it.
  pub fn change<R: Owned>(make_change: pure fn(edit T) -> R) -> R {
    keep_damaged_text()
    slot.change(make_change)
  }
}

// A name that's repeated, or a value that's too deep, spoils only the part that it's in.
pub const tolerant = json.Options { allow_duplicates: true, keep_deeper_raw: true }

// A Map is saved as a list of pairs.
pub fn entries<K: Owned, T: Owned>(
  map: Node,
  read_key: fn(Node) -> K?,
  read_value: fn(Node) -> T?,
) -> List<(K, T)> {
  var found = List<(K, T)>()
  for pair in map.as_list() else json.no_items {
    key = read_key(pair.item(0)) else continue
    value = read_value(pair.item(1)) else continue
    found.push((key, value))
  }

  found
}

pub fn readable<T: Json + Owned>(node: Node) -> T? {
  some(node.decode<T>()) catch _ { none }
}
