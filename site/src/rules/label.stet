// What a target is called in a list of overlaps, where its name might not be enough.
import ./item { Item }

pub const cross_label = "start cross"

// Items may share a name, as in a search display, and are then told apart by their numbers. The CSV
// files put ";" and "&" between labels, so a label has neither.
pub fn item_label(item: Item, is_name_shared: Bool) -> Text {
  claim result != cross_label
  claim not result.has(';') and not result.has('&')

  name = item.name
  looks_like_label = name == cross_label or name.contains(" #")
  if not (is_name_shared or looks_like_label or name.has(';') or name.has('&')) { return name }
  "{name.replace(";", ",").replace("&", "+")} #{item.id}"
}

// Two items never get the same label, whatever they're named.
pub proof fn labels_differ(a: Item, is_a_shared: Bool, b: Item, is_b_shared: Bool) {
  require a.id != b.id, a.name != b.name or is_a_shared
  claim item_label(a, is_a_shared) != item_label(b, is_b_shared)
}
