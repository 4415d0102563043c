// What a target is called in a list of overlaps, where its name might not be enough.
import unicode
import ./item { Item }

pub const cross_label = "start cross"

// An item's name is shared if it has a namesake. `Design.role_of` looks for one among the layout's
// own items, and `Layout.label` among those that a set shows.
pub fn are_namesakes(a: Item, b: Item) -> Bool { a.name == b.name and a.id != b.id }

// Items may share a name, as in a search display, and are then told apart by their numbers. The CSV
// files put ";" and "&" between labels, so a label has neither.
pub fn item_label(item: Item, is_name_shared: Bool) -> Text {
  claim never panics
  claim terminates
  claim result != cross_label
  claim not result.has(';') and not result.has('&')

  name = item.name
  looks_like_label = name == cross_label or name.starts_with("#") or name.contains(" #")
  has_separator = name.has(';') or name.has('&')
  if reads_as_typed(name) and not (is_name_shared or looks_like_label or has_separator) {
    return name
  }

  "{single_spaced(name).replace(";", ",").replace("&", "+")} #{item.id}"
}

// A stray space, an accent that's typed apart from its letter, or an invisible character could be
// all that tells a name from another.
fn reads_as_typed(name: Str) -> Bool {
  name == unicode.nfc(single_spaced(name)) and not name.chars.any(unicode.is_default_ignorable)
}

fn single_spaced(name: Str) -> Text { unicode.words(name).join(" ") }

// Two items never get the same label, whatever they're named.
pub proof fn labels_differ(a: Item, is_a_shared: Bool, b: Item, is_b_shared: Bool) {
  require a.id != b.id, a.name != b.name or is_a_shared
  claim item_label(a, is_a_shared) != item_label(b, is_b_shared)
}
