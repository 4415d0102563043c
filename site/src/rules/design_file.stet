// The file that Save writes and Open reads.
import json
import ./design { Design }

pub fn write(design: Design) -> Text { json.encode(design) }

// Reads a saved design. One that lacks a setting is refused, since a default would take its place
// and change every rectangle.
pub fn read(text: Str) -> Design? {
  design = try json.try_decode<Design>(text)
  is_whole = has_settings_of(text, json.encode(design)) catch _ { false }
  if is_whole { design } else { none }
}

fn has_settings_of(text: Str, whole: Str) -> Bool {
  (found, needed) = (json.parse(text), json.parse(whole))
  for part in ["setup", "start"] {
    for setting in needed.at(part).entries() {
      if not found.at(part).at(setting.name).has_value() { return false }
    }
  }

  true
}
