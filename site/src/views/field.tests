import test_tabs { BrowserTab, css, open_blank_tab, open_tab }
import ../page_helpers { enter }

with test_tabs

fn notices(tab: BrowserTab) -> List<Text> { tab.texts(css("[role=alert]")) }

// Expects each of `refused` to get the hint and change nothing, and each of `limits` to be taken.
fn try_field(tab: BrowserTab, field: Str, hint: Str, refused: [Str], limits: [Str]) {
  for entry in refused {
    (shown, saved) = (tab.value(field), tab.stored(:local, "design"))
    enter(tab, field, entry)
    expect notices(tab) == ["{field}: {hint} Dismiss"]
    expect tab.value(field) == shown and tab.stored(:local, "design") == saved
    expect tab.count(css("input:invalid")) == 0
    tab.click("Dismiss")
  }

  for entry in limits {
    saved = tab.stored(:local, "design")
    enter(tab, field, entry)
    expect notices(tab).is_empty()
    expect tab.value(field) == entry and tab.stored(:local, "design") != saved
  }
}

const tenths = "Use at most 1 decimal place."
const hundredths = "Use at most 2 decimal places."

test "a refused entry for the screen says what to enter" {
  tab = open_tab("/")
  try_field(
    tab,
    "Viewing distance cm",
    "Enter 20 to 1000 cm. {tenths}",
    ["5", "19.9", "1000.1", "65.25", "far"],
    ["20.0", "1000.0"],
  )
  for field in ["Screen width cm", "Screen height cm"] {
    try_field(tab, field, "Enter 3 to 1000 cm. {tenths}", ["2.9", "1000.1"], ["3.0", "1000.0"])
  }

  whole = "Enter a whole number from 100 to 16000."
  for field in ["Pixels across px", "Pixels down px"] {
    try_field(tab, field, whole, ["99", "16001", "800.5"], ["100", "16000"])
  }
}

test "a refused entry for the margins says what to enter" {
  tab = open_tab("/")
  degrees = "Enter 0 to 10 degrees. {hundredths}"
  try_field(tab, "Error, in any direction °", degrees, ["-0.01", "10.01"], ["0.00", "10.00"])
  for field in ["Side, up or down cm", "Nearer or farther cm"] {
    try_field(tab, field, "Enter 0 to 15 cm. {tenths}", ["-0.1", "15.1"], ["0.0", "15.0"])
  }
}

test "a refused entry for a ring or the cross says what to enter" {
  tab = open_tab("/")
  radius = "Enter 0.5 to 45 degrees. {tenths}"
  try_field(tab, "Radius °", radius, ["7.25", "0.4", "45.1"], ["0.5", "45.0"])
  offset = "Enter -30 to 30 degrees. {tenths}"
  for field in ["Right of center °", "Above center °"] {
    try_field(tab, field, offset, ["-30.1", "30.1"], ["-30.0", "30.0"])
  }
}

test "a refused entry for an item says what to enter" {
  tab = open_tab("/")
  tab.click("Edit pear")
  (longest, too_long) = ("é".repeat(40), "x".repeat(41))
  try_field(tab, "Name", "Enter 1 to 40 characters.", [too_long], [longest, "x"])
  direction = "Enter 0 to 359.9 degrees. {tenths}"
  try_field(tab, "Clockwise from top °", direction, ["-0.1", "360"], ["0.0", "359.9"])
  degrees = "Enter 0.1 to 60 degrees. {hundredths}"
  try_field(tab, "Width °", degrees, ["0.09", "60.01"], ["0.10", "60.00"])
  tab.type("Keeps its size in", "pixels")
  try_field(
    tab,
    "Height px",
    "Enter a whole number from 1 to 16000.",
    ["0", "16001"],
    ["1", "16000"],
  )
}

test "a refused width for a word says what to enter" {
  tab = open_tab("/")
  tab.click("Edit candy")
  field = "Width at font size 100 px"
  hint = "Enter a whole number from 1 to 10000, or leave it empty."
  try_field(tab, field, hint, ["0", "wide"], ["1", "10000", "395"])
  try_field(tab, field, hint, ["0", "10001", "39.5", "39,5", "-395", "wide"], [""])
}

test "a decimal comma is taken from someone who writes one" {
  tab = open_blank_tab()
  tab.set_language("de")
  tab.visit("/")
  enter(tab, "Viewing distance cm", "57,5")
  tab.reload()
  expect tab.value("Viewing distance cm") == "57.5"
}

const use_a_point = "Write decimals with a point, not a comma."

test "someone who writes a decimal comma in an English browser is told to write a point" {
  tab = open_tab("/")
  distance = "Enter 20 to 1000 cm. {tenths}"
  try_field(tab, "Viewing distance cm", "{distance} {use_a_point}", ["57,5"], [])
  try_field(tab, "Viewing distance cm", distance, ["5"], [])
  degrees = "Enter 0 to 10 degrees. {hundredths}"
  try_field(tab, "Error, in any direction °", "{degrees} {use_a_point}", ["0,5"], [])
}

// Says whether the field refuses `entry` with a notice that asks for a point.
fn asks_for_point(tab: BrowserTab, field: Str, entry: Str) -> Bool {
  enter(tab, field, entry)
  [notice] = notices(tab) else panic("{field} took {entry}")
  tab.click("Dismiss")
  notice.ends_with(" {use_a_point} Dismiss")
}

test "a notice asks for a point just where a point would be right" {
  set_time_limit(2m)
  (language, writes_point) = each(("en-US", true), ("de-CH", true), ("de", false), ("ar-EG", false))
  tab = open_blank_tab()
  tab.set_language(language)
  tab.visit("/")
  tab.click("Edit pear")
  for field in [
    "Screen width cm", "Screen height cm", "Viewing distance cm", "Error, in any direction °",
    "Side, up or down cm", "Nearer or farther cm", "Radius °", "Right of center °",
    "Above center °", "Width °", "Height °", "Clockwise from top °",
  ] {
    expect asks_for_point(tab, field, "2000,5") == writes_point
    expect not asks_for_point(tab, field, "2000.5")
  }

  // A Chinese or Japanese keyboard types a wide comma.
  expect asks_for_point(tab, "Viewing distance cm", "57，5") == writes_point

  tab.type("Keeps its size in", "pixels")
  for field in ["Pixels across px", "Pixels down px", "Width px", "Height px"] {
    expect not asks_for_point(tab, field, "200,5")
  }

  expect not asks_for_point(tab, "Name", "2,5".repeat(14))
}
