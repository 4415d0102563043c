import codec
import sha256
import test_tabs { css, open_blank_tab, open_tab }
import ./page_helpers { exports_of, open_design, open_file, rect_of }
import ./rules/design { Design }
import ./rules/item { Name, usual_box, usual_word }
import ./rules/setup { Setup }

with test_tabs

test "choosing a rotation moves every item on" {
  tab = open_tab("/")
  names = css(".stimulus > text")
  expect tab.texts(names) == ["candle", "candy", "pear", "sandal", "lamp", "candlestick"]
  tab.click("Rotation 3")
  expect tab.texts(names) == ["lamp", "candlestick", "candle", "candy", "pear", "sandal"]
}

test "the page fits a phone and a tablet" {
  tab = open_tab("/")
  tab.resize(each(360, 800), 800)
  tab.click("Edit pear")
  tab.click("Rotation order")
  expect not tab.overflows_horizontally(css("html"))
}

test "nothing that's done at random breaks the page" {
  set_time_limit(8m)
  open_tab("/").run_random_steps(120)
}

test "the page says what it takes for granted" {
  tab = open_tab("/")
  tab.click("How it's worked out")
  expect tab.has_text(css("dialog"), "the center of a flat screen")
  tab.click("Close")
  expect tab.count(css("dialog")) == 0
}

// An earlier version of the page wrote these, before words had entered widths or names were
// trimmed.
const old_layout: Str = embed "old_layout/layout.json"
const old_regions: Str = embed "old_layout/regions.csv"
const old_trials: Str = embed "old_layout/trials.csv"
const old_report: Str = embed "old_layout/regions.json"

test "a layout that an earlier version stored or saved opens, and exports the same files" {
  tab = open_blank_tab()
  is_stored = each(true, false)
  if is_stored { tab.store(:local, "design", old_layout) }
  tab.visit("/")
  if not is_stored { open_file(tab, "layout.json", old_layout) }

  tab.click("Edit candy #1")
  expect tab.value("Name") == "candy "
  expect rect_of(tab, ".selected .body") == "1025 242 180 60"
  expect exports_of(tab) == [old_regions, old_trials, old_report]

  tab.click("Save")
  expect (try tab.downloads().last()).text() == old_layout
  tab.click("Export")
  expect not tab.is_checked("Equal regions")
}

// An earlier version saved these, from tables that are now refused.
const with_set_named_set: Str = embed "old_layout/set_named_set.json"
const with_line_break: Str = embed "old_layout/line_break.json"
const with_invisible_cells: Str = embed "old_layout/invisible_cells.json"

test "sets that an earlier version took still open, and export the same files" {
  set_time_limit(2m)

  // The digest is of the four files that the earlier version exported, one after another.
  (layout, names, digest) = each(
    (
      with_set_named_set,
      "s1|set|s2",
      "e54c1a5ffc778e5b441de7be1f19ea19a80b151f75542129eac7ef128946da23",
    ),
    (with_line_break, "s1", "084573d342952083a8d2fcc30a0bb65bbd0403e23f7922fc6f622f1a3d58fc5a"),
    (
      with_invisible_cells,
      "\u{ad}",
      "624b5eacc744ee3eb8bc56365e145f773dff41db5f2fc11eba9436ac100c1bd4",
    ),
  )
  tab = open_blank_tab()
  is_stored = each(true, false)
  if is_stored { tab.store(:local, "design", layout) }
  tab.visit("/")
  if not is_stored { open_file(tab, "layout.json", layout) }

  expect tab.texts(css(".set-picker label")).join("|") == names
  expect codec.hex(sha256.sha256(exports_of(tab).join(""))) == digest
}

test "no name makes a part of the page scroll sideways, or is cut off on its button" {
  set_time_limit(2m)
  name: Name = each("W".repeat(40), "蜡".repeat(40), "WWW ".repeat(9) + "WWWW")
  var design = Design(Setup {}, 5)
  for shape in [usual_word, usual_word, usual_box] { _ = design.add(name, shape, 0) }

  tab = open_design(design)
  tab.click("Edit {name} #1")

  // These take in the narrowest of each of the page's three arrangements.
  for width in [320, 390, 704, 1056, 1366] {
    tab.resize(width, 768)
    for part in [".item-chip", ".chips", ".rings", ".items", ".problems", "main", "html"] {
      expect not tab.overflows_horizontally(css(part))
    }
  }
}
