import json
import test_tabs { BrowserTab, css, open_blank_tab, wait }
import ./rules/design { Design }
import ./rules/helpers { bench, study }
import ./rules/examples { Example }
import ./rules/exports { Export }
import ./rules/item { Place }

pub fn open_design(design: Design) -> BrowserTab {
  tab = open_blank_tab()
  tab.store(:local, "design", json.encode(design))
  tab.visit("/")
  tab
}

pub fn open_bench() -> BrowserTab { open_design(Example.pictures_and_words.design(bench)) }

// "wide" is above the center and "small" is to its right, at 2000 tan(7°) = 245.6 pixels.
pub fn open_two_boxes() -> BrowserTab {
  var design = Design(bench, 7)
  _ = design.add("wide", :box(:pixels(302), :pixels(100)), 0)
  _ = design.add("small", :box(:pixels(100), :pixels(60)), 0)
  design.move(2, Place { ring: 0, direction: 90 })
  open_design(design)
}

pub fn enter(tab: BrowserTab, field: Str, text: Str) {
  tab.type(field, text)
  tab.press("tab")
}

// Holds the mouse's button down on the target's middle for as long as a person would. Measuring it
// moves the test to Chromium, where a control can move from under the pointer.
pub fn click_slowly(tab: BrowserTab, target: Str) {
  tab.hover(target)
  box = tab.bounding_box(target)
  tab.point_at(target, box.width / 2.0, box.height / 2.0)
  tab.pointer_down()
  wait(100ms)
  tab.pointer_up()
}

pub fn open_file(tab: BrowserTab, name: Str, text: Str) {
  tab.add_file(name, "application/json", text.bytes)
  tab.type(css("input[type=file]"), name)
}

pub fn paste_table(tab: BrowserTab, text: Str) {
  tab.press_in("Table of sets", "ctrl+a")
  tab.paste("Table of sets", text)
}

pub fn load_table(tab: BrowserTab, text: Str) {
  if tab.count(css("dialog")) == 0 { tab.click("Stimulus sets") }
  paste_table(tab, text)
  tab.click("Load table")
}

pub fn open_study() -> BrowserTab { open_design(study()) }

// Returns the verdict's first line.
pub fn headline(tab: BrowserTab) -> List<Text> { tab.texts(css(".verdict strong")) }

// Returns the headline, and the line under it.
pub fn verdict(tab: BrowserTab) -> List<Text> { tab.texts(css(".verdict :is(strong, small)")) }

// Returns the names in the drawing, by position.
pub fn drawn_names(tab: BrowserTab) -> Text { tab.texts(css(".stimulus > text")).join("|") }

// Downloads one file from the Export dialog, which has to be open.
pub fn download(tab: BrowserTab, label: Str, name: Str) -> Text {
  tab.click(label)
  tab.click("Download {name}")
  file = tab.downloads().last() else panic("nothing was downloaded")
  expect file.name == name
  file.text()
}

// Downloads the exports that are offered, and returns their text.
pub fn exports_of(tab: BrowserTab) -> List<Text> {
  // Chromium drops any download after the tenth in a second.
  wait(1s)
  var files = List<Text>()
  tab.click("Export")
  for kind in Export.all {
    if kind == :lists and not tab.is_visible(kind.label) { continue }
    files.push(download(tab, kind.label, kind.file_name))
  }

  tab.click("Close")
  files
}

// Returns the x, y, width and height of a rectangle that's drawn.
pub fn rect_of(tab: BrowserTab, selector: Str) -> Text {
  ["x", "y", "width", "height"].map(name => tab.attribute(css(selector), name) else "?").join(" ")
}
