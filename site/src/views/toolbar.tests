import json
import test_tabs { BrowserTab, css, open_blank_tab, open_tab }
import ../page_helpers { enter, open_design, open_file, open_two_boxes }
import ../rules/helpers { bench, four_words, with_table }

with test_tabs

test "a new layout keeps the setup, and can be undone and redone" {
  tab = open_tab("/")
  enter(tab, "Viewing distance cm", "70.5")
  tab.click("New")
  tab.click("Visual world, four pictures")
  expect tab.texts(css(".item-chip")) == ["target", "cohort", "rhyme", "unrelated"]
  expect tab.value("Viewing distance cm") == "70.5"
  tab.click("Undo")
  expect tab.count(css(".item-chip")) == 6
  tab.click("Redo")
  tab.reload()
  expect tab.count(css(".item-chip")) == 4
}

test "a change that does nothing leaves nothing to undo" {
  tab = open_tab("/")
  tab.click("Space evenly")
  expect tab.is_disabled("Undo")
}

test "a saved file opens in another browser" {
  tab = open_tab("/")
  enter(tab, "Radius °", "9.5")
  tab.click("Save")

  other = open_tab("/", browser: "lab")
  open_file(other, "layout.json", tab.downloads()[0].text())
  expect other.value("Radius °") == "9.5"
}

test "a file with the same layout opens unasked, at its first set and rotation" {
  tab = open_design(with_table(four_words(), "set,target\ns1,beaker\ns2,candle"))
  tab.click("Save")
  for choice in ["s2", "Rotation 3", "Edit rhyme"] { tab.click(choice) }

  expect tab.is_checked("s2") and tab.texts(css("[aria-pressed=true]")) == ["Rotation 3", "rhyme"]
  open_file(tab, "layout.json", tab.downloads()[0].text())
  expect tab.count(css("dialog")) == 0 and tab.is_visible("Opened layout.json.")
  expect tab.is_checked("s1") and tab.texts(css("[aria-pressed=true]")) == ["Rotation 1"]
}

test "a file that isn't a layout changes nothing" {
  tab = open_tab("/")
  open_file(tab, "notes.json", `{"rings": []}`)
  expect tab.is_visible("notes.json isn't a layout that this page saved.")
  expect tab.is_disabled("Undo")
}

test "a file with a misspelled setting isn't opened with another viewing distance" {
  tab = open_tab("/")
  enter(tab, "Viewing distance cm", "57.5")
  tab.click("Save")
  edited = tab.downloads()[0].text().replace("distance_cm", "distance")
  open_file(tab, "edited.json", edited)
  expect tab.value("Viewing distance cm") == "57.5"
  expect tab.is_visible("edited.json isn't a layout that this page saved.")
}

test "two tabs keep each other's changes, and Undo can't erase the other's" {
  (first, second) = (open_tab("/"), open_tab("/"))
  first.type("Radius °", "9.5")
  enter(second, "Viewing distance cm", "70.5")
  first.press("tab")
  for tab in [first, second] {
    expect tab.value("Radius °") == "9.5" and tab.value("Viewing distance cm") == "70.5"
  }

  expect second.is_disabled("Undo")
}

test "the page says when what it had saved can't be read" {
  tab = open_blank_tab()
  tab.store(:local, "design", "damaged")
  tab.visit("/")
  expect tab.is_visible("The layout in this browser couldn't be read, so this is an example.")
}

test "a look at an example in a second tab doesn't erase the layout in the first" {
  first = open_two_boxes()
  second = open_tab("/")
  second.click("New")
  second.click("Search on two rings")
  second.close()
  expect first.texts(css(".item-chip")) == ["wide", "small"]
}

// Chooses an example, or with none opens a file.
fn replace_with(tab: BrowserTab, example: Example?) {
  if example is some(chosen) {
    tab.click("New")
    tab.click(chosen.label)
  } else {
    open_file(tab, "other.json", json.encode(Design(bench, 3)))
  }
}

test "work is replaced only after a yes, and Undo then brings it back" {
  set_time_limit(2m)
  tab = open_tab("/")
  tab.click("Edit pear")
  enter(tab, each("Name", "Radius °", "Above center °"), "9")
  work = tab.stored(:local, "design")
  example = Example.all.get(each(0..=Example.all.size)).map(it => it)

  replace_with(tab, example)
  expect tab.stored(:local, "design") == work
  tab.click("Cancel")
  expect tab.stored(:local, "design") == work and tab.count(css(".toast")) == 0

  replace_with(tab, example)
  tab.click("Replace")
  expect tab.stored(:local, "design") != work
  tab.click("Undo")
  expect tab.stored(:local, "design") == work
}

test "a setup counts as work when a file would replace it, and an untouched example doesn't" {
  tab = open_tab("/")
  replace_with(tab, none)
  expect tab.is_visible("Opened other.json.")
  tab.click("Undo")

  enter(tab, "Viewing distance cm", "70.5")
  replace_with(tab, none)
  expect tab.value("Viewing distance cm") == "70.5" and tab.is_visible("Replace")
}
