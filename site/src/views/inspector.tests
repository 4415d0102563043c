import test_tabs { BrowserTab, css }
import ../page_helpers { enter, open_design, rect_of }
import ../rules/helpers { woman_and_hammer }

with test_tabs

const width_field = "Width at font size 100 px"

// These are the words' widths in Arial. WOMAN is left selected.
fn open_in_arial() -> BrowserTab {
  tab = open_design(woman_and_hammer())
  for (button, width) in [("Edit HAMMER", "445"), ("Edit WOMAN", "395")] {
    tab.click(button)
    enter(tab, width_field, width)
  }

  tab
}

fn verdict(tab: BrowserTab) -> List<Text> { tab.texts(css(".verdict strong")) }

test "words that are clear in Courier overlap at the widths that they have in Arial" {
  tab = open_design(woman_and_hammer())
  expect verdict(tab) == ["Every item can be told apart, in every rotation"]
  expect rect_of(tab, ".stimulus[data-item='1'] .body") == "1040 242 150 60"
  expect rect_of(tab, ".stimulus[data-item='2'] .body") == "715 242 180 60"
  tab.close()

  arial = open_in_arial()
  expect verdict(arial) == ["Looks could be confused in 2 of 2 rotations"]
  expect rect_of(arial, ".stimulus[data-item='1'] .body") == "1016 242 198 60"
  expect rect_of(arial, ".stimulus[data-item='2'] .body") == "694 242 223 60"
}

test "an emptied width goes back to Courier, and Undo and Redo cover it" {
  tab = open_in_arial()
  enter(tab, width_field, each("", " "))
  expect rect_of(tab, ".selected .body") == "1040 242 150 60"
  tab.click("Undo")
  expect tab.value(width_field) == "395" and rect_of(tab, ".selected .body") == "1016 242 198 60"
  tab.click("Redo")
  expect tab.value(width_field) == "" and rect_of(tab, ".selected .body") == "1040 242 150 60"
}

test "only a word has a width at font size 100" {
  tab = open_in_arial()
  expect tab.is_visible(width_field)
  expect tab.has_text(css(".inspector"), "in your experiment's own font at 100 px")
  tab.click("Add a box")
  expect not tab.is_visible(width_field)
}

test "a new name empties the width and says so, and one Undo brings back both" {
  tab = open_in_arial()
  saved = tab.stored(:local, "design")
  tab.type("Name", " WOMAN ")
  tab.press(each("tab", "enter"))
  expect tab.value("Name") == "WOMAN" and tab.stored(:local, "design") == saved
  expect tab.count(css(".toast")) == 0

  enter(tab, "Name", "WOMEN")
  expect tab.value(width_field) == "" and rect_of(tab, ".selected .body") == "1040 242 150 60"
  expect tab.has_text(css(".toast"), "was emptied, since it was the old word's")
  tab.click("Undo")
  expect tab.value("Name") == "WOMAN" and tab.value(width_field) == "395"
  expect rect_of(tab, ".selected .body") == "1016 242 198 60"
}

test "a name that's refused or left blank keeps the width" {
  tab = open_in_arial()
  enter(tab, "Name", each("", "x".repeat(41)))
  expect tab.value("Name") == "WOMAN" and tab.value(width_field) == "395"
  expect tab.count(css(".toast")) == 0
}

test "renaming a word that has no width needs no notice" {
  tab = open_design(woman_and_hammer())
  tab.click("Edit WOMAN")
  enter(tab, "Name", "WOMEN")
  expect tab.is_visible("Edit WOMEN") and tab.count(css(".toast")) == 0
}
