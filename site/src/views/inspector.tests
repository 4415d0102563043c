import json
import test_tabs { BrowserTab, css, open_tab }
import ../page_helpers {
  enter, exports_of, headline, open_design, open_file, open_two_boxes, rect_of,
}
import ../rules/helpers { four_words, woman_and_hammer }

with test_tabs

const width_field = "Width at font size 100 px"

// These are the words' widths in Arial. WOMAN is left selected.
fn open_in_arial() -> BrowserTab {
  tab = open_design(woman_and_hammer())
  for (button, width) in [("Edit HAMMER", "445"), ("Edit WOMAN", "395")] {
    tab.click(button)
    enter(tab, width_field, width)
  }

  tab
}

test "words that are clear in Courier overlap at the widths that they have in Arial" {
  tab = open_design(woman_and_hammer())
  expect headline(tab) == ["Every item can be told apart, in every rotation"]
  expect rect_of(tab, ".stimulus[data-item='1'] .body") == "1040 242 150 60"
  expect rect_of(tab, ".stimulus[data-item='2'] .body") == "715 242 180 60"
  tab.close()

  arial = open_in_arial()
  expect headline(arial) == ["Looks could be confused in 2 of 2 rotations"]
  expect rect_of(arial, ".stimulus[data-item='1'] .body") == "1016 242 198 60"
  expect rect_of(arial, ".stimulus[data-item='2'] .body") == "694 242 223 60"
}

test "an emptied width goes back to Courier, and Undo and Redo cover it" {
  tab = open_in_arial()
  enter(tab, width_field, each("", " "))
  expect rect_of(tab, ".selected .body") == "1040 242 150 60"
  tab.click("Undo")
  expect tab.value(width_field) == "395" and rect_of(tab, ".selected .body") == "1016 242 198 60"
  tab.click("Redo")
  expect tab.value(width_field) == "" and rect_of(tab, ".selected .body") == "1040 242 150 60"
}

test "only a word has a width at font size 100" {
  tab = open_in_arial()
  expect tab.is_visible(width_field)
  expect tab.has_text(css(".inspector"), "in your experiment's own font at 100 px")
  tab.click("Add a box")
  expect not tab.is_visible(width_field)
}

test "a new name empties the width and says so, and one Undo brings back both" {
  tab = open_in_arial()
  saved = tab.stored(:local, "design")
  tab.type("Name", " WOMAN ")
  tab.press(each("tab", "enter"))
  expect tab.value("Name") == "WOMAN" and tab.stored(:local, "design") == saved
  expect tab.count(css(".toast")) == 0

  enter(tab, "Name", "WOMEN")
  expect tab.value(width_field) == "" and rect_of(tab, ".selected .body") == "1040 242 150 60"
  expect tab.has_text(css(".toast"), "was emptied, since it was the old word's")
  tab.click("Undo")
  expect tab.value("Name") == "WOMAN" and tab.value(width_field) == "395"
  expect rect_of(tab, ".selected .body") == "1016 242 198 60"
}

test "a name that's refused or left blank keeps the width" {
  tab = open_in_arial()
  enter(tab, "Name", each("", "x".repeat(41)))
  expect tab.value("Name") == "WOMAN" and tab.value(width_field) == "395"
  expect tab.count(css(".toast")) == 0
}

test "renaming a word that has no width needs no notice" {
  tab = open_design(woman_and_hammer())
  tab.click("Edit WOMAN")
  enter(tab, "Name", "WOMEN")
  expect tab.is_visible("Edit WOMEN") and tab.count(css(".toast")) == 0
}

test "the exports have the entered widths, and are the same after a reload, or Save and Open" {
  set_time_limit(2m)
  tab = open_in_arial()
  files = exports_of(tab)
  expect files[0].lines()[2]
    .starts_with("1,1,WOMAN,WOMAN,word,1016,242,1214,302,958,174,1281,365,50,")
  expect files[0].lines()[3]
    .starts_with("1,2,HAMMER,HAMMER,word,694,242,917,302,627,174,975,365,50,")
  expect files[1].lines()[1..]
    == ["1,WOMAN,HAMMER,WOMAN & HAMMER,WOMAN,HAMMER", "2,HAMMER,WOMAN,HAMMER & WOMAN,HAMMER,WOMAN"]
  woman = json.parse(files[2]).at("rotations").item(0).at("targets").item(1).at("stimulus")
  expect woman.at("left").int() == 1016 and woman.at("right").int() == 1214

  tab.reload()
  expect exports_of(tab) == files

  tab.click("Save")
  other = open_tab("/", browser: "lab")
  open_file(other, "layout.json", (try tab.downloads().last()).text())
  expect exports_of(other) == files
}

test "a word keeps its entered width through every other change to it" {
  tab = open_in_arial()
  for (field, entry) in [
    ("Line height px", "120"),
    ("Clockwise from top °", "90"),
    ("Radius °", "9"),
  ] {
    enter(tab, field, entry)
    expect tab.value(width_field) == "395"
      and tab.attribute(css(".selected .body"), "width") == "395"
  }

  for unit in ["degrees", "pixels"] {
    tab.type("Keeps its height in", unit)
    expect tab.value(width_field) == "395"
  }

  tab.click("Space evenly")
  tab.click("Add a ring")
  tab.type("In rotation 1, on", "ring 2")
  expect tab.value(width_field) == "395"
}

test "the advice goes by the entered widths, and keeps them" {
  tab = open_in_arial()

  // The regions share 17 pixels, and a degree there is about 42.
  expect tab.has_text(css(".verdict small"), "a tracker error of up to 0.30°.")
  tab.click("Find rings that fit")
  expect headline(tab) == ["Every item can be told apart, in every rotation"]
  expect tab.value("Radius °") == "7.9" and tab.value(width_field) == "395"
}

test "a word that's a pixel high has a font size of 0, and is still a pixel wide" {
  set_time_limit(2m)
  tab = open_design(four_words())
  tab.click("Edit target")
  enter(tab, "Line height px", "1")
  expect exports_of(tab)[0].lines()[2]
    == "1,1,target,target,word,1133,365,1136,366,1072,301,1200,427,0,6.00,0.07,0.02,false,"
  enter(tab, width_field, "300")
  expect exports_of(tab)[0].lines()[2]
    == "1,1,target,target,word,1134,365,1135,366,1073,301,1199,427,0,6.00,0.02,0.02,false,"
}

test "the selected item is measured in the rotation that's shown" {
  tab = open_two_boxes()
  tab.click("Edit wide")
  tab.click("Rotation 2")

  // Beside the center, its width is atan(397 / 2000) - atan(95 / 2000).
  expect tab.texts(css("#measured")) == ["Here it's 8.51° × 2.84°, or 302 × 100 px."]
}

test "a name that's left half typed goes to its own item, and a blank one is turned down" {
  tab = open_tab("/")
  tab.click("Edit candy")
  tab.type("Name", "cane")
  tab.click("Edit pear")
  enter(tab, "Name", "  ")
  expect tab.texts(css(".item-chip")) == ["candle", "cane", "pear", "sandal", "lamp", "candlestick"]
}

test "spaces after a name don't widen the word or change its label" {
  tab = open_tab("/")
  tab.click("Edit candy")
  enter(tab, "Name", "candy  ")
  expect tab.texts(css("#measured")) == ["Here it's 3.71° × 1.50°, or 155 × 62 px."]
  expect tab.value("Name") == "candy" and tab.is_visible("Edit candy")
}

test "a name that differs only by white space at its ends leaves nothing to undo" {
  tab = open_tab("/")
  tab.click("Edit candy")
  enter(tab, "Name", each(" candy ", "\u{a0}"))
  expect tab.value("Name") == "candy" and tab.is_disabled("Undo")
  expect tab.count(css("[role=alert]")) == 0
}

// Unicode's white space, apart from the line breaks that a field can't hold.
const spaces = " \t\u{b}\u{c}\u{85}\u{a0}\u{1680}\u{2000}\u{2001}\u{2002}\u{2003}\u{2004}\u{2005}"
  + "\u{2006}\u{2007}\u{2008}\u{2009}\u{200a}\u{2028}\u{2029}\u{202f}\u{205f}\u{3000}"

test "white space around a name counts for nothing, and white space inside it stays" {
  set_time_limit(2m)
  tab = open_tab("/")
  tab.click(each("Edit candy", "Edit pear"))
  for space in spaces.chars {
    for name in ["ice{space}cream", "é".repeat(40)] {
      enter(tab, "Name", name)
      saved = tab.stored(:local, "design")
      expect tab.value("Name") == name

      enter(tab, "Name", "other")
      enter(tab, "Name", "{space} {name}{space}{space}")
      expect tab.value("Name") == name and tab.stored(:local, "design") == saved
    }
  }

  expect tab.count(css("[role=alert]")) == 0
}
