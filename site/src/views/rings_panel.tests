import test_tabs { BrowserTab, css, in_row, open_tab }
import ../page_helpers { click_slowly, enter, open_bench, open_two_boxes, rect_of }

with test_tabs

const seventh_body = ".stimulus[data-item='7'] .body"

test "a new box is named, sized and placed" {
  tab = open_bench()
  tab.click("Add a box")
  tab.press("k")
  expect tab.value("Name") == "k"
  enter(tab, "Name", "kettle")
  enter(tab, "Radius °", "20")
  enter(tab, "Clockwise from top °", "90")
  enter(tab, "Height °", "2")

  // Its center is 2000 tan(20°) = 728 pixels to the right. There, 4° across is 139.7 / cos²(20°)
  // pixels, and 2° down is 69.8 / cos(20°).
  expect rect_of(tab, seventh_body) == "1649 563 158 74"
  expect tab.texts(css(".stimulus[data-item='7'] text")) == ["kettle"]
  expect tab.texts(css("#measured")) == ["Here it's 4.00° × 1.99°, or 158 × 74 px."]
}

test "a box that's changed to pixels keeps them wherever it goes" {
  tab = open_bench()
  tab.click("Add a box")
  enter(tab, "Radius °", "20")
  enter(tab, "Clockwise from top °", "90")
  tab.type("Keeps its size in", "pixels")
  expect tab.value("Width px") == "158" and tab.value("Height px") == "149"

  // This brings the box to the screen's center.
  enter(tab, "Right of center °", "-20")
  expect rect_of(tab, seventh_body) == "921 526 158 149"
  tab.type("Keeps its size in", "degrees")
  expect tab.value("Width °") == "4.52" and tab.value("Height °") == "4.27"
}

test "the starting point goes up when it's told to" {
  tab = open_bench()
  enter(tab, "Above center °", "10")
  expect rect_of(tab, "#stage .shifted:nth-of-type(1)") == "991 238 18 18"
}

test "a name that's left half typed goes to its own item, and a blank one is turned down" {
  tab = open_tab("/")
  tab.click("Edit candy")
  tab.type("Name", "cane")
  tab.click("Edit pear")
  enter(tab, "Name", "  ")
  expect tab.texts(css(".item-chip")) == ["candle", "cane", "pear", "sandal", "lamp", "candlestick"]
}

// The longer name will push the buttons after candle's along.
fn begin_renaming_candle() -> BrowserTab {
  tab = open_tab("/")
  (width, height) = each((1440, 900), (1366, 768))
  tab.resize(width, height)
  tab.click("Edit candle")
  tab.type("Name", "hippopotamus")
  tab
}

test "one click keeps a longer name, and selects another item" {
  set_time_limit(2m)
  tab = begin_renaming_candle()
  name = each("candy", "pear", "sandal", "lamp")
  click_slowly(tab, "Edit {name}")
  expect tab.is_visible("Edit hippopotamus") and tab.value("Name") == name
}

test "one click keeps a longer name, and adds one word or ring" {
  set_time_limit(2m)
  tab = begin_renaming_candle()
  (button, counts) = each(("Add a word", "7 items"), ("Add a ring", "6 items|0 items"))
  click_slowly(tab, button)
  expect tab.is_visible("Edit hippopotamus")
  expect tab.texts(css(".items h2 small")).join("|") == counts
}

test "a ring can be removed only while it's empty" {
  tab = open_tab("/")
  tab.click("Add a ring")
  expect tab.value(in_row("Ring 2", "Radius °")) == "11.5"
  tab.click("Edit lamp")
  tab.type("In rotation 1, on", "ring 2")
  expect tab.texts(css(".items h2 small")) == ["5 items", "1 item"]
  expect not tab.is_visible("Remove ring")
  tab.click("Remove")
  tab.click("Remove ring")
  tab.click("Space evenly")
  tab.click("Edit candy")
  expect tab.value("Clockwise from top °") == "102.0"
}

test "a full layout says so" {
  tab = open_tab("/")
  for _ in 6..24 { tab.click("Add a word") }

  expect tab.is_disabled("Add a box") and tab.is_visible("A layout holds up to 24 items.")
  expect tab.count(css(".filmstrip button")) == 24
}

test "a word is added to the second ring, and follows that ring's radius" {
  tab = open_bench()
  tab.click("Add a ring")
  tab.click(in_row("Ring 2", "Add a word"))
  enter(tab, in_row("Ring 2", "Radius °"), "14")
  tab.type("Keeps its height in", "pixels")
  enter(tab, "Line height px", "60")

  // Its four letters are 30 pixels each, and 2000 tan(14°) is 498.7.
  expect rect_of(tab, seventh_body) == "940 71 120 60"
}

test "the selected item is measured in the rotation that's shown" {
  tab = open_two_boxes()
  tab.click("Edit wide")
  tab.click("Rotation 2")

  // Beside the center, its width is atan(397 / 2000) - atan(95 / 2000).
  expect tab.texts(css("#measured")) == ["Here it's 8.51° × 2.84°, or 302 × 100 px."]
}

test "on a laptop, the selected item's fields don't hide the field that has the focus" {
  tab = open_tab("/")
  tab.resize(1366, 650)
  tab.click("Add a ring")
  tab.click("Edit pear")
  tab.press_in("Add a ring", "tab")
  expect tab.is_focused("Right of center °")
  expect not tab.bounding_box(css(":focus")).overlaps(tab.bounding_box(css(".inspector")))
}

test "every stop from an item's button to its fields is in sight" {
  set_time_limit(2m)
  tab = open_tab("/")
  (width, height) = each((1366, 500), (1920, 950))
  tab.resize(width, height)
  for _ in 1..max_rings { tab.click("Add a ring") }

  tab.click("Edit candlestick")
  while not tab.is_focused("Remove") {
    focused = tab.bounding_box(css(":focus"))
    middle = focused.y + focused.height / 2.0
    expect tab.bounding_box(css(".items")).y < middle < tab.bounding_box(css(".inspector")).y
    expect middle < F64(height)
    tab.press("tab")
  }
}

test "spaces after a name don't widen the word or change its label" {
  tab = open_tab("/")
  tab.click("Edit candy")
  enter(tab, "Name", "candy  ")
  expect tab.texts(css("#measured")) == ["Here it's 3.71° × 1.50°, or 155 × 62 px."]
  expect tab.value("Name") == "candy" and tab.is_visible("Edit candy")
}

test "a name that differs only by white space at its ends leaves nothing to undo" {
  tab = open_tab("/")
  tab.click("Edit candy")
  enter(tab, "Name", each(" candy ", "\u{a0}"))
  expect tab.value("Name") == "candy" and tab.is_disabled("Undo")
  expect tab.count(css("[role=alert]")) == 0
}

// Unicode's white space, apart from the line breaks that a field can't hold.
const spaces = " \t\u{b}\u{c}\u{85}\u{a0}\u{1680}\u{2000}\u{2001}\u{2002}\u{2003}\u{2004}\u{2005}"
  + "\u{2006}\u{2007}\u{2008}\u{2009}\u{200a}\u{2028}\u{2029}\u{202f}\u{205f}\u{3000}"

test "white space around a name counts for nothing, and white space inside it stays" {
  set_time_limit(2m)
  tab = open_tab("/")
  tab.click(each("Edit candy", "Edit pear"))
  for space in spaces.chars {
    for name in ["ice{space}cream", "é".repeat(40)] {
      enter(tab, "Name", name)
      saved = tab.stored(:local, "design")
      expect tab.value("Name") == name

      enter(tab, "Name", "other")
      enter(tab, "Name", "{space} {name}{space}{space}")
      expect tab.value("Name") == name and tab.stored(:local, "design") == saved
    }
  }

  expect tab.count(css("[role=alert]")) == 0
}

test "the buttons of two items with a long name stay inside the panel" {
  tab = open_tab("/")
  tab.resize(each(1366, 390), 768)
  long = "Rindfleischetikettierungsaufgabengesetze"
  for button in ["Edit candy", "Edit pear"] {
    tab.click(button)
    enter(tab, "Name", long)
  }

  panel = tab.bounding_box(css(".items"))
  for label in ["{long} #2", "{long} #3"] {
    button = tab.bounding_box("Edit {label}")
    expect panel.x <= button.x and button.x + button.width <= panel.x + panel.width
    expect tab.texts("Edit {label}") == [label] and not tab.overflows_horizontally("Edit {label}")
  }

  expect not tab.overflows_horizontally(css(".items, .rings"))
}
