import test_tabs { BrowserTab, css, in_row, open_tab }
import ../page_helpers { enter, open_bench, rect_of }

with test_tabs

const seventh_body = ".stimulus[data-item='7'] .body"

test "a new box is named, sized and placed" {
  tab = open_bench()
  tab.click("Add a box")
  tab.press("k")
  expect tab.value("Name") == "k"
  enter(tab, "Name", "kettle")
  enter(tab, "Radius °", "20")
  enter(tab, "Clockwise from top °", "90")
  enter(tab, "Height °", "2")

  // Its center is 2000 tan(20°) = 728 pixels to the right. There, 4° across is 139.7 / cos²(20°)
  // pixels, and 2° down is 69.8 / cos(20°).
  expect rect_of(tab, seventh_body) == "1649 563 158 74"
  expect tab.texts(css(".stimulus[data-item='7'] text")) == ["kettle"]
  expect tab.texts(css("#measured")) == ["Here it's 4.00° × 1.99°, or 158 × 74 px."]
}

test "a box that's changed to pixels keeps them wherever it goes" {
  tab = open_bench()
  tab.click("Add a box")
  enter(tab, "Radius °", "20")
  enter(tab, "Clockwise from top °", "90")
  tab.type("Keeps its size in", "pixels")
  expect tab.value("Width px") == "158" and tab.value("Height px") == "149"

  // This brings the box to the screen's center.
  enter(tab, "Right of center °", "-20")
  expect rect_of(tab, seventh_body) == "921 526 158 149"
  tab.type("Keeps its size in", "degrees")
  expect tab.value("Width °") == "4.52" and tab.value("Height °") == "4.27"
}

test "the starting point goes up when it's told to" {
  tab = open_bench()
  enter(tab, "Above center °", "10")
  expect rect_of(tab, "#stage .shifted:nth-of-type(1)") == "991 238 18 18"
}

test "a ring can be removed only while it's empty" {
  tab = open_tab("/")
  tab.click("Add a ring")
  expect tab.value(in_row("Ring 2", "Radius °")) == "11.5"
  tab.click("Edit lamp")
  tab.type("In rotation 1, on", "ring 2")
  expect tab.texts(css(".items h2 small")) == ["5 items", "1 item"]
  expect not tab.is_visible("Remove ring")
  tab.click("Remove")
  tab.click("Remove ring")
  tab.click("Space evenly")
  tab.click("Edit candy")
  expect tab.value("Clockwise from top °") == "102.0"
}

test "a full layout says so" {
  tab = open_tab("/")
  for _ in 6..24 { tab.click("Add a word") }

  expect tab.is_disabled("Add a box") and tab.is_visible("A layout holds up to 24 items.")
  expect tab.count(css(".filmstrip button")) == 24
}

test "a word is added to the second ring, and follows that ring's radius" {
  tab = open_bench()
  tab.click("Add a ring")
  tab.click(in_row("Ring 2", "Add a word"))
  enter(tab, in_row("Ring 2", "Radius °"), "14")
  tab.type("Keeps its height in", "pixels")
  enter(tab, "Line height px", "60")

  // Its four letters are 30 pixels each, and 2000 tan(14°) is 498.7.
  expect rect_of(tab, seventh_body) == "940 71 120 60"
}

test "on a laptop, the selected item's fields don't hide the field that has the focus" {
  tab = open_tab("/")
  tab.resize(1366, 650)
  tab.click("Add a ring")
  tab.click("Edit pear")
  tab.press_in("Add a ring", "tab")
  expect tab.is_focused("Right of center °")
  expect not tab.bounding_box(css(":focus")).overlaps(tab.bounding_box(css(".inspector")))
}

test "every stop from an item's button to its fields is in sight" {
  set_time_limit(2m)
  tab = open_tab("/")
  (width, height) = each((1366, 500), (1920, 950))
  tab.resize(width, height)
  for _ in 1..max_rings { tab.click("Add a ring") }

  tab.click("Edit candlestick")
  while not tab.is_focused("Remove") {
    focused = tab.bounding_box(css(":focus"))
    middle = focused.y + focused.height / 2.0
    expect tab.bounding_box(css(".items")).y < middle < tab.bounding_box(css(".inspector")).y
    expect middle < F64(height)
    tab.press("tab")
  }
}

test "the buttons of two items with a long name stay inside the panel" {
  tab = open_tab("/")
  tab.resize(each(1366, 390), 768)
  long = "Rindfleischetikettierungsaufgabengesetze"
  for button in ["Edit candy", "Edit pear"] {
    tab.click(button)
    enter(tab, "Name", long)
  }

  panel = tab.bounding_box(css(".items"))
  for label in ["{long} #2", "{long} #3"] {
    button = tab.bounding_box("Edit {label}")
    expect panel.x <= button.x and button.x + button.width <= panel.x + panel.width
    expect tab.texts("Edit {label}") == [label] and not tab.overflows_horizontally("Edit {label}")
  }

  expect not tab.overflows_horizontally(css(".items, .rings"))
}
