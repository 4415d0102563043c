import test_tabs { BrowserTab, css }
import ./page_helpers { enter, open_two_boxes, rect_of }

with test_tabs

const small = ".stimulus[data-item='2'] .body"
const where_small_began = "1196 570 100 60"

fn hold(tab: BrowserTab, from: (F64, F64), to: (F64, F64)) {
  tab.point_at(css("#stage"), from.0, from.1)
  tab.pointer_down()
  tab.point_at(css("#stage"), to.0, to.1)
}

test "an item is dragged by its corner along its ring, as one step for Undo" {
  tab = open_two_boxes()
  hold(tab, (1286.0, 620.0), (1200.0, 800.0))
  tab.point_at(css("#stage"), 1040.0, 900.0)
  tab.pointer_up()
  expect rect_of(tab, small) == "950 816 100 60"
  tab.click("Undo")
  expect rect_of(tab, small) == where_small_began
}

test "an item goes to the nearest ring, even if it's let go outside the drawing" {
  tab = open_two_boxes()
  tab.click("Add a ring")
  hold(tab, (1246.0, 600.0), (-100.0, 600.0))
  tab.pointer_up()
  tab.reload()

  // 2000 tan(11°) is 388.8.
  expect rect_of(tab, small) == "561 570 100 60"
}

test "a ring and the cross can be dragged" {
  tab = open_two_boxes()
  hold(tab, (755.0, 600.0), (647.0, 600.0))
  expect tab.has_text(css(".readout"), "10.0° from the cross")
  tab.pointer_up()
  expect tab.value("Radius °") == "10.0"
  hold(tab, (1000.0, 600.0), (1175.0, 670.0))
  tab.pointer_up()
  expect tab.value("Right of center °") == "5.0" and tab.value("Above center °") == "-2.0"
}

test "a drag that's interrupted changes nothing" {
  tab = open_two_boxes()
  hold(tab, (1246.0, 600.0), (1000.0, 900.0))
  tab.press("escape")
  tab.point_at(css("#stage"), 900.0, 900.0)
  tab.pointer_up()
  expect rect_of(tab, small) == where_small_began

  tab.finger_down(css("#stage"), 1246.0, 600.0)
  tab.finger_move(css("#stage"), 1000.0, 900.0)
  expect rect_of(tab, small) != where_small_began
  tab.cancel_touch()
  expect rect_of(tab, small) == where_small_began
}

test "a click selects an item without snapping it" {
  tab = open_two_boxes()
  tab.click("Edit small")
  enter(tab, "Clockwise from top °", "91.5")
  tab.click("Done")
  hold(tab, (1246.0, 600.0), (1250.0, 602.0))
  tab.pointer_up()
  expect tab.value("Clockwise from top °") == "91.5"
}

test "items stay put in a later rotation" {
  tab = open_two_boxes()
  tab.click("Rotation 2")
  hold(tab, (1000.0, 354.0), (700.0, 600.0))
  tab.pointer_up()
  expect rect_of(tab, small) == "950 324 100 60"
  expect tab.is_visible("Go to rotation 1 to move items.")
}

test "a finger keeps hold of an item as it passes another, and a half-typed name isn't lost" {
  tab = open_two_boxes()
  tab.click("Edit small")
  tab.type("Name", "tiny")
  tab.finger_down(css("#stage"), 1000.0, 354.0)
  tab.finger_move(css("#stage"), 1200.0, 800.0)
  tab.finger_move(css("#stage"), 1000.0, 900.0)
  tab.finger_up()
  expect tab.value("Clockwise from top °") == "180.0"
  expect tab.texts(css(".item-chip")) == ["tiny", "wide"]
}

test "a half-typed setting is kept when a drag begins" {
  tab = open_two_boxes()
  tab.type("Radius °", "11")
  hold(tab, (1246.0, 600.0), (700.0, 600.0))
  tab.pointer_up()
  expect rect_of(tab, small) == "561 570 100 60"
}
