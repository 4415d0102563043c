import test_tabs { css, open_tab }
import ../page_helpers { enter, open_design, open_two_boxes }
import ../rules/design { Design }
import ../rules/helpers { beaker_to_ox, bench, with_equal_regions }
import ../rules/item { max_items, usual_word }

with test_tabs

test "the measurements follow an item to its new position" {
  tab = open_two_boxes()
  enter(tab, "Side, up or down cm", "0.5")
  tab.click("Measurements")

  // Above the center, 302 pixels span 2 atan(151 / hypot(2000, 246)).
  expect tab.texts(css("tbody tr")) == [
    "0 start cross 0.00° 0.49° × 0.49° 17 × 17 57 × 57",
    "1 wide 7.01° 8.57° × 2.82° 302 × 100 342 × 140",
    "2 small 7.01° 2.82° × 1.71° 100 × 60 140 × 100",
  ]

  // Beside it, they span atan(397 / 2000) - atan(95 / 2000).
  tab.click("Rotation 2")
  expect tab.texts(css("tbody tr"))[2] == "2 wide 7.01° 8.51° × 2.84° 302 × 100 342 × 140"
}

test "the order lists each item once in each position, and follows a removal" {
  tab = open_tab("/")
  tab.click("Rotation order")
  tab.click("New")
  tab.click("Visual world, four pictures")
  tab.click("Edit unrelated")
  tab.click("Remove")
  expect tab.texts(css("thead tr")) == ["Rotation Position 1 Position 2 Position 3"]
  expect tab.texts(css("tbody tr"))
    == ["1 target cohort rhyme", "2 rhyme target cohort", "3 cohort rhyme target"]
}

test "an empty layout says what to do" {
  tab = open_tab("/")
  tab.click("Rotation 6")
  tab.click("New")
  tab.click("An empty ring")
  tab.click("Rotation order")
  expect tab.is_visible("Add a word or a box to a ring to begin")
  expect tab.is_visible("There are no items to rotate.")
}

test "the tables show every row of a full layout" {
  var design = Design(bench, 12)
  for _ in 0..max_items { _ = design.add("x", usual_word, 0) }

  tab = open_design(design)
  tab.click("Measurements")
  expect tab.count(css("tbody tr")) == max_items + 1
  tab.click("Rotation order")
  expect tab.count(css("tbody tr")) == max_items
}

test "distances are measured from the cross, wherever that is" {
  tab = open_two_boxes()
  enter(tab, "Right of center °", "10")
  tab.click("Measurements")

  // The box's center is 611 pixels from the screen's, and atan(611 / 2000) is 16.99°.
  expect tab.texts(css("tbody tr"))[2].starts_with("2 small 6.99° ")
  tab.point_at(css("#stage"), 1000.0, 600.0)
  expect tab.has_text(css(".readout"), "10.0° from the cross")
}

test "the measurements give the size that's exported" {
  is_on = each(false, true)
  tab = open_design(if is_on { with_equal_regions(beaker_to_ox(9)) } else { beaker_to_ox(9) })
  tab.click("Measurements")
  (heading, size) = if is_on { ("Exported region", "342") } else { ("With margin", "191") }
  expect tab.texts(css("thead tr"))[0].ends_with(heading)
  expect tab.texts(css("tbody tr"))[4] == "4 ox 9.00° 1.44° × 1.44° 60 × 60 {size} × 191"
}
