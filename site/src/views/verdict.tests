import test_tabs { css, in_row, open_tab }
import ../page_helpers { enter, exports_of, headline, open_design, open_two_boxes, rect_of }
import ../rules/helpers { beaker_to_ox, four_words, with_equal_regions }

with test_tabs

test "the verdict, the list and the drawing agree on a confusion" {
  tab = open_two_boxes()
  expect headline(tab) == ["Every item can be told apart, in every rotation"]

  // The wide box's inner edge is 95 pixels from the center, and each margin is now 48 pixels.
  enter(tab, "Side, up or down cm", "1.2")
  expect headline(tab) == ["Looks could be confused in 1 of 2 rotations"]
  expect tab.texts(css(".verdict small")) == ["Regions would overlap even with no tracker error."]
  expect tab.texts(css(".filmstrip .faulty")) == ["Rotation 2"]
  expect tab.has_text(css(".problems"), "No regions overlap in this rotation")

  tab.click("See rotation 2")
  expect tab.is_focused("Rotation 2")
  expect tab.texts(css(".problems li")) == [
    "start cross could be confused with wide in position 2 "
      + "Their regions share 10 × 113 px. When the head shifts",
  ]
  expect rect_of(tab, "#stage .overlap") == "1047 544 10 113"
}

test "the verdict gives the error that the worst rotation tolerates" {
  // Half of atan(95 / 2000) - atan(9 / 2000) is 1.231°, but at 1.23° both margins end in the
  // same column of pixels, at 51.95 and 51.99.
  expect open_two_boxes().texts(css(".verdict small"))
    == ["The regions stay apart for a tracker error of up to 1.22°."]
}

test "an item that runs off the screen is named" {
  tab = open_two_boxes()
  enter(tab, "Radius °", "16")
  expect headline(tab) == ["Something runs off the screen in 2 of 2 rotations"]
  expect tab.texts(css(".problems li")) == ["wide in position 1 runs off the screen"]
}

test "an item that runs off the screen in a rotation that isn't shown gets every warning" {
  // The top position is now 45 pixels from the edge, which is room for "small" but not for "wide".
  tab = open_two_boxes()
  enter(tab, "Radius °", "15.5")
  tab.click("Rotation 2")
  expect tab.texts(css(".verdict.faulty strong"))
    == ["Something runs off the screen in 1 of 2 rotations"]
  expect tab.texts(css(".filmstrip .faulty")) == ["Rotation 1"]
  expect tab.is_visible("See rotation 1") and tab.is_visible("Find rings that fit")
  tab.click("Export")
  expect tab.has_text(css("dialog .alert"), "runs off the screen")
}

test "the first example can be mended with one click, and that can be undone" {
  tab = open_tab("/")
  tab.click("Find rings that fit")
  expect tab.count(css(".faulty")) == 0 and tab.is_visible("It fits at {tab.value("Radius °")}°.")
  tab.click("Undo")
  expect tab.count(css(".filmstrip .faulty")) == 4
}

test "a layout that can't be mended is left alone" {
  tab = open_two_boxes()
  enter(tab, "Error, in any direction °", "10")
  tab.click("Find rings that fit")
  expect tab.has_text(css(".toast"), "doesn't clear this") and tab.value("Radius °") == "7.0"
}

test "rotations and overlaps are counted apart" {
  tab = open_two_boxes()
  enter(tab, "Side, up or down cm", "5")
  expect headline(tab) == ["Looks could be confused in 2 of 2 rotations"]
  expect tab.count(css(".problems li")) == 3 and tab.count(css("#stage .overlap")) == 3
  tab.click("Export")
  expect tab.has_text(css("dialog .alert"), "The regions have 6 overlaps.")
}

test "a confusion says which of two namesakes it means" {
  // The drawing has a 7 on "sandal", and not on the seventh item to be added.
  tab = open_tab("/")
  for _ in 0..3 { tab.click("Add a word") }

  expect tab.texts(css(".problems li div span"))[0]
    == "candle in position 1 could be confused with word #7 in position 2"
}

test "each label in the problems has a button, which selects the item in that position" {
  tab = open_two_boxes()
  for _ in 0..2 { tab.click("Add a box") }

  tab.click("Done")
  enter(tab, "Radius °", each("2", "30"))
  tab.click("Rotation {each(1, 3)}")
  labels = Set.of(tab.texts(css(".problems b")).filter(label => label != "start cross"))
  expect labels.size == 4
  for label in labels {
    tab.click("Edit {label}")
    position = tab.texts(css(".inspector h2"))[0].split(' ').list()[3]
    expect tab.has_text(css(".problems"), "{label} in position {position}")
  }
}

test "an overlap of equal regions is shown with its cause, and can be mended" {
  tab = open_design(with_equal_regions(beaker_to_ox(5.5)))
  expect headline(tab) == ["Looks could be confused in 4 of 4 rotations"]
  expect tab.texts(css(".verdict small"))
    == ["The regions stay apart for a tracker error of up to 0.40°."]
  expect tab.texts(css(".problems li"))[0]
    == "beetle in position 2 could be confused with speaker in position 3 "
      + "Their regions share 6 × 185 px. Only with equal regions"
  expect tab.count(css("#stage .overlap")) == 2

  tab.click("Find rings that fit")
  expect tab.is_visible("It fits at 5.7°.") and tab.is_visible("Equal region")
  expect tab.count(css(".faulty")) == 0
}

test "the README's example runs as it's shown" {
  set_time_limit(2m)
  tab = open_tab("/")
  expect headline(tab) == ["Looks could be confused in 4 of 6 rotations"]
  tab.click("Find rings that fit")
  expect tab.is_visible("It fits at 9.1°.")
  expect tab.is_visible("The regions stay apart for a tracker error of up to 0.53°.")

  lines = exports_of(tab)[0].lines().map(line => Text(line))
  expect lines.size == 43
  expect lines[2..4] == [
    "1,1,candle,candle,box,1065,130,1232,298,1005,58,1300,362,,9.11,4.01,4.01,false,",
    "1,2,candy,candy,word,1259,509,1414,571,1194,449,1488,631,51,9.10,3.68,1.49,false,",
  ]
}

test "an empty ring is scaled too, so a wide one stops the repair until it's removed" {
  tab = open_tab("/")
  tab.click("Add a ring")
  expect tab.value(in_row("Ring 2", "Radius °")) == "11.5"
  tab.click("Find rings that fit")
  expect tab.is_visible("It fits at 9.1° and 13.9°.")

  tab.click("Undo")
  enter(tab, in_row("Ring 2", "Radius °"), "45")
  tab.click("Find rings that fit")
  expect tab.is_visible(
    "Scaling the rings doesn't clear this. Try smaller or fewer items, or a steadier head."
  )
  expect headline(tab) == ["Looks could be confused in 4 of 6 rotations"]

  tab.click("Remove ring")
  tab.click("Find rings that fit")
  expect tab.is_visible("It fits at 9.1°.")
}

test "two words in one place cover each other, and the repair spaces them evenly" {
  var design = four_words()
  design.add_ring(12)
  tab = open_design(design)
  tab.click("Edit cohort")
  enter(tab, "Clockwise from top °", "45")
  expect tab.texts(css(".problems li div span"))[0]
    == "target in position 1 could be confused with cohort in position 2"
  expect tab.texts(css(".problems .badge"))[0] == "They cover each other"

  tab.click("Find rings that fit")
  expect tab.is_visible("It fits at 6.0° and 12.0°, with the items spaced evenly.")
  expect tab.value("Clockwise from top °") == "135.0"
  expect tab.is_visible("The regions stay apart for a tracker error of up to 0.61°.")
}

test "a cross that's off the screen is named and exported, and no rings mend it" {
  set_time_limit(2m)
  tab = open_design(four_words())
  enter(tab, "Right of center °", "25")
  expect headline(tab) == ["Something runs off the screen in 4 of 4 rotations"]
  expect tab.texts(css(".problems li"))[0] == "start cross runs off the screen"
  tab.click("Find rings that fit")
  expect tab.has_text(css(".toast"), "doesn't clear this")
  expect exports_of(tab)[0].lines()[1]
    == "1,0,start cross,+,cross,2043,529,2068,552,1951,468,2167,613,,0.00,0.50,0.51,true,"
}
