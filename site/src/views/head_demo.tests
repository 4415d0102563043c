import test_tabs { css, wait }
import ../page_helpers { enter, open_two_boxes }

with test_tabs

test "as the head goes right, looks at the wide box stray left into the cross's region" {
  tab = open_two_boxes()
  enter(tab, "Side, up or down cm", "1.2")
  tab.click("Rotation 2")
  tab.click("Watch the head shift")
  expect tab.count(css(".report")) == 3 and tab.count(css(".strays")) == 0

  wait(1s)
  expect tab.attribute(css(".strays"), "x") == "1047"

  tab.click("Hold the head still")
  expect tab.count(css(".report")) == 0
}
