import test_tabs { css, open_tab }
import ../page_helpers { enter, open_bench, rect_of }

with test_tabs

const cross_margin = "#stage .shifted:nth-of-type(1)"

test "the screen is measured in degrees, and remembered" {
  tab = open_tab("/")
  enter(tab, "Screen width cm", "50")
  enter(tab, "Screen height cm", "30")
  enter(tab, "Pixels across px", "2000")
  enter(tab, "Pixels down px", "1200")
  enter(tab, "Viewing distance cm", "50")
  tab.reload()

  // 2 atan(25 / 50) and 2 atan(15 / 50)
  expect tab.texts(css("#field-of-view")) == ["53.1° × 33.4°"]
  expect tab.attribute(css("#stage"), "viewBox") == "0 0 2000 1200"
}

test "each source of error widens the margin that's drawn" {
  tab = open_bench()
  expect rect_of(tab, cross_margin) == "992 592 17 17"

  // A degree is 34.9 pixels here, and a centimeter is 40.
  enter(tab, "Error, in any direction °", "1")
  expect rect_of(tab, cross_margin) == "957 557 87 87"
  enter(tab, "Side, up or down cm", "0.5")
  expect rect_of(tab, cross_margin) == "937 537 127 127"
  expect rect_of(tab, "#stage .still:nth-of-type(2)") == "957 557 87 87"

  // From 40 cm, the 28 and 29 pixels to the cross's edges are reported as 35 and 36.25.
  enter(tab, "Nearer or farther cm", "10")
  expect rect_of(tab, cross_margin) == "930 530 142 142"

  // Now only the error is left, and from 60 cm that's 41.9 pixels.
  tab.click("Corrects for head shifts")
  expect rect_of(tab, cross_margin) == "950 550 101 101"
}

test "an entry that can't be right is turned down" {
  tab = open_bench()
  enter(tab, "Viewing distance cm", each("0", "-60", "far", ""))
  expect tab.texts(css("#field-of-view")) == ["53.1° × 33.4°"]
  expect tab.value("Viewing distance cm") == "50.0"
}

test "a diagonal that's entered as the width gets a warning" {
  tab = open_tab("/")
  expect tab.count(css(".setup .warning")) == 0
  enter(tab, "Screen width cm", "61")
  expect tab.has_text(css(".setup .warning"), "aren't square")
}
