import test_tabs { BrowserTab, css, open_tab, wait }
import ./page_helpers { click_slowly }

with test_tabs

// The longer name will push the buttons after candle's along.
fn begin_renaming_candle() -> BrowserTab {
  tab = open_tab("/")
  (width, height) = each((1440, 900), (1366, 768))
  tab.resize(width, height)
  tab.click("Edit candle")
  tab.type("Name", "hippopotamus")
  tab
}

test "one click keeps a longer name, and selects another item" {
  set_time_limit(2m)
  tab = begin_renaming_candle()
  name = each("candy", "pear", "sandal", "lamp")
  click_slowly(tab, "Edit {name}")
  expect tab.is_visible("Edit hippopotamus") and tab.value("Name") == name
}

test "one click keeps a longer name, and adds one word or ring" {
  set_time_limit(2m)
  tab = begin_renaming_candle()
  (button, counts) = each(("Add a word", "7 items"), ("Add a ring", "6 items|0 items"))
  click_slowly(tab, button)
  expect tab.is_visible("Edit hippopotamus")
  expect tab.texts(css(".items h2 small")).join("|") == counts
}

test "one click keeps a width that brings a warning, and flips the switch below it" {
  tab = open_tab("/")
  tab.type("Screen width cm", "40")
  click_slowly(tab, "Corrects for head shifts")
  expect tab.has_text(css(".setup"), "These pixels aren't square.")
  expect tab.is_checked("Corrects for head shifts")
}

type Way = mouse | finger | keyboard

fn use_control(tab: BrowserTab, control: Str, way: Way) {
  match way {
    :mouse => click_slowly(tab, control)
    :finger => tab.tap(control)
    :keyboard => tab.press_in(control, "space")
  }
}

// Returns what's stored, selected and refused, after an entry and then a press on the control.
fn outcome(field: Str, entry: Str, control: Str, way: Way, with_enter: Bool) -> List<Text> {
  tab = open_tab("/", browser: "{control} {way.name} {with_enter}")
  tab.resize(1366, 768)
  tab.click("Edit candle")
  wait(1s)
  tab.type(field, entry)
  if with_enter { tab.press("enter") }
  use_control(tab, control, way)
  stored = tab.stored(:local, "design") else "nothing"
  shown = tab.texts(css("[aria-pressed=true], [role=alert]"))
  tab.close()
  shown + [stored]
}

fn expect_as_after_enter(field: Str, entry: Str, controls: [Str]) {
  for control in controls {
    expected = outcome(field, entry, control, :mouse, with_enter: true)
    for way in Way.all {
      expect outcome(field, entry, control, way, with_enter: false) == expected
    }
  }
}

test "a button among the rings does the same job whether or not Enter ended a renaming" {
  set_time_limit(5m)
  expect_as_after_enter("Name", "hippopotamus", [
    "Edit candy", "Edit candlestick", "Space evenly", "Add a word", "Add a box", "Add a ring",
  ])
}

test "a button does the same job whether or not Enter ended an entry whose field it removes" {
  set_time_limit(5m)
  expect_as_after_enter("Name", each("ox", "x".repeat(41)), ["Edit pear", "Done", "Remove"])
}

test "a control does the same job whether or not Enter ended another entry that moves it" {
  set_time_limit(5m)
  expect_as_after_enter("Clockwise from top °", "200", ["Edit candy", "Edit candle"])
  expect_as_after_enter("Screen width cm", "40", ["Corrects for head shifts"])
}

test "a refusal's notice doesn't come between a press and its click" {
  tab = open_tab("/")
  tab.resize(390, 800)
  tab.type("Viewing distance cm", "57,5")

  // This puts the button where the notice is going to be.
  tab.scroll_by(css(".setup"), 0, tab.bounding_box("Add a ring").y - 745.0)
  button = tab.bounding_box("Add a ring")
  click_slowly(tab, "Add a ring")
  expect tab.bounding_box(css("[role=alert]")).overlaps(button)
  expect tab.has_text(css("[role=alert]"), "Write decimals with a point")
  expect tab.texts(css(".items h2 small")) == ["6 items", "0 items"]
}

test "a press that's let go elsewhere does nothing, and the entry can still be kept" {
  tab = open_tab("/")
  tab.click("Edit candle")
  tab.type("Name", "hippopotamus")
  tab.point_at("Add a ring", 9.0, 9.0)
  tab.pointer_down()
  tab.point_at(css("h1"), 9.0, 9.0)
  tab.pointer_up()
  tab.press("enter")
  expect tab.is_visible("Edit hippopotamus") and tab.texts(css(".items h2 small")) == ["6 items"]
}
