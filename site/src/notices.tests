// A notice is a refusal, a toast, or the word that changes couldn't be saved. These check that
// notices don't cover one another, or a dialog's buttons.
import test_tabs { BrowserTab, css, open_tab, wait }
import ./page_helpers { click_slowly, enter, load_table }

with test_tabs

const refusal = css("[role=alert]")
const warning = css(".toast")

test "a refusal hides neither the warning about a width nor the Export dialog's Close" {
  set_time_limit(2m)
  tab = open_tab("/")
  (width, height) = each((1366, 768), (390, 800))
  tab.resize(width, height)
  tab.click("Edit candy")
  enter(tab, "Width at font size 100 px", "300")
  enter(tab, "Viewing distance cm", "57,5")
  enter(tab, "Name", "candies")
  expect tab.has_text(refusal, "Write decimals with a point") and tab.has_text(warning, "emptied")
  expect not tab.bounding_box(refusal).overlaps(tab.bounding_box(warning))

  tab.click("Export")
  click_slowly(tab, "Close")
  expect tab.count(css("dialog")) == 0 and tab.has_text(refusal, "Write decimals with a point")
}

fn open_in_each_arrangement() -> BrowserTab {
  tab = open_tab("/")
  (width, height) = each((1920, 1080), (1366, 768), (800, 800), (390, 800))
  tab.resize(width, height)
  tab
}

fn refuse_two_entries(tab: BrowserTab) {
  enter(tab, "Viewing distance cm", "57,5")
  enter(tab, "Radius °", "100")
}

fn empty_a_width(tab: BrowserTab, word: Str) {
  tab.click("Edit {word}")
  enter(tab, "Width at font size 100 px", "300")
  enter(tab, "Name", "{word}s")
}

fn expect_apart(tab: BrowserTab, count: Size) {
  boxes = tab.bounding_boxes(css("[role=alert], .toast"))
  expect boxes.size == count
  for index, box in boxes {
    expect box.y >= 0.0 and box.x >= 0.0
    expect not boxes[..index].any(other => other.overlaps(box))
  }
}

test "notices of every kind can be read together, before a dialog and after it" {
  set_time_limit(3m)
  tab = open_in_each_arrangement()
  empty_a_width(tab, "candy")
  refuse_two_entries(tab)
  empty_a_width(tab, "sandal")
  tab.set_storage_full(true)
  enter(tab, "Name", "other")
  expect tab.has_text(css("body"), "couldn't be saved")
  expect_apart(tab, 5)
  tab.click("Export")
  tab.press("escape")
  expect_apart(tab, 5)
}

// Pointing at a button fails if anything covers it.
fn expect_in_reach(tab: BrowserTab, buttons: [Str]) {
  for button in buttons {
    tab.hover(button)
    box = tab.bounding_box(button)
    for (across, down) in [(0.2, 0.2), (0.5, 0.5), (0.8, 0.8)] {
      tab.point_at(button, across * box.width, down * box.height)
    }
  }

  tab.press("escape")
}

test "refusals and a warning leave every dialog's buttons in reach" {
  set_time_limit(5m)
  tab = open_in_each_arrangement()
  if each(false, true) {
    load_table(tab, "set,pear\ns1,plum")

    // On a phone there's room for one toast above the Export dialog's switch, so let this one go.
    wait(6s)
  }

  empty_a_width(tab, "candy")
  tab.click("Done")
  refuse_two_entries(tab)

  tab.click("Export")
  expect tab.has_text(warning, "emptied")
  expect_in_reach(tab, ["Equal regions", "Regions", "JSON", "Close", "Download regions.csv"])
  tab.click("Stimulus sets")
  expect_in_reach(tab, ["Load a file", "Cancel", "Load table"])
  tab.press_in("How it's worked out", "enter")
  expect_in_reach(tab, ["Close"])
  tab.click("New")
  tab.click("Visual world, four pictures")
  expect_in_reach(tab, ["Cancel", "Replace"])
}
