import test_tabs { css, open_tab }
import ./page_helpers { click_slowly, enter }

with test_tabs

const refusal = css("[role=alert]")
const warning = css(".toast")

test "a refusal hides neither the warning about a width nor the Export dialog's Close" {
  set_time_limit(2m)
  tab = open_tab("/")
  (width, height) = each((1366, 768), (390, 800))
  tab.resize(width, height)
  tab.click("Edit candy")
  enter(tab, "Width at font size 100 px", "300")
  enter(tab, "Viewing distance cm", "57,5")
  enter(tab, "Name", "candies")
  expect tab.has_text(refusal, "Write decimals with a point") and tab.has_text(warning, "emptied")
  expect not tab.bounding_box(refusal).overlaps(tab.bounding_box(warning))

  tab.click("Export")
  click_slowly(tab, "Close")
  expect tab.count(css("dialog")) == 0 and tab.has_text(refusal, "Write decimals with a point")
}
