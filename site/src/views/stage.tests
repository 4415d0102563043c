import test_tabs { css }
import ../page_helpers { open_two_boxes, rect_of }

with test_tabs

test "the ring and the scale of degrees are drawn where they belong" {
  tab = open_two_boxes()
  outline = try tab.attribute(css(".ring .outline"), "points")
  expect outline.starts_with("1000.0,354.4 ") and outline.contains(" 1245.6,600.0 ")

  // 2000 tan(20°) is 727.9.
  x = try (try tab.attribute(css(".grid text", text: "20°"), "x")).to_float()
  expect x.is_near(1727.9, 0.1)
}

test "each thumbnail shows its own rotation" {
  tab = open_two_boxes()
  expect rect_of(tab, "[aria-label='Rotation 1'] .tint-1") == "849 304 302 100"
  expect rect_of(tab, "[aria-label='Rotation 2'] .tint-1") == "1095 550 302 100"
}
