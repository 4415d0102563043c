import test_tabs { css }
import ../page_helpers { enter, open_design, open_two_boxes, rect_of }
import ../rules/helpers { beaker_to_ox, with_equal_regions }

with test_tabs

test "the ring and the scale of degrees are drawn where they belong" {
  tab = open_two_boxes()
  outline = try tab.attribute(css(".ring .outline"), "points")
  expect outline.starts_with("1000.0,354.4 ") and outline.contains(" 1245.6,600.0 ")

  // 2000 tan(20°) is 727.9.
  x = try (try tab.attribute(css(".grid text", text: "20°"), "x")).to_float()
  expect x.is_near(1727.9, 0.1)
}

test "the ring is drawn around the cross, wherever that is" {
  tab = open_two_boxes()
  enter(tab, "Right of center °", "10")

  // 2000 tan(17°) is 611.5, and 2000 tan(3°) is 104.8.
  outline = try tab.attribute(css(".ring .outline"), "points")
  expect outline.contains(" 1611.5,600.0 ") and outline.contains(" 1104.8,600.0 ")
}

test "each thumbnail shows its own rotation" {
  tab = open_two_boxes()
  expect rect_of(tab, "[aria-label='Rotation 1'] .tint-1") == "849 304 302 100"
  expect rect_of(tab, "[aria-label='Rotation 2'] .tint-1") == "1095 550 302 100"
}

test "each thumbnail shows its own overlaps" {
  tab = open_two_boxes()
  enter(tab, "Side, up or down cm", "1.2")
  expect tab.count(css("[aria-label='Rotation 1'] .overlap")) == 0
  expect rect_of(tab, "[aria-label='Rotation 2'] .overlap") == "1047 544 10 113"
}

test "an equal region is outlined around its margin, and only while they're on" {
  is_on = each(false, true)
  tab = open_design(if is_on { with_equal_regions(beaker_to_ox(9)) } else { beaker_to_ox(9) })
  expect rect_of(tab, "#stage .shifted[x='599']") == "599 179 191 191"
  expect tab.is_visible("Equal region") == is_on
  expect tab.count(css("#stage .region")) == if is_on { 4 } else { 0 }
  if is_on {
    expect rect_of(tab, "#stage .region[x='524']") == "524 179 342 191"
  }
}
