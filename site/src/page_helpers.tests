import test_tabs { BrowserTab, css, open_tab }

pub fn enter(tab: BrowserTab, field: Str, text: Str) {
  tab.type(field, text)
  tab.press("tab")
}

// Types in a setup with 40 pixels to a centimeter and no error, where answers are easy to work out.
pub fn open_bench() -> BrowserTab {
  tab = open_tab("/")
  enter(tab, "Screen width cm", "50")
  enter(tab, "Screen height cm", "30")
  enter(tab, "Pixels across px", "2000")
  enter(tab, "Pixels down px", "1200")
  enter(tab, "Viewing distance cm", "50")
  enter(tab, "Error, in any direction °", "0")
  enter(tab, "Side, up or down cm", "0")
  enter(tab, "Nearer or farther cm", "0")
  tab
}

// Returns the x, y, width and height of a rectangle that's drawn.
pub fn rect_of(tab: BrowserTab, selector: Str) -> Text {
  ["x", "y", "width", "height"].map(name => tab.attribute(css(selector), name) else "?").join(" ")
}

// On the bench, "wide" is 302 by 100 pixels and "small" is 100 by 60. They're above the center and
// to its right, at 2000 tan(7°) = 245.6 pixels.
pub fn open_two_boxes() -> BrowserTab {
  tab = open_bench()
  tab.click("New")
  tab.click("An empty ring")
  enter(tab, "Radius °", "7.0")
  add_box(tab, "wide", 302, 100)
  add_box(tab, "small", 100, 60)
  enter(tab, "Clockwise from top °", "90")
  tab
}

fn add_box(tab: BrowserTab, name: Str, width: Int, height: Int) {
  tab.click("Add a box")
  enter(tab, "Name", name)
  tab.type("Keeps its size in", "pixels")
  enter(tab, "Width px", "{width}")
  enter(tab, "Height px", "{height}")
}
