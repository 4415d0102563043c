import test_tabs { BrowserTab, css, open_tab }

pub fn enter(tab: BrowserTab, field: Str, text: Str) {
  tab.type(field, text)
  tab.press("tab")
}

// Types in a setup with 40 pixels to a centimeter and no error, where answers are easy to work out.
pub fn open_bench() -> BrowserTab {
  tab = open_tab("/")
  enter(tab, "Screen width cm", "50")
  enter(tab, "Screen height cm", "30")
  enter(tab, "Pixels across px", "2000")
  enter(tab, "Pixels down px", "1200")
  enter(tab, "Viewing distance cm", "50")
  enter(tab, "Error, in any direction °", "0")
  enter(tab, "Side, up or down cm", "0")
  enter(tab, "Nearer or farther cm", "0")
  tab
}

// Returns the x, y, width and height of a rectangle that's drawn.
pub fn rect_of(tab: BrowserTab, selector: Str) -> Text {
  ["x", "y", "width", "height"].map(name => tab.attribute(css(selector), name) else "?").join(" ")
}
