import test_tabs { css, open_tab }

with test_tabs

test "choosing a rotation moves every item on" {
  tab = open_tab("/")
  names = css(".stimulus > text")
  expect tab.texts(names) == ["candle", "candy", "pear", "sandal", "lamp", "candlestick"]
  tab.click("Rotation 3")
  expect tab.texts(names) == ["lamp", "candlestick", "candle", "candy", "pear", "sandal"]
}

test "the page fits a phone and a tablet" {
  tab = open_tab("/")
  tab.resize(each(360, 800), 800)
  tab.click("Edit pear")
  tab.click("Rotation order")
  expect not tab.overflows_horizontally(css("html"))
}

test "nothing that's done at random breaks the page" {
  set_time_limit(2m)
  open_tab("/").run_random_steps(120)
}

test "the page says what it takes for granted" {
  tab = open_tab("/")
  tab.click("How it's worked out")
  expect tab.has_text(css("dialog"), "the center of a flat screen")
  tab.click("Close")
  expect tab.count(css("dialog")) == 0
}
