import test_tabs { css, open_tab }

with test_tabs

test "the keys remove an item, undo and redo that, and deselect" {
  tab = open_tab("/")
  tab.click("Edit pear")
  for (keys, count) in [("delete", 5), ("ctrl+z", 6), ("ctrl+shift+z", 5)] {
    tab.press(keys)
    expect tab.count(css(".item-chip")) == count
  }

  tab.click("Edit lamp")
  expect tab.is_visible("Name")
  tab.press("escape")
  expect not tab.is_visible("Name")
  tab.press("delete")
  expect tab.count(css(".item-chip")) == 5
}

test "Delete removes the selected item, but not from inside a field" {
  tab = open_tab("/")
  tab.click("Edit pear")
  tab.press_in("Radius °", "delete")
  expect tab.is_visible("Edit pear")
  tab.press_in("Edit pear", "delete")
  tab.press("delete")
  expect tab.count(css(".item-chip")) == 5
  tab.press("ctrl+z")
  expect tab.is_visible("Edit pear")
}
