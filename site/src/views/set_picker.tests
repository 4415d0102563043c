import test_tabs { BrowserTab, css }
import ../page_helpers { drawn_names, enter, load_table, open_design, open_study, verdict }
import ../rules/helpers { five_sets, four_words, many_sets, with_table }

with test_tabs

fn marked(tab: BrowserTab) -> List<Text> { tab.texts(css(".set-picker .faulty")) }

fn stay_apart(error: Str) -> Text {
  "The regions stay apart for a tracker error of up to {error}°."
}

test "a layout that's clear by itself overlaps in two sets, until it has rings that fit them" {
  tab = open_design(four_words())
  expect verdict(tab) == ["Every item can be told apart, in every rotation", stay_apart("0.61")]
  expect tab.count(css(".set-picker")) == 0

  load_table(tab, five_sets)
  expect verdict(tab) == ["Looks could be confused in 2 of 5 sets", stay_apart("0.06")]
  expect marked(tab) == ["s3", "s4"] and tab.count(css(".filmstrip .faulty")) == 0

  tab.click("s3")
  expect drawn_names(tab) == "cat|caterpillar|acrobat|moon"
  expect tab.texts(css(".filmstrip .faulty")) == ["Rotation 1", "Rotation 3"]
  expect tab.texts(css(".problems li div span"))
    == ["caterpillar in position 2 could be confused with acrobat in position 3"]

  tab.click("Find rings that fit")
  expect tab.value("Radius °") == "6.7" and marked(tab).is_empty()
  expect verdict(tab)
    == ["Every item can be told apart, in every set and rotation", stay_apart("0.54")]
  expect tab.is_disabled("Next set with a problem")
  tab.press_in("s3", "ctrl+z")
  expect marked(tab) == ["s3", "s4"]
}

test "the tabs show the chosen set, with its own labels" {
  tab = open_study()
  tab.click("s5")
  tab.click("Rotation order")
  expect tab.texts(css("tbody tr"))[1] == "2 lamp #4 lamp #1 lamb stamp"
  tab.click("s4")
  tab.click("Measurements")
  expect tab.texts(css("tbody tr"))[1] == "1 HAMMER 5.99° 5.39° × 1.45° 223 × 60 349 × 186"
}

test "the chosen set stays while a new table has it" {
  tab = open_study()
  tab.click("s4")
  load_table(tab, five_sets.replace("445", ""))
  expect marked(tab) == ["s3"] and tab.is_checked("s4")
  load_table(tab, "set,cohort\na,beetle")
  expect tab.is_checked("a") and drawn_names(tab) == "target|beetle|rhyme|unrelated"
}

test "a set that runs off the screen is marked and counted" {
  tab = open_design(with_table(four_words(), "set,cohort\nshort,w\nlong,{"w".repeat(40)}"))
  enter(tab, "Radius °", "16")
  expect verdict(tab)[0] == "Something runs off the screen in 1 of 2 sets"
  expect marked(tab) == ["long"]
}

test "sets outlast the last item" {
  tab = open_study()
  for role in ["target", "cohort", "rhyme", "unrelated"] {
    tab.click("Edit {role}")
    tab.click("Remove")
  }

  expect verdict(tab) == ["Add a word or a box to a ring to begin"] and tab.is_disabled("Export")
  expect tab.count(css(".set-picker input")) == 5
}

test "a drag has a verdict for the shown set, and one for them all when it ends" {
  set_time_limit(2m)
  tab = open_study()
  tab.point_at(css("#stage"), 713.0, 540.0)
  tab.pointer_down()
  tab.point_at(css("#stage"), 649.0, 540.0)
  expect verdict(tab)
    == ["Every item can be told apart, in this set", "The other sets are checked when you let go."]
  tab.point_at(css("#stage"), 900.0, 540.0)
  expect verdict(tab)[0] == "Looks could be confused in 4 of this set's 4 rotations"
  tab.pointer_up()
  expect verdict(tab)[0] == "Looks could be confused in 5 of 5 sets" and marked(tab).size == 5
}

test "each of 200 sets can be reached, and the page doesn't scroll sideways" {
  set_time_limit(3m)
  long_name = "W".repeat(40)
  text = many_sets(200).replace("s7,", "{long_name},")
  tab = open_design(four_words())
  tab.resize(each(1366, 390), 768)
  load_table(tab, text.replace("a150,", "{long_name},").replace("d6\n", "{long_name}\n"))
  expect marked(tab) == [long_name, "s151"]

  tab.click("s200")
  expect drawn_names(tab) == "a199|b199|c199|d199"
  tab.press("left")
  expect drawn_names(tab) == "a198|b198|c198|d198"
  for name in [long_name, "s151", long_name] {
    tab.click("Next set with a problem")
    expect tab.is_checked(name) and tab.is_focused(name)
  }

  tab.click("Edit unrelated")
  for part in [".choices", ".set-picker", ".items", "main", "html"] {
    expect not tab.overflows_horizontally(css(part))
  }

  load_table(tab, text.replace("cohort", long_name.repeat(3)))
  expect tab.count(css("dialog .alert")) == 1 and not tab.overflows_horizontally(css("dialog"))
}
