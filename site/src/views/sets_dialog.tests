import json
import test_tabs { BrowserTab, css, open_tab }
import ../page_helpers {
  drawn_names, enter, exports_of, headline, load_table, open_design, open_file, open_study,
  paste_table, rect_of,
}
import ../rules/helpers {
  beaker_to_ox, five_sets, five_sets_with_tabs, four_words, many_sets, with_table,
}

with test_tabs

fn shown_table(tab: BrowserTab) -> Text {
  tab.click("Stimulus sets")
  text = tab.value("Table of sets")
  tab.click("Cancel")
  text
}

fn choose_file(tab: BrowserTab, bytes: [u8]) {
  tab.click("Stimulus sets")
  tab.add_file("sets.csv", "text/csv", bytes)
  tab.type(css("dialog input[type=file]"), "sets.csv")
}

test "the dialog opens with the headings, and then with the table that was loaded" {
  tab = open_design(four_words())
  expect shown_table(tab) == "set,target,cohort,rhyme,unrelated\n"
  load_table(tab, five_sets)
  expect tab.is_visible("Loaded 5 sets.") and drawn_names(tab) == "beaker|beetle|speaker|carriage"
  expect shown_table(tab) == "{five_sets}\n"
  tab.click("Undo")
  expect drawn_names(tab) == "target|cohort|rhyme|unrelated" and tab.is_disabled("Undo")
}

test "a spreadsheet's file, and then what the dialog shows, give the same exports" {
  set_time_limit(2m)
  expected = exports_of(open_study())
  tab = open_design(four_words())
  choose_file(tab, five_sets_with_tabs.bytes)
  expect exports_of(tab) == expected
  tab.click("Stimulus sets")
  tab.click("Load table")
  expect exports_of(tab) == expected
}

test "a table with a mistake is kept for mending, and the sets stay as they were" {
  set_time_limit(2m)
  tab = open_study()
  before = tab.stored(:local, "design")
  for (text, line) in [
    (five_sets.replace("set,target", "set,targte"), 1),
    (five_sets.replace("rhyme", "cohort"), 1),
    (five_sets.replace("handle", ""), 3),
    (five_sets.replace("moon,", "moon,,x"), 4),
    (five_sets.replace("445", "0"), 5),
    (five_sets.replace("s5", "s1"), 6),
    (many_sets(0), 1),
    (many_sets(201), 202),
  ] {
    load_table(tab, text)
    expect tab.texts(css("dialog .alert"))[0].starts_with("Line {line}: ")
    expect tab.value("Table of sets") == text and tab.stored(:local, "design") == before
  }

  load_table(tab, many_sets(200))
  expect tab.is_visible("Loaded 200 sets.") and tab.count(css("dialog")) == 0
}

test "a file with a mistake is shown for mending, and one that isn't UTF-8 is refused" {
  set_time_limit(2m)
  tab = open_study()
  choose_file(tab, "set,cohort{each("\n", "\r")}a,".bytes)
  expect tab.is_visible("Line 2: The cell for “cohort” is empty. Nothing was changed.")
  expect tab.value("Table of sets") == "set,cohort\na,"
  tab.click("Cancel")

  choose_file(tab, concat(["set,cohort\na,caf", [0xe9]]))
  expect tab.has_text(css("dialog .alert"), "sets.csv isn't a table in UTF-8 text.")
  expect tab.value("Table of sets") == "{five_sets}\n" and tab.is_disabled("Undo")
}

// Pastes the table, and then loads it from a file. Each has to change nothing, and keep the text.
fn expect_refusal(tab: BrowserTab, text: Str, reason: Str) {
  before = tab.stored(:local, "design")
  for is_pasted in [true, false] {
    if is_pasted { load_table(tab, text) } else { choose_file(tab, text.bytes) }
    expect tab.texts(css("dialog .alert")) == ["{reason} Nothing was changed."]
    expect tab.value("Table of sets") == text and tab.stored(:local, "design") == before
    tab.click("Cancel")
  }
}

const heading_rule =
  "but the first column has to name the sets under the heading “set”, with commas "
    + "or tabs between the cells."

test "a table whose first heading isn't set is refused" {
  set_time_limit(2m)
  tab = open_design(beaker_to_ox(6))
  expect_refusal(
    tab,
    "s1,beaker,beetle,speaker,ox\ns2,hammock,hammer,clamor,pear",
    "Line 1: The first heading is “s1”, {heading_rule}",
  )

  study = open_study()
  for (text, heading) in [
    ("target,cohort,rhyme,unrelated\ncaterpillar,beetle,speaker,ox", "target"),
    ("item,target,cohort,rhyme,unrelated\ns1,caterpillar,beetle,speaker,ox", "item"),
    ("set;target;cohort\ns1;caterpillar;beetle", "set;target;cohort"),
  ] {
    expect_refusal(study, text, "Line 1: The first heading is “{heading}”, {heading_rule}")
  }
}

test "the first heading may be set in any letter case, or empty" {
  tab = open_design(four_words())
  heading = each("set", "Set", "")
  load_table(tab, "{heading},target,cohort,rhyme,unrelated\ns1,caterpillar,beetle,speaker,ox")
  expect headline(tab) == ["Looks could be confused in 1 of 1 set"]
  expect tab.has_text(css(".verdict small"), "up to 0.24°.")
  expect tab.texts(css(".filmstrip .faulty")) == ["Rotation 2", "Rotation 4"]
}

test "two tables that were pasted together are refused at the second's headings" {
  set_time_limit(2m)
  heading = each("set", "SET")
  text = """
    set,target,cohort,rhyme,unrelated
    s1,beaker,beetle,speaker,ox
    {heading},cohort,target,rhyme,unrelated
    s2,hammock,hammer,clamor,pear
    """
  expect_refusal(
    open_study(),
    text,
    "Line 3: This starts with “{heading}”, so it looks like a second heading line.",
  )
}

test "set may still be a word, a role or a part of a set's name" {
  tab = open_design(four_words())
  load_table(tab, "set,target\nset 1,set\nsets,sit")
  expect tab.is_visible("Loaded 2 sets.") and drawn_names(tab) == "set|cohort|rhyme|unrelated"
  tab.click("Edit target")
  enter(tab, "Name", "set")
  before = tab.stored(:local, "design")
  tab.click("Stimulus sets")
  expect tab.value("Table of sets") == "set,set\nset 1,set\nsets,sit\n"
  tab.click("Load table")
  expect tab.count(css("dialog")) == 0 and tab.stored(:local, "design") == before
}

test "a cell that runs over several lines is refused where it starts" {
  set_time_limit(2m)
  tab = open_study()
  for text in [
    "set,target\ns1,\"ice\ncream\"",
    "set\ttarget\tcohort\ns1\t\"\tx\ns2\t\"\ty\ns3\t!\tz",
    "set\ttarget\tcohort\ns1\tx\t\"\ns2\ty\t\"\ns3\tz\t!",
  ] {
    expect_refusal(tab, text, "Line 2: A cell has a line break or a stray quote.")
  }
}

test "a quoted cell on one line still loads" {
  tab = open_design(four_words())
  load_table(tab, "set,target\ns1,\"ice cream\"")
  expect rect_of(tab, "[data-item='1'] .body").ends_with(" 270 60")
  load_table(tab, "set\ttarget\tcohort\ns1\t\"\"\"\"\t5\" nail")
  expect drawn_names(tab) == "\"|5\" nail|rhyme|unrelated"
}

test "a cell that looks empty is empty" {
  set_time_limit(2m)
  unseen = each("\u{200b}", "\u{2060}")
  tab = open_design(four_words())
  expect_refusal(tab, "set,target\ns1,{unseen}", "Line 2: The cell for “target” is empty.")
  expect_refusal(tab, "set,target\n{unseen},cat", "Line 2: The set's name is empty.")
  load_table(tab, "set,target\ns1,cat\n{unseen}")
  expect shown_table(tab) == "set,target\ns1,cat\n"

  load_table(tab, "set,target,target width\ns1,beaker,{unseen}")
  expect rect_of(tab, "[data-item='1'] .body").ends_with(" 180 60")
}

test "the dialog gives the rule for the first heading" {
  tab = open_design(four_words())
  tab.click("Stimulus sets")
  expect tab.has_text(css("#sets-help"), "has to be set or empty, and no set may be named set.")
}

test "rows with semicolons don't pass without a warning" {
  tab = open_design(four_words())
  load_table(tab, "set\na;beetle")
  expect tab.has_text(css(".toast"), "Loaded 1 set, but no item has a column.")
}

test "the side panel edits the layout's items, and their columns follow them" {
  set_time_limit(2m)
  tab = open_study()
  expect tab.texts(css(".item-chip")) == ["target", "cohort", "rhyme", "unrelated"]
  tab.click("Edit rhyme")
  expect tab.value("Name") == "rhyme" and tab.has_text(css("#set-note"), "it's speaker.")
  enter(tab, "Name", "filler")
  expect drawn_names(tab) == "beaker|beetle|speaker|carriage"
  expect exports_of(tab)[1].lines()[1].ends_with(",speaker,carriage,target,cohort,filler,unrelated")

  tab.click("Edit unrelated")
  tab.click("Remove")
  expect drawn_names(tab) == "beaker|beetle|speaker"
  tab.click("Add a word")
  expect drawn_names(tab) == "beaker|beetle|speaker|word" and tab.count(css("#set-note")) == 0
  expect not shown_table(tab).contains("carriage")
  for _ in 0..2 { tab.click("Undo") }

  expect drawn_names(tab) == "beaker|beetle|speaker|carriage"
  tab.click("Edit target")
  enter(tab, "Clockwise from top °", "180")
  expect drawn_names(tab) == "beetle|beaker|speaker|carriage"
}

test "the layout's own width counts only for a word with no column" {
  set_time_limit(2m)
  tab = open_design(with_table(four_words(), five_sets.replace("445", "")))
  before = exports_of(tab)
  tab.click("Edit target")
  enter(tab, "Width at font size 100 px", "900")
  expect exports_of(tab) == before
  expect before[0].contains("\ns4,1,1,HAMMER,HAMMER,word,1045,336,1225,396,")

  load_table(tab, "set,cohort\na,beetle")
  expect drawn_names(tab) == "target|beetle|rhyme|unrelated"
  expect rect_of(tab, ".selected .body").ends_with(" 450 60")
}

test "New asks before it replaces an example that has sets" {
  tab = open_tab("/")
  tab.click("New")
  tab.click("Visual world, four pictures")
  load_table(tab, "set,cohort\na,beetle")
  for id in 1..=4 {
    expect rect_of(tab, "[data-item='{id}'] .body").ends_with(" 260 260")
  }

  tab.click("New")
  tab.click("Visual world, four pictures")
  expect drawn_names(tab) == "target|beetle|rhyme|unrelated"
  tab.click("Replace")
  expect drawn_names(tab) == "target|cohort|rhyme|unrelated"
}

test "sets survive a reload, and Save and Open, but a file with invalid ones is refused" {
  set_time_limit(2m)
  tab = open_design(four_words())
  load_table(tab, five_sets)
  files = exports_of(tab)
  expect files.size == 4
  tab.reload()
  expect exports_of(tab) == files

  tab.click("Save")
  saved = (try tab.downloads().last()).text()
  other = open_tab("/", browser: "lab")
  open_file(other, "twins.json", saved.replace(`"s5"`, `"s1"`))
  expect other.is_visible("twins.json isn't a layout that this page saved.")
  open_file(other, "layout.json", saved)
  expect exports_of(other) == files
}

test "Remove sets leaves the layout as it was, and one Undo brings them back" {
  set_time_limit(2m)
  tab = open_design(four_words())
  (files, said) = (exports_of(tab), tab.texts(css(".verdict")))
  load_table(tab, five_sets)
  tab.click("Stimulus sets")
  tab.click("Remove sets")
  expect exports_of(tab) == files and tab.texts(css(".verdict")) == said
  expect tab.stored(:local, "design") == json.encode(four_words())
  tab.click("Undo")
  expect shown_table(tab) == "{five_sets}\n"
}

test "a table is loaded for the items that another tab has left" {
  (first, second) = (open_design(four_words()), open_tab("/"))
  first.click("Stimulus sets")
  paste_table(first, five_sets)
  second.click("Edit rhyme")
  second.click("Remove")
  first.click("Load table")
  expect first.has_text(css("dialog .alert"), "“rhyme” isn't an item's label")

  load_table(first, "set,cohort\na,beetle")
  expect drawn_names(second) == "target|beetle|unrelated"
}

test "keys and stray clicks in the dialog lose neither the text nor the selected item" {
  tab = open_study()
  tab.click("Edit rhyme")
  tab.click("Stimulus sets")
  tab.type("Table of sets", "set")
  tab.press("tab")
  expect tab.is_focused("Load a file")
  tab.press("delete")
  tab.point_at(css("dialog"), -20.0, -20.0)
  tab.pointer_down()
  tab.pointer_up()
  expect tab.value("Table of sets") == "set" and tab.count(css(".item-chip")) == 4
}

test "Escape closes the dialog and drops what was typed, and the item stays selected" {
  tab = open_design(with_table(four_words(), "set,target\ns1,beaker"))
  before = tab.stored(:local, "design")
  tab.click("Edit cohort")
  tab.click("Stimulus sets")
  paste_table(tab, "set,rhyme")
  tab.press("escape")
  expect tab.count(css("dialog")) == 0 and tab.value("Name") == "cohort"
  expect tab.stored(:local, "design") == before
  expect shown_table(tab) == "set,target\ns1,beaker\n"
}
