import json
import test_tabs { BrowserTab, css, open_tab }
import ../page_helpers {
  download, enter, exports_of, headline, load_table, open_design, open_file, open_study,
  open_two_boxes,
}
import ../rules/design_file
import ../rules/examples { Example }
import ../rules/helpers { beaker_to_ox, five_sets, four_words, with_table, woman_and_hammer }

with test_tabs

// Each margin is 48 pixels, so "wide" overlaps the cross when it's beside it.
fn open_exports() -> BrowserTab {
  tab = open_two_boxes()
  tab.type("Side, up or down cm", "1.2")
  tab.click("Export")
  tab
}

test "the regions are whole pixels, and both sides of an overlap name it" {
  tab = open_exports()
  expect tab.has_text(css("dialog .alert"), "The regions have 1 overlap.")
  expect download(tab, "Regions", "regions.csv").lines() == [
    "rotation,position,label,name,kind,left,top,right,bottom,"
      + "region_left,region_top,region_right,region_bottom,"
      + "font_px,eccentricity_deg,width_deg,height_deg,off_screen,overlaps_with",
    "1,0,start cross,+,cross,992,592,1009,609,944,544,1057,657,,0.00,0.49,0.49,false,",
    "1,1,wide,wide,box,849,304,1151,404,801,256,1199,452,,7.01,8.57,2.82,false,",
    "1,2,small,small,box,1196,570,1296,630,1148,522,1344,678,,7.01,2.82,1.71,false,",
    "2,0,start cross,+,cross,992,592,1009,609,944,544,1057,657,,0.00,0.49,0.49,false,wide",
    "2,1,small,small,box,950,324,1050,384,902,276,1098,432,,7.01,2.84,1.69,false,",
    "2,2,wide,wide,box,1095,550,1397,650,1047,502,1445,698,,7.01,8.51,2.84,false,start cross",
  ]
}

test "the trial list and the JSON report the overlap too" {
  tab = open_exports()
  expect download(tab, "Trial list", "trials.csv").lines() == [
    "rotation,position_1,position_2,overlaps,label_1,label_2",
    "1,wide,small,,wide,small",
    "2,small,wide,start cross & wide,small,wide",
  ]

  report = json.parse(download(tab, "JSON", "regions.json"))
  second = report.at("rotations").item(1)
  wide = second.at("targets").item(2)
  expect second.at("rotation").int() == 2 and wide.at("region").at("left").int() == 1047
  expect wide.at("overlaps_with").item(0).text() == "start cross"
}

test "a clear layout has no warning, and one that runs off the screen does" {
  tab = open_two_boxes()
  tab.click("Export")
  expect tab.count(css("dialog .alert")) == 0
  tab.press("escape")
  enter(tab, "Radius °", "16")
  tab.click("Export")
  expect tab.has_text(css("dialog .alert"), "runs off the screen")
  expect download(tab, "Regions", "regions.csv").lines().count(line => line.contains("true")) == 2
}

test "the dialog says how many words are counted in Courier, and not as a problem" {
  set_time_limit(2m)
  tab = open_design(woman_and_hammer())
  rest = "counted in Courier, and may be wider in another font or script. "
    + "Select a word to enter its width."
  for (word, start) in [("WOMAN", "2 words are"), ("HAMMER", "1 word is")] {
    tab.click("Export")
    expect tab.texts(css("dialog [role=note]")) == ["{start} {rest}"]
    expect tab.count(css("dialog .alert")) == 0
    tab.click("Close")
    tab.click("Edit {word}")
    enter(tab, "Width at font size 100 px", "300")
  }

  tab.click("Add a box")
  tab.click("Export")
  expect not tab.has_text(css("dialog"), "Courier")
}

test "with sets, the warnings and notes cover them all, and not just the one that's shown" {
  set_time_limit(2m)
  tab = open_study()
  tab.click("Export")
  expect tab.texts(css("dialog h2")) == ["Export 5 sets of 4 rotations"]
  expect tab.texts(css("dialog .alert")) == [
    "The regions have 4 overlaps. Every file says which items are involved.",
    "5 sets don't divide evenly among 4 positions, so within a list a role takes some positions "
      + "once more than others.",
  ]
  expect tab.texts(css("dialog [role=note]"))[0].starts_with("19 words are counted in Courier")
  expect tab.has_text(css("dialog"), "shuffle its trials")
  lists = download(tab, "Lists", "lists.csv")
  expect lists.lines().size == 21 and lists.lines()[19].starts_with("4,s4,3,clamor,")
  tab.click("Close")

  load_table(tab, five_sets.lines()[..5].join("\n"))
  tab.click("Export")
  expect tab.count(css("dialog .alert.warning")) == 0
  expect tab.has_text(css("dialog"), "shuffle its trials")
}

test "a word with no column counts in every set, and one that runs off the screen in any" {
  tab = open_design(with_table(four_words(), "set,cohort,cohort width\na,w,50\nb,w,9000"))
  tab.click("Export")
  expect tab.texts(css("dialog [role=note]"))[0].starts_with("6 words are counted in Courier")
  expect tab.has_text(css("dialog"), "runs off the screen")
}

test "there's a list for each item, and none without sets" {
  set_time_limit(2m)
  tab = open_study()
  tab.click("Edit unrelated")
  tab.click("Remove")
  tab.click("Export")
  expect download(tab, "Lists", "lists.csv").lines()[1..].map(line => line[..1]).join("")
    == "111112222233333"

  other = open_tab("/")
  other.click("Stimulus sets")
  other.click("Remove sets")
  expect tab.texts(css("dialog [role=tab]")) == ["Regions", "Trial list", "JSON"]
  expect tab.is_visible("Download regions.csv") and not tab.has_text(css("dialog"), "shuffle")
}

fn flip_switch(tab: BrowserTab) {
  tab.click("Export")
  tab.click("Equal regions")
  tab.click("Close")
}

fn is_switched_on(tab: BrowserTab) -> Bool {
  tab.click("Export")
  is_on = tab.is_checked("Equal regions")
  tab.click("Close")
  is_on
}

test "the switch changes the previews and the downloads at once" {
  set_time_limit(2m)
  tab = open_design(beaker_to_ox(9))
  tab.click("Export")
  expect tab.has_text(css("dialog"), "as wide as the widest in its rotation")
  expect tab.has_text(css("dialog"), "1,4,ox,ox,word,667,247,727,307,599,179,790,370,50,")

  tab.click("Equal regions")
  row = "1,4,ox,ox,word,667,247,727,307,524,179,866,370,50,9.00,1.44,1.44,false,"
  expect tab.has_text(css("dialog"), row)
  expect download(tab, "Regions", "regions.csv").lines()[5] == row

  report = json.parse(download(tab, "JSON", "regions.json"))
  expect report.at("rotations").item(0).at("targets").item(4).at("region").at("left").int() == 524

  // A long preview draws only the lines that are in sight.
  tab.scroll_by(css("dialog [role=tabpanel] [tabindex='0']"), 0, 900)
  expect tab.has_text(css("dialog"), `"left": 1057`)
}

test "the switch outlasts a reload, and Save and Open" {
  set_time_limit(2m)
  tab = open_design(beaker_to_ox(9))
  flip_switch(tab)
  files = exports_of(tab)
  tab.reload()
  expect is_switched_on(tab) and exports_of(tab) == files

  tab.click("Save")
  other = open_tab("/", browser: "lab")
  expect not is_switched_on(other)
  open_file(other, "layout.json", (try tab.downloads().last()).text())
  expect is_switched_on(other) and exports_of(other) == files
}

test "turning the switch off brings back the files, and each flip is one step for Undo" {
  set_time_limit(2m)
  tab = open_design(beaker_to_ox(9))
  before = exports_of(tab)
  flip_switch(tab)
  equal = exports_of(tab)
  expect equal[0] != before[0] and equal[1] == before[1] and equal[2] != before[2]

  flip_switch(tab)
  expect exports_of(tab) == before
  tab.click("Undo")
  expect is_switched_on(tab) and exports_of(tab) == equal
  tab.click("Undo")
  expect not is_switched_on(tab) and tab.is_disabled("Undo")
}

test "the switch counts as work, and is off in every example" {
  set_time_limit(2m)
  tab = open_tab("/")
  flip_switch(tab)
  tab.click("New")
  tab.click(Example.all[each(0..Example.all.size)].label)
  tab.click("Replace")
  expect design_file.read(try tab.stored(:local, "design"))?.equal_regions == false
}

test "the switch brings a warning at once if the grown regions overlap, in any set" {
  set_time_limit(2m)
  tab = open_design(with_table(beaker_to_ox(5.5), "set,speaker\na,cat\nb,speaker\nc,cat\nd,cat"))
  tab.click("Export")
  expect tab.count(css("dialog .alert")) == 0
  tab.click("Equal regions")
  expect tab.texts(css("dialog .alert"))
    == ["The regions have 8 overlaps. Every file says which items are involved."]
  expect headline(tab) == ["Looks could be confused in 1 of 4 sets"]
}

test "the switch follows another tab, and keeps what that tab changes" {
  set_time_limit(2m)
  first = open_design(beaker_to_ox(9))
  second = open_tab("/")
  first.click("Export")
  second.type("Radius °", "9.5")
  first.click("Equal regions")
  second.press("tab")
  expect first.value("Radius °") == "9.5" and is_switched_on(second)
  flip_switch(second)
  expect not first.is_checked("Equal regions")
}

test "the switch and its line fit a phone" {
  set_time_limit(2m)
  tab = open_design(beaker_to_ox(9))
  tab.resize(390, 800)
  tab.click("Export")
  for part in [".equal-regions", "dialog", "html"] {
    expect not tab.overflows_horizontally(css(part))
  }

  for part in [".equal-regions label", ".equal-regions small"] {
    box = tab.bounding_box(css(part))
    expect box.x >= 0.0 and box.x + box.width <= 390.0
  }
}
