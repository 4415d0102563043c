import json
import ./design { Design }
import ./export_helpers { lines_from_json, table_in }
import ./exports { Export }
import ./helpers {
  Sketch, five_sets, five_sets_with_tabs, four_words, sketched, study, with_table, with_width,
}
import ./item { Item, Name, WordWidth }
import ./setup { Setup }

fn files(design: Design) -> List<Text> { Export.all.map(file => file.contents(design)) }

test "regions.csv has the set first and the role last" {
  lines = Export.regions.contents(study()).lines().map(line => Text(line))
  expect lines.size == 101
  expect lines[0] == "set,{Export.regions.contents(four_words()).lines()[0]},role"
  expect lines[61].starts_with("s4,1,0,start cross,+,") and lines[61].ends_with(",start cross")
  expect lines[62]
    == "s4,1,1,HAMMER,HAMMER,word,1023,336,1246,396,965,271,1314,457,50,5.99,5.39,1.45,false,"
      + "telescope,target"
}

test "trials.csv has the set first and the roles last" {
  lines = Export.trials.contents(study()).lines().map(line => Text(line))
  expect lines.size == 21
  expect lines[0]
    == "set,rotation,position_1,position_2,position_3,position_4,overlaps,"
      + "label_1,label_2,label_3,label_4,role_1,role_2,role_3,role_4"
  expect lines[11]
    == "s3,3,acrobat,moon,cat,caterpillar,acrobat & caterpillar,acrobat,moon,cat,caterpillar,"
      + "rhyme,unrelated,target,cohort"
  expect lines[18]
    == "s5,2,lamp,lamp,lamb,stamp,,lamp #4,lamp #1,lamb,stamp,unrelated,target,cohort,rhyme"
}

test "regions.json has each set's rotations, with the rectangles and roles of regions.csv" {
  file = json.parse(Export.regions_json.contents(study()))
  expect not file.at("rotations").has_value() and file.at("setup").at("width_px").int() == 1920
  expect lines_from_json(study()) == table_in(:regions, study())[1..]
}

test "the order of a table's columns, and the layout's own width for one, change no file" {
  expect files(with_table(four_words(), five_sets_with_tabs)) == files(study())
  expect files(with_width(study(), 1, 900)) == files(study())
}

// With so few, items often share a name, and so get numbered labels.
type Word = cat | caterpillar | lamp
data Typed { word: Word, width: WordWidth? }

// Gives the first and third of three items a column, and the third, which is a word, widths too.
fn typed_table(rows: [(Word, Typed)]) -> Text {
  var text = "set,item 2 width,item 0,item 2\n"
  for index, (first, third) in rows {
    text.add("s{index},{third.width.map(it => "{it}") else ""},{first.name},{third.word.name}\n")
  }

  text
}

fn retype(edit design: Design, id: Int, word: Word, width: WordWidth?) {
  item = design.find(id) else panic("no item has that id")
  design.update(Item { ..item, name: word.name, width_at_100: width })
}

test "each set exports what retyping it would, and each item keeps its role" (
  setup: Setup,
  sketches: [Sketch; 3],
  own_width: WordWidth?,
  rows: [(Word, Typed); 2],
) {
  last = Sketch { ..sketches[2], is_word: true }
  plain = with_width(sketched(setup, [sketches[0], sketches[1], last]), 3, own_width)
  design = with_table(plain, typed_table(rows))

  // The layout's own files have each role where the set has that item.
  (own_regions, own_trials) = (table_in(:regions, plain), table_in(:trials, plain))
  var regions = List<List<Text>>(), trials = List<List<Text>>()
  for index, (first, third) in rows {
    var retyped = copy plain
    retype(edit retyped, 1, first, none)
    retype(edit retyped, 3, third.word, third.width)
    for at, line in table_in(:regions, retyped) {
      if at > 0 { regions.push(["s{index}"] + line + [own_regions[at][2]]) }
    }

    for at, line in table_in(:trials, retyped) {
      if at > 0 { trials.push(["s{index}"] + line + own_trials[at][5..]) }
    }
  }

  expect table_in(:regions, design)[1..] == regions
  expect table_in(:trials, design)[1..] == trials
}

test "items that share a name in the layout have their labels as roles" {
  var design = study()
  design.update((try design.find(3)).renamed("cohort"))
  expect table_in(:trials, design)[1][7..]
    == ["beaker", "beetle", "speaker", "carriage", "target", "cohort #2", "cohort #3", "unrelated"]
}

test "lists.csv gives the sets their rotations in turn, and each list starts one later" {
  lines = table_in(:lists, study())
  expect lines.size == 21 and lines[0] == ["list"] + table_in(:trials, study())[0]
  expect lines[1..].chunks(5).map(list => list.map(line => line[..3].join(":")).join(" ")) == [
    "1:s1:1 1:s2:2 1:s3:3 1:s4:4 1:s5:1",
    "2:s1:2 2:s2:3 2:s3:4 2:s4:1 2:s5:2",
    "3:s1:3 3:s2:4 3:s3:1 3:s4:2 3:s5:3",
    "4:s1:4 4:s2:1 4:s3:2 4:s4:3 4:s5:4",
  ]
  expect lines[19].join(",")
    == "4,s4,3,clamor,telescope,HAMMER,hammock,telescope & HAMMER,clamor,telescope,HAMMER,hammock,"
      + "rhyme,unrelated,target,cohort"
}

test "with four sets, each role takes each position once in each list" {
  lines = table_in(:lists, with_table(four_words(), five_sets.lines()[..5].join("\n")))
  expect lines.size == 17
  for list in lines[1..].chunks(4) {
    for column in 12..16 {
      expect list.map(line => line[column]).sorted() == ["cohort", "rhyme", "target", "unrelated"]
    }
  }
}

type Sketches = List<Sketch> where 1 <= it.size <= 5
type SetCount = Int where 1 <= it <= 11

test "the lists have each trial once, and balance each role" (
  sketches: Sketches,
  set_count: SetCount,
) {
  rows = List.filled_by(set_count, index => "s{index},{"w".repeat(3 * index + 1)}")
  design = with_table(sketched(Setup {}, sketches), "set,item 0\n{rows.join("\n")}")
  (count, lines) = (sketches.size, table_in(:lists, design))
  expect lines[1..].map(line => line[1..].join(",")).sorted()
    == table_in(:trials, design)[1..].map(line => line.join(",")).sorted()

  for number in 1..=count {
    list = lines.filter(line => line[0] == "{number}")
    expect list.map(line => line[1]) == List.filled_by(set_count, index => "s{index}")
    for item in design.items {
      times = List.filled_by(count, at => list.count(line => line[4 + 2 * count + at] == item.name))
      expect times.sum() == set_count and (try times.max()) - (try times.min()) <= 1
    }
  }
}
