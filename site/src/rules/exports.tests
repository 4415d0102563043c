// These check several files at once. Each file's own tests are beside its module.
import ./export_helpers { exported, table_in }
import ./helpers {
  Sketch, bench, five_sets_with_tabs, four_words, sketched, study, with_table, with_width,
}
import ./item { Item, Name, Place, WordWidth }
import ./setup { Setup }

test "a list of overlaps can be split into its labels, whatever the items are named" {
  name: Name = each("salt & pepper", "wait; go", "and &")
  var design = Design(bench, 0.5)
  _ = design.add(name, :word(:pixels(48)), 0)
  rows = exported(design)
  expect rows[1].name == name
  expect rows[0].overlaps_with.split_text("; ").list() == [rows[1].label[..]]

  pairs = table_in(:trials, design)[1][2]
  expect not pairs.contains("; ")
  expect pairs.split_text(" & ").list() == ["start cross", rows[1].label[..]]
}

test "a word that covers the cross and a box is reported with both" {
  var design = Design(bench, 2)
  _ = design.add("candle", :word(:pixels(132)), 0)
  _ = design.add("pear", :box(:pixels(20), :pixels(20)), 0)
  design.move(1, Place { ring: 0, direction: 90 })
  expect Export.trials.contents(design).lines() == [
    "rotation,position_1,position_2,overlaps,label_1,label_2",
    "1,candle,pear,start cross & candle; candle & pear,candle,pear",
    "2,pear,candle,start cross & candle; pear & candle,pear,candle",
  ]

  // Its center is 2000 tan(2°) = 70 pixels to the right, and it spans atan(268 / 2000) +
  // atan(128 / 2000).
  expect Export.regions.contents(design).lines()[2]
    == "1,1,candle,candle,word,872,534,1268,666,872,534,1268,666,110,2.00,11.29,3.78,false,"
      + "start cross; pear"
}

fn files(design: Design) -> List<Text> { Export.all.map(file => file.contents(design)) }

test "the order of a table's columns, and the layout's own width for one, change no file" {
  expect files(with_table(four_words(), five_sets_with_tabs)) == files(study())
  expect files(with_width(study(), 1, 900)) == files(study())
}

// With so few, items often share a name, and so get numbered labels.
type Word = cat | caterpillar | lamp
data Typed { word: Word, width: WordWidth? }

// Gives the first and third of three items a column, and the third, which is a word, widths too.
fn typed_table(rows: [(Word, Typed)]) -> Text {
  var text = "set,item 2 width,item 0,item 2\n"
  for index, (first, third) in rows {
    text.add("s{index},{third.width.map(it => "{it}") else ""},{first.name},{third.word.name}\n")
  }

  text
}

fn retype(edit design: Design, id: Int, word: Word, width: WordWidth?) {
  item = design.find(id) else panic("no item has that id")
  design.update(Item { ..item, name: word.name, width_at_100: width })
}

test "each set exports what retyping it would, and each item keeps its role" (
  setup: Setup,
  sketches: [Sketch; 3],
  own_width: WordWidth?,
  rows: [(Word, Typed); 2],
) {
  last = Sketch { ..sketches[2], is_word: true }
  plain = with_width(sketched(setup, [sketches[0], sketches[1], last]), 3, own_width)
  design = with_table(plain, typed_table(rows))

  // The layout's own files have each role where the set has that item.
  (own_regions, own_trials) = (table_in(:regions, plain), table_in(:trials, plain))
  var regions = List<List<Text>>(), trials = List<List<Text>>()
  for index, (first, third) in rows {
    var retyped = copy plain
    retype(edit retyped, 1, first, none)
    retype(edit retyped, 3, third.word, third.width)
    for at, line in table_in(:regions, retyped) {
      if at > 0 { regions.push(["s{index}"] + line + [own_regions[at][2]]) }
    }

    for at, line in table_in(:trials, retyped) {
      if at > 0 { trials.push(["s{index}"] + line + own_trials[at][5..]) }
    }
  }

  expect table_in(:regions, design)[1..] == regions
  expect table_in(:trials, design)[1..] == trials
}
