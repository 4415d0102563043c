import json { Json }
import ./export_helpers { exported, lines_from_json, share_a_pixel, table_in }
import ./helpers { Sketch, bench, sketched, with_width }
import ./item { Name, Place, WordWidth, usual_word }
import ./setup { Setup }

test "the file itself keeps the rules" (setup: Setup, sketches: [Sketch; 5]) {
  var design = sketched(setup, sketches)
  design.equal_regions = each(false, true)
  rows = exported(design)
  for row in rows {
    others = rows.filter(it => it.rotation == row.rotation and it.position != row.position)
    overlapping = others.filter(it => share_a_pixel(it, row))
    expect row.overlaps_with == overlapping.map(it => it.label).join("; ")
  }

  for item in design.items {
    for position in 1..=5 {
      expect rows.count(row => row.name == item.name and row.position == position) == 1
    }
  }
}

test "a word is exported as it was typed, with its font's size" {
  name: Name = each("-ing", `say "a, b"`, "蜡烛")
  var design = Design(bench, 8)
  _ = design.add(name, :word(:pixels(48)), 0)
  expect exported(design)[1].name == name and exported(design)[1].font_px == 40
}

test "an entered width is scaled to the font size of each position" {
  var design = Design(Setup {}, 12)
  for name in ["WOMAN", "cat"] { _ = design.add(name, usual_word, 0) }

  design.move(2, Place { ring: 0, direction: 90 })
  rows = exported(with_width(design, 1, 395))
  expect rows
      .filter(row => row.name == "WOMAN")
      .map(row => (row.font_px else 0, row.left, row.top, row.right, row.bottom))
    == [(53, 855, 9, 1065, 73), (52, 1357, 509, 1563, 572)]
  expect rows.filter(row => row.name == "cat").map(row => row.right - row.left) == [95, 96]
}

test "the file has room for each entered width, and reports its overlaps" (
  setup: Setup,
  words: [(Sketch, WordWidth); 4],
) {
  var design = sketched(setup, words.map(word => Sketch { ..word.0, is_word: true }))
  for index, (_, entry) in words { design = with_width(design, index + 1, entry) }

  rows = exported(design)
  for index, (_, entry) in words {
    own = rows.filter(row => row.name == "item {index}")
    expect own.size == 4
    for row in own {
      needed = F64(entry * try row.font_px) / 100.0
      expect F64(row.right - row.left) == max(needed.ceil(), 1.0)
      expect row.region_left <= row.left and row.right <= row.region_right
      others = rows.filter(it => it.rotation == row.rotation and it.position != row.position)
      expect row.overlaps_with
        == others.filter(it => share_a_pixel(it, row)).map(it => it.label).join("; ")
    }
  }
}

test "no two targets have the same label, whatever they're named" {
  names: List<Name> = ["L", "L", "L #1", "start cross", "a & b", "a + b", "a; b"]
  var design = Design(bench, 8)
  for name in names { _ = design.add(name, :word(:pixels(48)), 0) }

  expect Set.of(exported(design).map(row => row.label)).size == 8
  expect exported(design)[..8].map(row => row.label).sorted()
    == ["L #1", "L #1 #3", "L #2", "a + b", "a + b #5", "a, b #7", "start cross", "start cross #4"]
}

test "a list of overlaps can be split into its labels, whatever the items are named" {
  name: Name = each("salt & pepper", "wait; go", "and &")
  var design = Design(bench, 0.5)
  _ = design.add(name, :word(:pixels(48)), 0)
  rows = exported(design)
  expect rows[1].name == name
  expect rows[0].overlaps_with.split_text("; ").list() == [rows[1].label[..]]

  pairs = table_in(:trials, design)[1][2]
  expect not pairs.contains("; ")
  expect pairs.split_text(" & ").list() == ["start cross", rows[1].label[..]]
}

test "a stray space in a name doesn't put an overlap down to another item" {
  var design = Design(bench, 8)
  design.add_ring(0.5)
  _ = design.add("cat", :box(:pixels(100), :pixels(100)), 0)
  _ = design.add("cat ", :word(:pixels(48)), 1)

  // Only the word is near the cross. Many programs trim the cells that they read.
  rows = exported(design)[..3]
  blamed = rows.filter(row => row.label.trim() == rows[0].overlaps_with.trim())
  expect blamed.map(row => row.position) == [2]
}

test "a word that covers the cross and a box is reported with both" {
  var design = Design(bench, 2)
  _ = design.add("candle", :word(:pixels(132)), 0)
  _ = design.add("pear", :box(:pixels(20), :pixels(20)), 0)
  design.move(1, Place { ring: 0, direction: 90 })
  expect Export.trials.contents(design).lines() == [
    "rotation,position_1,position_2,overlaps,label_1,label_2",
    "1,candle,pear,start cross & candle; candle & pear,candle,pear",
    "2,pear,candle,start cross & candle; pear & candle,pear,candle",
  ]

  // Its center is 2000 tan(2°) = 70 pixels to the right, and it spans atan(268 / 2000) +
  // atan(128 / 2000).
  expect Export.regions.contents(design).lines()[2]
    == "1,1,candle,candle,word,872,534,1268,666,872,534,1268,666,110,2.00,11.29,3.78,false,"
      + "start cross; pear"
}

test "the trial list has every overlap of every rotation" (setup: Setup, sketches: [Sketch; 5]) {
  var design = sketched(setup, sketches)
  design.equal_regions = each(false, true)
  trials = table_in(:trials, design)
  expect trials.size == 6
  for rotation in 1..=5 {
    rows = exported(design).filter(row => row.rotation == rotation)
    var pairs = List<Text>()
    for later in rows {
      for earlier in rows[..later.position] {
        if share_a_pixel(earlier, later) { pairs.push("{earlier.label} & {later.label}") }
      }
    }

    (names, labels) = (rows[1..].map(row => row.name), rows[1..].map(row => row.label))
    expect trials[rotation] == ["{rotation}"] + names + [pairs.join("; ")] + labels
  }
}

test "the trial list tells apart two items of one name" {
  var design = Design(bench, 8)
  _ = design.add("candle", :box(:pixels(100), :pixels(100)), 0)
  _ = design.add("candle", :word(:pixels(48)), 0)
  expect Export.trials.contents(design).lines() == [
    "rotation,position_1,position_2,overlaps,label_1,label_2",
    "1,candle,candle,,candle #1,candle #2",
    "2,candle,candle,,candle #2,candle #1",
  ]
}

data WithSetup is Json { setup: Setup }

test "the JSON has the setup and every row of the CSV" (setup: Setup, sketches: [Sketch; 5]) {
  var design = sketched(setup, sketches)
  design.equal_regions = each(false, true)
  file = json.parse(Export.regions_json.contents(design))
  expect file.root().decode<WithSetup>().setup == setup

  rows = lines_from_json(design)
  expect rows.size == 30 and rows == table_in(:regions, design)[1..]
}
