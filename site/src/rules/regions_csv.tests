import ./export_helpers { exported, share_a_pixel }
import ./exports { Export }
import ./helpers { Sketch, bench, four_words, sketched, study, with_width }
import ./item { Name, Place, WordWidth, usual_word }
import ./setup { Setup }

test "the file itself keeps the rules" (setup: Setup, sketches: [Sketch; 5]) {
  var design = sketched(setup, sketches)
  design.equal_regions = each(false, true)
  rows = exported(design)
  for row in rows {
    others = rows.filter(it => it.rotation == row.rotation and it.position != row.position)
    overlapping = others.filter(it => share_a_pixel(it, row))
    expect row.overlaps_with == overlapping.map(it => it.label).join("; ")
  }

  for item in design.items {
    for position in 1..=5 {
      expect rows.count(row => row.name == item.name and row.position == position) == 1
    }
  }
}

test "a word is exported as it was typed, with its font's size" {
  name: Name = each("-ing", `say "a, b"`, "蜡烛")
  var design = Design(bench, 8)
  _ = design.add(name, :word(:pixels(48)), 0)
  expect exported(design)[1].name == name and exported(design)[1].font_px == 40
}

test "an entered width is scaled to the font size of each position" {
  var design = Design(Setup {}, 12)
  for name in ["WOMAN", "cat"] { _ = design.add(name, usual_word, 0) }

  design.move(2, Place { ring: 0, direction: 90 })
  rows = exported(with_width(design, 1, 395))
  expect rows
      .filter(row => row.name == "WOMAN")
      .map(row => (row.font_px else 0, row.left, row.top, row.right, row.bottom))
    == [(53, 855, 9, 1065, 73), (52, 1357, 509, 1563, 572)]
  expect rows.filter(row => row.name == "cat").map(row => row.right - row.left) == [95, 96]
}

test "the file has room for each entered width, and reports its overlaps" (
  setup: Setup,
  words: [(Sketch, WordWidth); 4],
) {
  var design = sketched(setup, words.map(word => Sketch { ..word.0, is_word: true }))
  for index, (_, entry) in words { design = with_width(design, index + 1, entry) }

  rows = exported(design)
  for index, (_, entry) in words {
    own = rows.filter(row => row.name == "item {index}")
    expect own.size == 4
    for row in own {
      needed = F64(entry * try row.font_px) / 100.0
      expect F64(row.right - row.left) == max(needed.ceil(), 1.0)
      expect row.region_left <= row.left and row.right <= row.region_right
      others = rows.filter(it => it.rotation == row.rotation and it.position != row.position)
      expect row.overlaps_with
        == others.filter(it => share_a_pixel(it, row)).map(it => it.label).join("; ")
    }
  }
}

test "no two targets have the same label, whatever they're named" {
  names: List<Name> = ["L", "L", "L #1", "start cross", "a & b", "a + b", "a; b"]
  var design = Design(bench, 8)
  for name in names { _ = design.add(name, :word(:pixels(48)), 0) }

  expect Set.of(exported(design).map(row => row.label)).size == 8
  expect exported(design)[..8].map(row => row.label).sorted()
    == ["L #1", "L #1 #3", "L #2", "a + b", "a + b #5", "a, b #7", "start cross", "start cross #4"]
}

test "a stray space in a name doesn't put an overlap down to another item" {
  var design = Design(bench, 8)
  design.add_ring(0.5)
  _ = design.add("cat", :box(:pixels(100), :pixels(100)), 0)
  _ = design.add("cat ", :word(:pixels(48)), 1)

  // Only the word is near the cross. Many programs trim the cells that they read.
  rows = exported(design)[..3]
  blamed = rows.filter(row => row.label.trim() == rows[0].overlaps_with.trim())
  expect blamed.map(row => row.position) == [2]
}

test "regions.csv has the set first and the role last" {
  lines = Export.regions.contents(study()).lines().map(line => Text(line))
  expect lines.size == 101
  expect lines[0] == "set,{Export.regions.contents(four_words()).lines()[0]},role"
  expect lines[61].starts_with("s4,1,0,start cross,+,") and lines[61].ends_with(",start cross")
  expect lines[62]
    == "s4,1,1,HAMMER,HAMMER,word,1023,336,1246,396,965,271,1314,457,50,5.99,5.39,1.45,false,"
      + "telescope,target"
}
