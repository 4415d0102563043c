// These read the exported files, with equal regions off and on.
import csv
import json
import ./design { Design }
import ./examples { Example }
import ./export_helpers { Row, exported, lines_from_json, table_in }
import ./exports { Export }
import ./helpers { Sketch, beaker_to_ox, on_diagonals, sketched, with_equal_regions, with_table }
import ./item { Place, Shape }
import ./setup { Setup }

fn Row.size(self) -> (Int, Int) { (@region_right - @region_left, @region_bottom - @region_top) }

fn Row.text(self) -> Text {
  "{@name} {@region_left} {@region_top} {@region_right} {@region_bottom}"
}

fn regions_in(design: Design, rotation: Int) -> List<Text> {
  exported(design).filter(row => row.rotation == rotation).map(row => row.text())
}

fn item_sizes(rows: [Row]) -> List<(Int, Int)> {
  rows.filter(row => row.position > 0).map(row => row.size())
}

test "four words get the region of the widest, in both files" {
  (off, on) = (beaker_to_ox(9), with_equal_regions(beaker_to_ox(9)))
  expect regions_in(off, 1) == [
    "+ 891 471 1030 609",
    "beaker 1072 179 1383 370",
    "beetle 1072 710 1383 901",
    "speaker 521 710 863 901",
    "ox 599 179 790 370",
  ]
  expect regions_in(on, 1) == [
    "+ 891 471 1030 609",
    "beaker 1057 179 1399 370",
    "beetle 1057 710 1399 901",
    "speaker 521 710 863 901",
    "ox 524 179 866 370",
  ]
  for design in [off, on] {
    expect lines_from_json(design) == table_in(:regions, design)[1..]
  }

  expect item_sizes(exported(on)) == List.filled(16, (342, 191))
  expect Export.regions.contents(on).lines()[5]
    == "1,4,ox,ox,word,667,247,727,307,524,179,866,370,50,9.00,1.44,1.44,false,"
}

test "one item may give the width and another the height, and each rotation has its own size" {
  var design = with_equal_regions(Design(Setup {}, 9))
  _ = design.add("candlestick", :word(:pixels(40)), 0)
  _ = design.add("candle", :box(:pixels(100), :pixels(201)), 0)
  design.move(2, Place { ring: 0, direction: 90 })
  expect item_sizes(exported(design)) == [(344, 325), (344, 325), (359, 339), (359, 339)]
  expect regions_in(design, 1)[1..] == ["candlestick 788 3 1132 328", "candle 1164 378 1508 703"]
  expect regions_in(design, 2)[1..] == ["candle 781 -6 1140 333", "candlestick 1158 371 1517 710"]
}

test "a region grows past the screen's edge, and its item is still on the screen" {
  var off = Design(Setup {}, 5)
  off.add_ring(18)
  _ = off.add("caterpillar", :word(:pixels(60)), 0)
  _ = off.add("ox", :word(:pixels(60)), 1)
  off.move(2, Place { ring: 1, direction: 270 })
  on = with_equal_regions(off)
  expect regions_in(off, 1)[1..] == ["caterpillar 731 239 1189 426", "ox 80 449 306 631"]
  expect regions_in(on, 1)[1..] == ["caterpillar 731 239 1189 426", "ox -36 447 422 634"]
  expect not exported(on)[2].off_screen
}

test "each set has its own size" {
  table = """
    set,target,cohort,rhyme,unrelated,target width
    s1,beaker,beetle,speaker,ox,
    s2,HAMMER,ham,clam,pear,445
    """
  roles = on_diagonals(["target", "cohort", "rhyme", "unrelated"], 9)
  design = with_equal_regions(with_table(roles, table))
  rows = exported(design)
  expect rows[..20].map(row => row.text())
    == exported(with_equal_regions(beaker_to_ox(9))).map(row => row.text())
  expect item_sizes(rows[20..]) == List.filled(16, (355, 191))
  expect rows[22].text() == "ham 1049 710 1404 901"
  expect lines_from_json(design) == table_in(:regions, design)[1..]
}

test "a lone item, and regions that are already equal, stay as they are" {
  var lone = Design(Setup {}, 9)
  _ = lone.add("ox", :word(:pixels(60)), 0)
  lone.move(1, Place { ring: 0, direction: 90 })
  expect regions_in(lone, 1)[1] == "ox 1235 450 1434 630"

  pictures = Example.visual_world.design(Setup {})
  expect item_sizes(exported(pictures)) == List.filled(16, (392, 392))
  for design in [lone, pictures, Example.empty.design(Setup {})] {
    for file in exports.offered(design) {
      expect file.contents(with_equal_regions(design)) == file.contents(design)
    }
  }
}

test "the cross doesn't count toward the size, even when its region is the largest" {
  var design = Design(Setup {}, 5)
  for _ in 0..2 { _ = design.add("dot", :box(:pixels(2), :pixels(2)), 0) }

  sizes = exported(with_equal_regions(design)).map(row => row.size())
  expect sizes[0] == (139, 138) and sizes[1] == sizes[2] and sizes[1].0 < 139 and sizes[1].1 < 138
}

test "an overlap that only the grown regions have is in every file" {
  // The regions are under 330 pixels apart, center to center, and that of "speaker" is 335 wide.
  (off, on) = (beaker_to_ox(5.5), with_equal_regions(beaker_to_ox(5.5)))
  expect exported(off).all(row => row.overlaps_with == "")
  expect exported(on)[..5].map(row => row.overlaps_with)
    == ["", "ox", "speaker", "beetle", "beaker"]

  ox = json.parse(Export.regions_json.contents(on)).at("rotations").item(0).at("targets").item(4)
  expect ox.at("overlaps_with").decode<List<Text>>() == ["beaker"]

  both = ",beetle & speaker; beaker & ox,"
  expect Export.trials.contents(on).lines()[1].contains(both)
  expect Export.lists.contents(with_table(on, "set\ns1")).lines()[1].contains(both)
}

// The rule for equal regions, worked out from the rows that a rotation has with the switch off.
fn padded(row: Row, all: [Row]) -> Row {
  if row.position == 0 { return row }
  var across = 0, down = 0
  for (width, height) in item_sizes(all.filter(it => it.rotation == row.rotation)) {
    across = max(across, width - row.size().0)
    down = max(down, height - row.size().1)
  }

  Row {
    ..row,
    region_left: row.region_left - across.floor_div(2),
    region_top: row.region_top - down.floor_div(2),
    region_right: row.region_right + across.ceil_div(2),
    region_bottom: row.region_bottom + down.ceil_div(2),
  }
}

test "the file has what padding it by hand would give, and nothing else changes" (
  setup: Setup,
  sketches: [Sketch; 4],
) {
  off = sketched(setup, sketches)
  on = with_equal_regions(off)
  rows = exported(off)
  expect exported(on).map(row => row.text()) == rows.map(row => padded(row, rows).text())

  (before, after) = (Export.regions.contents(off), Export.regions.contents(on))
  expect after.lines()[0] == before.lines()[0]
  expect csv.rows(after, ',').map(line => line[..9] + line[13..18])
    == csv.rows(before, ',').map(line => line[..9] + line[13..18])
}
