import ./helpers { Sketch, bench, sketched }
import ./item { Name }

data Row is csv.Csv {
  rotation: Int,
  position: Int,
  label: Text,
  name: Text,
  region_left: Int,
  region_top: Int,
  region_right: Int,
  region_bottom: Int,
  font_px: Int?,
  overlaps_with: Text,
}

fn exported(design: Design) -> List<Row> { csv.decode<Row>(Export.regions.contents(design), ',') }

fn share_a_pixel(a: Row, b: Row) -> Bool {
  max(a.region_left, b.region_left) < min(a.region_right, b.region_right)
    and max(a.region_top, b.region_top) < min(a.region_bottom, b.region_bottom)
}

test "the file itself keeps the rules" (setup: Setup, sketches: [Sketch; 5]) {
  design = sketched(setup, sketches)
  rows = exported(design)
  for row in rows {
    others = rows.filter(it => it.rotation == row.rotation and it.position != row.position)
    overlapping = others.filter(it => share_a_pixel(it, row))
    expect row.overlaps_with == overlapping.map(it => it.label).join("; ")
  }

  for item in design.items {
    for position in 1..=5 {
      expect rows.count(row => row.name == item.name and row.position == position) == 1
    }
  }
}

test "a word is exported as it was typed, with its font's size" {
  name: Name = each("-ing", `say "a, b"`, "蜡烛")
  var design = Design(bench, 8)
  _ = design.add(name, :word(:pixels(48)), 0)
  expect exported(design)[1].name == name and exported(design)[1].font_px == 40
}

test "no two targets have the same label, whatever they're named" {
  names: List<Name> = ["L", "L", "L #1", "start cross"]
  var design = Design(bench, 8)
  for name in names { _ = design.add(name, :word(:pixels(48)), 0) }

  expect Set.of(exported(design).map(row => row.label)).size == 5
}
