// These read the exported files back, as an experiment's script would.
import csv
import json
import ./design { Design }
import ./exports { Export }

pub fn table_in(file: Export, design: Design) -> List<List<Text>> {
  csv.rows(file.contents(design), ',')
}

// A line of regions.csv.
pub data Row is csv.Csv {
  rotation: Int,
  position: Int,
  label: Text,
  name: Text,
  left: Int,
  top: Int,
  right: Int,
  bottom: Int,
  region_left: Int,
  region_top: Int,
  region_right: Int,
  region_bottom: Int,
  font_px: Int?,
  off_screen: Bool,
  overlaps_with: Text,
}

pub fn exported(design: Design) -> List<Row> {
  csv.decode<Row>(Export.regions.contents(design), ',')
}

pub fn share_a_pixel(a: Row, b: Row) -> Bool {
  max(a.region_left, b.region_left) < min(a.region_right, b.region_right)
    and max(a.region_top, b.region_top) < min(a.region_bottom, b.region_bottom)
}

// Writes the targets in regions.json as the lines that regions.csv should have under its heading.
pub fn lines_from_json(design: Design) -> List<List<Text>> {
  file = json.parse(Export.regions_json.contents(design))
  if design.sets is none { return lines_from_rotations(file.at("rotations"), none) }

  var lines = List<List<Text>>()
  for set in file.at("sets").items() {
    lines += lines_from_rotations(set.at("rotations"), Text(set.at("set").text()))
  }

  lines
}

fn lines_from_rotations(rotations: json.Node, set_name: Text?) -> List<List<Text>> {
  var lines = List<List<Text>>()
  for rotation in rotations.items() {
    for target in rotation.at("targets").items() {
      cells = cells_from_target(rotation.at("rotation").int(), target)
      lines.push(match set_name {
        some(name) => [name] + cells + [Text(target.at("role").text())]
        none => cells
      })
    }
  }

  lines
}

fn cells_from_target(rotation: Int, target: json.Node) -> List<Text> {
  var cells: List<Text> = ["{rotation}", "{target.at("position").int()}"]
  for name in ["label", "name", "kind"] { cells.push(target.at(name).text()) }

  for rect in ["stimulus", "region"] {
    for edge in ["left", "top", "right", "bottom"] {
      cells.push("{target.at(rect).at(edge).int()}")
    }
  }

  cells.push(target.at("font_px").opt_int().map(size => "{size}") else "")
  for name in ["eccentricity_deg", "width_deg", "height_deg"] {
    cells.push(target.at(name).float().to_fixed(2))
  }

  cells.push("{target.at("off_screen").bool()}")
  cells + [target.at("overlaps_with").decode<List<Text>>().join("; ")]
}
