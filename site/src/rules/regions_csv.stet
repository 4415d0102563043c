// The cells of regions.csv, which has a line for each target in each rotation.
import ./design { Design }
import ./measurement { Measurement }
import ./pixels { Rect }
import ./roles { rows_in_set }
import ./variants { name_of_set, variant_count }

// To add a column, put its heading here, its value in `row_cells`, and its place in the spec,
// `are_row_cells`.
const row_headings: List<Text> = [
  "rotation", "position", "label", "name", "kind", "left", "top", "right", "bottom",
  "region_left", "region_top", "region_right", "region_bottom", "font_px", "eccentricity_deg",
  "width_deg", "height_deg", "off_screen", "overlaps_with",
]

fn row_cells(rotation: Int, row: Measurement) -> List<Text> {
  claim are_row_cells(result, rotation, row) and result.size == row_headings.size

  var cells: List<Text> = ["{rotation}", "{row.position}", row.label, row.name, row.kind.name]
  cells += edges(row.stimulus) + edges(row.region)
  cells.push(row.font_px.map(size => "{size}") else "")
  cells += ["{row.eccentricity_deg}", "{row.width_deg}", "{row.height_deg}"]
  cells + ["{row.off_screen}", row.overlaps_with.join("; ")]
}

fn edges(rect: Rect) -> List<Text> {
  ["{rect.left}", "{rect.top}", "{rect.right}", "{rect.bottom}"]
}

// A cell whose name starts with _ is only tested.
spec fn are_row_cells(cells: [Text], rotation: Int, row: Measurement) -> Bool {
  [
    rotation_number, position, label, name, _kind, left, top, right, bottom,
    region_left, region_top, region_right, region_bottom, font_px, _eccentricity_deg,
    _width_deg, _height_deg, _off_screen, overlaps_with,
  ] = cells else return false

  rotation_number.to_int() == rotation
    and position.to_int() == row.position
    and label == row.label
    and name == row.name
    and are_edges(left, top, right, bottom, row.stimulus)
    and are_edges(region_left, region_top, region_right, region_bottom, row.region)
    and font_px.to_int() == row.font_px
    and overlaps_with == row.overlaps_with.join("; ")
}

// Each edge reads as a whole number.
spec fn are_edges(left: Str, top: Str, right: Str, bottom: Str, rect: Rect) -> Bool {
  left.to_int() == rect.left
    and top.to_int() == rect.top
    and right.to_int() == rect.right
    and bottom.to_int() == rect.bottom
}

pub fn region_table(design: Design) -> List<List<Text>> {
  // After the heading, there's a line for every row of every rotation of every set, and no other.
  spec count = design.items.size
  claim result.size == 1 + variant_count(design) * (count * (count + 1))
  claim every set in 0..variant_count(design) {
    every line in region_lines(name_of_set(design, set), rows_in_set(design, set)) {
      result.has(line)
    }
  }

  claim if design.sets is none { result[0] == row_headings }
  claim every line in result { line.size == column_count(design.sets is not none) }

  var lines: List<List<Text>> = [region_headings(design)]
  for set in 0..variant_count(design) {
    invariant lines.size > 0 and if design.sets is none { lines[0] == row_headings }

    lines += region_lines(name_of_set(design, set), rows_in_set(design, set))
  }

  lines
}

// Sets add two columns, `set` and `role`.
spec fn column_count(has_sets: Bool) -> Int {
  row_headings.size + if has_sets { 2 } else { 0 }
}

fn region_headings(design: Design) -> List<Text> {
  claim result.size == column_count(design.sets is not none)
  claim if design.sets is none { result == row_headings }

  if design.sets is none { row_headings } else { ["set"] + row_headings + ["role"] }
}

fn region_lines(set_name: Text?, rotations: [List<Measurement>]) -> List<List<Text>> {
  claim result.size == rotations.sum(rows => rows.size)
  claim every index, rows in rotations {
    every row in rows {
      any line in result { is_region_line(line, set_name, index + 1, row) }
    }
  }

  claim every line in result { line.size == column_count(set_name is not none) }

  var lines = List<List<Text>>()
  for index, rows in rotations {
    for row in rows { lines.push(region_line(set_name, index + 1, row)) }
  }

  lines
}

fn region_line(set_name: Text?, rotation: Int, row: Measurement) -> List<Text> {
  claim is_region_line(result, set_name, rotation, row)

  cells = row_cells(rotation, row)
  name = set_name else return cells
  [name] + cells + [row.role else panic("a row in a set has a role")]
}

// In a set, the row's cells come between the set's name and the row's role.
spec fn is_region_line(line: [Text], set_name: Text?, rotation: Int, row: Measurement) -> Bool {
  if set_name is none { return are_row_cells(line, rotation, row) }
  [name, .., role] = line else return false
  set_name == name and are_row_cells(line[1..line.size - 1], rotation, row) and row.role == role
}
