// The files that an experiment's script and its analysis read.
import csv
import json { Json }
import ./design { Design }
import ./full_set { rows_by_rotation }
import ./layout { Layout }
import ./measurement { Measurement }
import ./pixels { Rect }
import ./setup { Setup }

pub table Export | label: Str   | file_name: Str {
  regions        | "Regions"    | "regions.csv"
  trials         | "Trial list" | "trials.csv"
  everything     | "JSON"       | "regions.json"
}

pub fn Export.contents(self, design: Design) -> Text {
  match self {
    :regions => regions_csv(design)
    :trials => trials_csv(layout.layouts(design))
    :everything => regions_json(design)
  }
}

const region_columns: List<Text> = [
  "rotation", "position", "label", "name", "kind", "left", "top", "right", "bottom",
  "region_left", "region_top", "region_right", "region_bottom", "font_px", "eccentricity_deg",
  "width_deg", "height_deg", "off_screen", "overlaps_with",
]

fn regions_csv(design: Design) -> Text {
  var file = csv_writer()
  file.write_row(region_columns)
  for index, rows in rows_by_rotation(design) {
    for row in rows { file.write_row(region_cells(index + 1, row)) }
  }

  file.take_text()
}

fn region_cells(rotation: Int, row: Measurement) -> List<Text> {
  var cells: List<Text> = ["{rotation}", "{row.position}", row.label, row.name, row.kind.name]
  cells += edges(row.stimulus) + edges(row.region)
  cells.push(row.font_px.map(size => "{size}") else "")
  cells += ["{row.eccentricity_deg}", "{row.width_deg}", "{row.height_deg}"]
  cells + ["{row.off_screen}", row.overlaps_with.join("; ")]
}

fn edges(rect: Rect) -> List<Text> {
  ["{rect.left}", "{rect.top}", "{rect.right}", "{rect.bottom}"]
}

fn trials_csv(layouts: [Layout]) -> Text {
  var file = csv_writer()
  positions = List.filled_by(layouts.size, index => "position_{index + 1}")
  file.write_row(["rotation"] + positions + ["overlaps"])
  for index, shown in layouts {
    file.write_cell("{index + 1}")
    for target in shown.targets { file.write_cell(target.item?.name else continue) }
    file.write_cell(
      shown.overlaps.map(((a, b)) => "{shown.label(a)} & {shown.label(b)}").join("; ")
    )
    file.end_row()
  }

  file.take_text()
}

// A writer for spreadsheets would put a quote before a word such as "-ing", and the experiment
// would then show it.
fn csv_writer() -> csv.Writer { csv.Writer.for_programs(',', line_ending: :lf) }

data Report is Json { setup: Setup, rotations: List<ReportedRotation> }
data ReportedRotation { rotation: Int, targets: List<Measurement> }

fn regions_json(design: Design) -> Text {
  var report = Report { setup: design.setup, rotations: [] }
  for index, rows in rows_by_rotation(design) {
    report.rotations.push(ReportedRotation { rotation: index + 1, targets: rows })
  }

  json.pretty(json.encode(report))
}
