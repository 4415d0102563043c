// The files that an experiment's script and its analysis read.
import csv
import json { Json }
import ./design { Design }
import ./full_set { rows_by_rotation }
import ./layout { Layout }
import ./measurement { Measurement }
import ./pixels { Rect }
import ./set_exports
import ./setup { Setup }

pub table Export | label: Str   | file_name: Str {
  regions        | "Regions"    | "regions.csv"
  trials         | "Trial list" | "trials.csv"
  lists          | "Lists"      | "lists.csv"
  everything     | "JSON"       | "regions.json"
}

pub fn offered(design: Design) -> List<Export> {
  Export.all.filter(file => file != :lists or design.sets is not none)
}

pub fn Export.contents(self, design: Design) -> Text {
  require self != :lists or design.sets is not none

  // Each file reads back as the whole of its table or its report.
  claim if design.sets is none {
    match self {
      :regions => reads_as(result, region_table(rows_by_rotation(design)))
      :trials => reads_as(result, trial_table(layout.layouts(design)))
      :lists => false
      :everything => json.means(result, report(design.setup, rows_by_rotation(design)))
    }
  }

  claim if design.sets is some(sets) {
    match self {
      :regions => reads_as(result, set_exports.region_table(design, sets))
      :trials => reads_as(result, set_exports.trial_table(design, sets))
      :lists => reads_as(result, set_exports.list_table(design, sets))
      :everything => json.means(result, set_exports.study_report(design, sets))
    }
  }

  if design.sets is some(sets) {
    return match self {
      :regions => csv_text(set_exports.region_table(design, sets))
      :trials => csv_text(set_exports.trial_table(design, sets))
      :lists => csv_text(set_exports.list_table(design, sets))
      :everything => json.pretty(json.encode(set_exports.study_report(design, sets)))
    }
  }

  match self {
    :regions => csv_text(region_table(rows_by_rotation(design)))
    :trials => csv_text(trial_table(layout.layouts(design)))
    :lists => panic("only a design with sets has lists")
    :everything => json.pretty(json.encode(report(design.setup, rows_by_rotation(design))))
  }
}

pub const region_columns: List<Text> = [
  "rotation", "position", "label", "name", "kind", "left", "top", "right", "bottom",
  "region_left", "region_top", "region_right", "region_bottom", "font_px", "eccentricity_deg",
  "width_deg", "height_deg", "off_screen", "overlaps_with",
]

fn region_table(rotations: [List<Measurement>]) -> List<List<Text>> {
  // After the heading, there's a line for every row of every rotation, and no other.
  claim result.size == 1 + rotations.sum(rows => rows.size) and result[0] == region_columns
  claim every index, rows in rotations {
    every row in rows {
      any line in result { is_region_line(line, index + 1, row) }
    }
  }

  claim every line in result { line.size == region_columns.size }

  var lines: List<List<Text>> = [region_columns]
  for index, rows in rotations {
    for row in rows { lines.push(region_cells(index + 1, row)) }
  }

  lines
}

pub spec fn is_region_line(line: [Text], rotation: Int, row: Measurement) -> Bool {
  line.size == 19
    and line[0].to_int() == rotation
    and line[1].to_int() == row.position
    and line[2] == row.label
    and line[3] == row.name
    and are_edges(line[5..9], row.stimulus)
    and are_edges(line[9..13], row.region)
    and line[13].to_int() == row.font_px
    and line[18] == row.overlaps_with.join("; ")
}

// Each edge reads as a whole number.
spec fn are_edges(cells: [Text], rect: Rect) -> Bool {
  cells.size == 4
    and cells[0].to_int() == rect.left
    and cells[1].to_int() == rect.top
    and cells[2].to_int() == rect.right
    and cells[3].to_int() == rect.bottom
}

pub fn region_cells(rotation: Int, row: Measurement) -> List<Text> {
  claim is_region_line(result, rotation, row)

  var cells: List<Text> = ["{rotation}", "{row.position}", row.label, row.name, row.kind.name]
  cells += edges(row.stimulus) + edges(row.region)
  cells.push(row.font_px.map(size => "{size}") else "")
  cells += ["{row.eccentricity_deg}", "{row.width_deg}", "{row.height_deg}"]
  cells + ["{row.off_screen}", row.overlaps_with.join("; ")]
}

fn edges(rect: Rect) -> List<Text> {
  ["{rect.left}", "{rect.top}", "{rect.right}", "{rect.bottom}"]
}

fn trial_table(layouts: [Layout]) -> List<List<Text>> {
  claim result.size == 1 + layouts.size and every line in result { line.size > 0 }
  claim every index, shown in layouts { is_trial_line(result[index + 1], index + 1, shown) }

  var lines: List<List<Text>> = [trial_columns(layouts.size)]
  for index, shown in layouts { lines.push(trial_cells(index + 1, shown)) }

  lines
}

pub fn trial_columns(count: Size) -> List<Text> {
  ["rotation"]
    + numbered_columns("position", count)
    + ["overlaps"]
    + numbered_columns("label", count)
}

pub fn numbered_columns(name: Str, count: Size) -> List<Text> {
  List.filled_by(count, index => "{name}_{index + 1}")
}

// A line has the name in each position, all of the rotation's overlaps, and then the label in each
// position. Only a label stands for just one item.
pub spec fn is_trial_line(line: [Text], rotation: Int, shown: Layout) -> Bool {
  count = shown.targets.size
  line.size == 2 * count
    and line[0].to_int() == rotation
    and (every at in 1..count { shown.targets[at].item?.name == line[at] })
    and line[count] == named_overlaps(shown).join("; ")
    and every at in 1..count { line[count + at] == shown.label(at) }
}

pub fn trial_cells(rotation: Int, shown: Layout) -> List<Text> {
  claim is_trial_line(result, rotation, shown)

  var cells: List<Text> = ["{rotation}"]
  for at, target in shown.targets {
    invariant cells.size == max(at, 1) and cells[0] == "{rotation}"
    invariant every done in 1..at { shown.targets[done].item?.name == cells[done] }

    cells.push(target.item?.name else continue)
  }

  labels = List.filled_by(shown.targets.size - 1, index => shown.label(index + 1))
  cells + [named_overlaps(shown).join("; ")] + labels
}

fn named_overlaps(shown: Layout) -> List<Text> {
  claim result.size == shown.overlaps.size
  claim every index, (a, b) in shown.overlaps {
    result[index] == "{shown.label(a)} & {shown.label(b)}"
  }

  shown.overlaps.map(((a, b)) => "{shown.label(a)} & {shown.label(b)}")
}

spec fn reads_as(text: Str, lines: [List<Text>]) -> Bool {
  csv.is_written_table(text, lines, ',', false)
}

fn csv_text(lines: [List<Text>]) -> Text {
  proved require every line in lines { line.size > 0 }
  claim reads_as(result, lines)

  // A writer for spreadsheets would put a quote before a word such as "-ing", and the experiment
  // would then show it.
  var file = csv.Writer.for_programs(',', line_ending: :lf)
  for done, line in lines {
    // What's been written so far reads back as the lines that are done.
    invariant csv.is_written_table(file.pending_text(), lines[..done], ',', false)

    spec before = file.pending_text()
    file.write_row(line)
    proof csv.written_table_grows(file.pending_text(), before, lines, done, file)
  }

  file.take_text()
}

pub data Report is Json { setup: Setup, rotations: List<ReportedRotation> }
pub data ReportedRotation { rotation: Int, targets: List<Measurement> }

pub fn report(setup: Setup, rotations: [List<Measurement>]) -> Report {
  claim result.setup == setup and result.rotations.size == rotations.size
  claim every index, reported in result.rotations {
    reported.rotation == index + 1 and reported.targets == rotations[index]
  }

  var numbered = List<ReportedRotation>()
  for index, targets in rotations {
    numbered.push(ReportedRotation { rotation: index + 1, targets })
  }

  Report { setup, rotations: numbered }
}
