// What the exported files hold while there are stimulus sets. They go by set, and then as usual.
import json { Json }
import ./design { Design }
import ./exports {
  ReportedRotation, is_region_line, is_trial_line, numbered_columns, region_cells, region_columns,
  report, trial_cells, trial_columns,
}
import ./layout
import ./lists { rotation_lists }
import ./measurement { Measurement }
import ./roles { roles_by_rotation, rows_in_set }
import ./sets { Sets }
import ./setup { Setup }

pub fn region_table(design: Design, sets: Sets) -> List<List<Text>> {
  proved require design.sets == sets

  var lines: List<List<Text>> = [["set"] + region_columns + ["role"]]
  for set, name in sets.names { lines += region_lines(name, rows_in_set(design, set)) }

  lines
}

fn region_lines(set_name: Text, rotations: [List<Measurement>]) -> List<List<Text>> {
  var lines = List<List<Text>>()
  for index, rows in rotations {
    for row in rows {
      role = row.role else panic("a row in a set has a role")
      lines.push([set_name] + region_cells(index + 1, row) + [role])
    }
  }

  lines
}

pub fn trial_table(design: Design, sets: Sets) -> List<List<Text>> {
  proved require design.sets == sets

  var lines: List<List<Text>> = [set_trial_columns(design.items.size)]
  for set in 0..sets.names.size { lines += trial_lines(design, sets, set) }

  lines
}

pub fn list_table(design: Design, sets: Sets) -> List<List<Text>> {
  proved require design.sets == sets

  trials = List.filled_by(sets.names.size, set => trial_lines(design, sets, set))
  var lines: List<List<Text>> = [["list"] + set_trial_columns(design.items.size)]
  for list, rotations in rotation_lists(design.items.size, sets.names.size) {
    for set, rotation in rotations { lines.push(["{list + 1}"] + trials[set][rotation]) }
  }

  lines
}

fn set_trial_columns(count: Size) -> List<Text> {
  ["set"] + trial_columns(count) + numbered_columns("role", count)
}

// Returns a line for each rotation of one set.
fn trial_lines(design: Design, sets: Sets, set: Size) -> List<List<Text>> {
  proved require design.sets == sets and set < sets.names.size

  (layouts, roles) = (layout.layouts(design.variant(set)), roles_by_rotation(design))
  List.filled_by(
    layouts.size,
    index => [Text(sets.names[set])] + trial_cells(index + 1, layouts[index]) + roles[index][1..],
  )
}

pub data StudyReport is Json { setup: Setup, sets: List<ReportedSet> }
pub data ReportedSet { set: Text, rotations: List<ReportedRotation> }

pub fn study_report(design: Design, sets: Sets) -> StudyReport {
  proved require design.sets == sets

  reported = List.filled_by(sets.names.size, set => ReportedSet {
    set: sets.names[set],
    rotations: report(design.setup, rows_in_set(design, set)).rotations,
  })

  StudyReport { setup: design.setup, sets: reported }
}
