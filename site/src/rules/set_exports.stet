// What the exported files hold while there are stimulus sets. They go by set, and then as usual.
import json { Json }
import ./design { Design }
import ./exports {
  ReportedRotation, is_region_line, is_trial_line, numbered_columns, region_cells, region_columns,
  report, trial_cells, trial_columns,
}
import ./layout
import ./lists { rotation_lists }
import ./measurement { Measurement }
import ./roles { roles_by_rotation, rows_in_set }
import ./sets { Sets }
import ./setup { Setup }

pub fn region_table(design: Design, sets: Sets) -> List<List<Text>> {
  proved require design.sets == sets

  // After the heading, there's a line for every row of every rotation of every set, and no other.
  spec count = design.items.size
  claim result.size == 1 + sets.names.size * (count * (count + 1))
  claim every set, name in sets.names {
    every line in region_lines(name, rows_in_set(design, set)) { result.has(line) }
  }

  claim every line in result { line.size > 0 }

  var lines: List<List<Text>> = [["set"] + region_columns + ["role"]]
  for set, name in sets.names { lines += region_lines(name, rows_in_set(design, set)) }

  lines
}

fn region_lines(set_name: Text, rotations: [List<Measurement>]) -> List<List<Text>> {
  claim result.size == rotations.sum(rows => rows.size)
  claim every index, rows in rotations {
    every row in rows {
      any line in result { is_set_region_line(line, set_name, index + 1, row) }
    }
  }

  claim every line in result { line.size > 0 }

  var lines = List<List<Text>>()
  for index, rows in rotations {
    for row in rows { lines.push(set_region_cells(set_name, index + 1, row)) }
  }

  lines
}

spec fn is_set_region_line(line: [Text], set_name: Text, rotation: Int, row: Measurement) -> Bool {
  line.size == 21
    and line[0] == set_name
    and is_region_line(line[1..20], rotation, row)
    and row.role == line[20]
}

fn set_region_cells(set_name: Text, rotation: Int, row: Measurement) -> List<Text> {
  claim is_set_region_line(result, set_name, rotation, row)

  [set_name] + region_cells(rotation, row) + [row.role else panic("a row in a set has a role")]
}

pub fn trial_table(design: Design, sets: Sets) -> List<List<Text>> {
  proved require design.sets == sets

  // After the heading, there's a line for every rotation of every set, and no other.
  claim result.size == 1 + sets.names.size * design.items.size
  claim every set in 0..sets.names.size {
    every line in trial_lines(design, sets, set) { result.has(line) }
  }

  claim every line in result { line.size > 0 }

  var lines: List<List<Text>> = [set_trial_columns(design.items.size)]
  for set in 0..sets.names.size { lines += trial_lines(design, sets, set) }

  lines
}

pub fn list_table(design: Design, sets: Sets) -> List<List<Text>> {
  proved require design.sets == sets

  // After the heading, each list has each set's line of trials.csv for the rotation that it gives
  // that set, and there's no other line.
  spec count = design.items.size
  claim result.size == 1 + count * sets.names.size
  claim every list, rotations in rotation_lists(count, sets.names.size) {
    every set, rotation in rotations {
      any line in result {
        is_list_line(line, list + 1, trial_lines(design, sets, set)[rotation])
      }
    }
  }

  claim every line in result { line.size > 0 }

  trials = List.filled_by(sets.names.size, set => trial_lines(design, sets, set))
  var lines: List<List<Text>> = [["list"] + set_trial_columns(design.items.size)]
  for list, rotations in rotation_lists(design.items.size, sets.names.size) {
    for set, rotation in rotations { lines.push(list_cells(list + 1, trials[set][rotation])) }
  }

  lines
}

spec fn is_list_line(line: [Text], list: Int, trial: [Text]) -> Bool {
  line.size > 0 and line[0].to_int() == list and line[1..] == trial
}

fn list_cells(list: Int, trial: [Text]) -> List<Text> {
  claim is_list_line(result, list, trial)

  ["{list}"] + trial
}

fn set_trial_columns(count: Size) -> List<Text> {
  ["set"] + trial_columns(count) + numbered_columns("role", count)
}

// Returns a line for each rotation of one set.
fn trial_lines(design: Design, sets: Sets, set: Size) -> List<List<Text>> {
  proved require design.sets == sets and set < sets.names.size
  spec count = design.items.size
  claim result.size == count
  claim every index, line in result {
    line.size == 3 * count + 3
      and line[0] == sets.names[set]
      and is_trial_line(
        line[1..2 * count + 3],
        index + 1,
        layout.layouts(design.variant(set))[index],
      )
      and line[2 * count + 3..] == roles_by_rotation(design)[index][1..]
  }

  (layouts, roles) = (layout.layouts(design.variant(set)), roles_by_rotation(design))
  List.filled_by(
    layouts.size,
    index => [Text(sets.names[set])] + trial_cells(index + 1, layouts[index]) + roles[index][1..],
  )
}

pub data StudyReport is Json { setup: Setup, sets: List<ReportedSet> }
pub data ReportedSet { set: Text, rotations: List<ReportedRotation> }

pub fn study_report(design: Design, sets: Sets) -> StudyReport {
  proved require design.sets == sets

  claim result.setup == design.setup and result.sets.size == sets.names.size
  claim every set, reported in result.sets {
    reported.set == sets.names[set]
      and reported.rotations.size == design.items.size
      and every index, it in reported.rotations {
        it.rotation == index + 1 and it.targets == rows_in_set(design, set)[index]
      }
  }

  reported = List.filled_by(sets.names.size, set => ReportedSet {
    set: sets.names[set],
    rotations: report(design.setup, rows_in_set(design, set)).rotations,
  })

  StudyReport { setup: design.setup, sets: reported }
}
