// The cells of trials.csv, which has a line for each rotation, and of lists.csv, which deals those
// lines out to groups of participants.
import ./design { Design }
import ./layout { Layout }
import ./lists { rotation_lists }
import ./roles { roles_by_rotation }
import ./variants { name_of_set, variant_count, variant_of }

// To add a column, put its heading here, its value in `rotation_cells`, and its place in
// `are_rotation_cells`.
fn rotation_headings(count: Size) -> List<Text> {
  ["rotation"] + numbered("position", count) + ["overlaps"] + numbered("label", count)
}

fn numbered(heading: Str, count: Size) -> List<Text> {
  List.filled_by(count, index => "{heading}_{index + 1}")
}

fn rotation_cells(rotation: Int, shown: Layout) -> List<Text> {
  claim are_rotation_cells(result, rotation, shown)

  var cells: List<Text> = ["{rotation}"]
  for at, target in shown.targets {
    invariant cells.size == max(at, 1) and cells[0] == "{rotation}"
    invariant every done in 1..at { shown.targets[done].item?.name == cells[done] }

    cells.push(target.item?.name else continue)
  }

  labels = List.filled_by(shown.targets.size - 1, index => shown.label(index + 1))
  cells + [named_overlaps(shown).join("; ")] + labels
}

fn named_overlaps(shown: Layout) -> List<Text> {
  claim result.size == shown.overlaps.size
  claim every index, (a, b) in shown.overlaps {
    result[index] == "{shown.label(a)} & {shown.label(b)}"
  }

  shown.overlaps.map(((a, b)) => "{shown.label(a)} & {shown.label(b)}")
}

// After the rotation's number come the name in each position, all of the overlaps, and then the
// label in each position. Only a label stands for just one item. The cross has no cells.
spec fn are_rotation_cells(cells: [Text], rotation: Int, shown: Layout) -> Bool {
  count = shown.targets.size - 1
  names_at = 1
  overlaps_at = names_at + count
  labels_at = overlaps_at + 1

  cells.size == labels_at + count
    and cells[0].to_int() == rotation
    and (every at in 0..count { shown.targets[at + 1].item?.name == cells[names_at + at] })
    and cells[overlaps_at] == named_overlaps(shown).join("; ")
    and every at in 0..count { cells[labels_at + at] == shown.label(at + 1) }
}

pub fn trial_table(design: Design) -> List<List<Text>> {
  // After the heading, there's a line for every rotation of every set, in order, and no other.
  spec count = design.items.size
  claim result.size == 1 + variant_count(design) * count
  claim every set in 0..variant_count(design) {
    every index, line in trial_lines(design, set) { result[1 + set * count + index] == line }
  }

  claim every line in result { line.size > 0 }

  var lines: List<List<Text>> = [trial_headings(design)]
  for set in 0..variant_count(design) { lines += trial_lines(design, set) }

  lines
}

fn trial_headings(design: Design) -> List<Text> {
  count = design.items.size
  headings = rotation_headings(count)
  if design.sets is none { headings } else { ["set"] + headings + numbered("role", count) }
}

// Returns a line for each rotation of one set.
fn trial_lines(design: Design, set: Size) -> List<List<Text>> {
  proved require set < variant_count(design)
  claim result.size == design.items.size
  claim every index, line in result { is_trial_line(line, design, set, index) }

  layouts = layout.layouts(variant_of(design, set))
  cells = List.filled_by(layouts.size, index => rotation_cells(index + 1, layouts[index]))
  name = name_of_set(design, set) else return cells
  roles = roles_by_rotation(design)
  List.filled_by(cells.size, index => [name] + cells[index] + roles[index][1..])
}

// In a set, the rotation's cells come between the set's name and the items' roles.
spec fn is_trial_line(line: [Text], design: Design, set: Size, index: Size) -> Bool {
  shown = layout.layouts(variant_of(design, set))[index]
  sets = design.sets else return are_rotation_cells(line, index + 1, shown)
  roles_at = line.size - design.items.size

  roles_at > 0
    and line[0] == sets.names[set]
    and are_rotation_cells(line[1..roles_at], index + 1, shown)
    and line[roles_at..] == roles_by_rotation(design)[index][1..]
}

pub fn list_table(design: Design) -> List<List<Text>> {
  // After the heading, each list has each set's line of trials.csv for the rotation that it gives
  // that set, and there's no other line.
  spec count = design.items.size
  claim result.size == 1 + count * variant_count(design)
  claim every list, rotations in rotation_lists(count, variant_count(design)) {
    every set, rotation in rotations {
      any line in result {
        is_list_line(line, list + 1, trial_lines(design, set)[rotation])
      }
    }
  }

  claim every line in result { line.size > 0 }

  trials = List.filled_by(variant_count(design), set => trial_lines(design, set))
  var lines: List<List<Text>> = [["list"] + trial_headings(design)]
  for list, rotations in rotation_lists(design.items.size, variant_count(design)) {
    for set, rotation in rotations { lines.push(list_line(list + 1, trials[set][rotation])) }
  }

  lines
}

fn list_line(list: Int, trial: [Text]) -> List<Text> {
  claim is_list_line(result, list, trial)

  ["{list}"] + trial
}

spec fn is_list_line(line: [Text], list: Int, trial: [Text]) -> Bool {
  line.size > 0 and line[0].to_int() == list and line[1..] == trial
}
