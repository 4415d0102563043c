// Stimulus sets as the table that's pasted, opened or edited.
import csv
import unicode
import ./design { Design }
import ./item { Item, WordWidth }
import ./set_table_rows { Mistake, Row, RowReader }
import ./sets { Cell, Column, Sets, TrimmedName, max_sets }

// Says which of the cells after a row's first have an item's name and its width.
data Source { item: Item, role: Text, name_at: Size, width_at: Size? = none }

// Fails at the first mistake.
pub fn read(text: Str, design: Design) -> Sets {
  var rows = RowReader(text)
  headings = rows.next() else fail Mistake { line: 1, problem: "The table is empty." }
  sources = read_headings(headings, design)

  var names = List<TrimmedName>(), name_lines = List<Int>()
  var columns = sources.map(source => Column { item_id: source.item.id, cells: [] })
  while rows.next() is some(row) {
    if is_set_heading(row.first) {
      row.refuse("This starts with “{row.first}”, so it looks like a second heading line.")
    }

    if names.size == max_sets { row.refuse("A table can have at most {max_sets} sets.") }
    if row.size() > headings.size() {
      row.refuse(
        "There are {row.size()} cells, but only {headings.size().with_noun("heading", "headings")}."
      )
    }

    name = name_in(row, row.first, "The set's name")
    if names.find(name) is some(earlier) {
      row.refuse("The set on line {name_lines[earlier]} is named “{name}” too.")
    }

    names.push(name)
    name_lines.push(row.line)
    for index, source in sources { columns[index].cells.push(cell_in(row, source)) }
  }

  if names.is_empty() { headings.refuse("There are no sets under the headings.") }
  Sets.of(names, columns) else panic("each row and heading has been checked")
}

fn is_set_heading(cell: Str) -> Bool { cell.equals_no_case_ascii("set") }

fn read_headings(row: Row, design: Design) -> List<Source> {
  first = row.first
  if not (first.is_empty() or is_set_heading(first)) {
    row.refuse(
      "The first heading is “{first}”, but the first column has to name the sets under the heading "
        + "“set”, with commas or tabs between the cells."
    )
  }

  var sources = List<Source>()
  for at, heading in row.rest {
    if row.rest[..at].has(heading) { row.refuse("The heading “{heading}” is there twice.") }
    if design.items.first_where(item => name_heading(design, item) == heading) is some(item) {
      width_at = row.rest.find(width_heading(design, item))
      sources.push(Source { item, role: heading, name_at: at, width_at })
      continue
    }

    item = design.items.first_where(item => width_heading(design, item) == heading) else {
      roles = design.items.map(item => name_heading(design, item))
      row.refuse(
        "The heading “{heading}” isn't an item's label. The layout has: {roles.join("; ")}."
      )
    }

    role = name_heading(design, item)
    if item.shape is :box(_, _) {
      row.refuse("“{role}” is a box, so there can't be a column “{heading}”.")
    }

    if not row.rest.has(role) {
      row.refuse("The column “{heading}” needs a column “{role}”.")
    }
  }

  sources
}

// Headings are trimmed, and an old layout may have a label that starts with a byte order mark.
fn name_heading(design: Design, item: Item) -> Text { unicode.trim(design.role_of(item)) }

// Another item may be labeled "target width". No label has more text after an item's number.
fn width_heading(design: Design, word: Item) -> Text {
  role = name_heading(design, word)
  is_taken = design.items.any(item => name_heading(design, item) == "{role} width")
  if is_taken { "{role} #{word.id} width" } else { "{role} width" }
}

fn name_in(row: Row, text: Str, what: Str) -> TrimmedName {
  if text.is_empty() { row.refuse("{what} is empty.") }
  TrimmedName.of(text) else row.refuse("{what} has more than 40 characters.")
}

fn cell_in(row: Row, source: Source) -> Cell {
  name = name_in(row, row.rest_at(source.name_at), "The cell for “{source.role}”")
  width = row.rest_at(source.width_at else return Cell { name })
  if width.is_empty() { return Cell { name } }
  if width.to_int() is some(number) and WordWidth.of(number) is some(width_at_100) {
    return Cell { name, width_at_100 }
  }

  row.refuse("The width for “{source.role}” has to be a whole number from 1 to 10000, or empty.")
}

// Returns the design's sets as a table that `read` takes, or just the headings if it has none.
pub fn write(design: Design) -> Text {
  var file = csv.Writer.for_programs(',', line_ending: :lf)
  sets = design.sets else {
    file.write_row(["set"] + design.items.map(item => name_heading(design, item)))
    return file.take_text()
  }

  measured = sets.columns.filter(column => column.has_widths())
  file.write_cell("set")
  for column in sets.columns {
    file.write_cell(name_heading(design, item_of(design, column)))
  }

  for column in measured {
    file.write_cell(width_heading(design, item_of(design, column)))
  }

  for set, name in sets.names {
    file.end_row()
    file.write_cell(name)
    for column in sets.columns { file.write_cell(column.cells[set].name) }
    for column in measured {
      file.write_cell(column.cells[set].width_at_100.map(width => "{width}") else "")
    }
  }

  file.take_text()
}

fn item_of(design: Design, column: Column) -> Item {
  design.find(column.item_id) else panic("a column goes when its item does")
}
