// Reads stimulus sets from the table that's pasted or opened. set_table_rows.stet splits its text
// into cells, and set_table_headings.stet says whose each column is.
import ./design { Design }
import ./item { WordWidth, max_name_chars, max_word_width }
import ./set_table_headings { Source, is_set_heading, read_headings }
import ./set_table_rows { Mistake, Row, RowReader }
import ./sets { Cell, Column, Sets, TrimmedName, max_sets }

// Fails at the first mistake.
pub fn read(text: Str, design: Design) -> Sets {
  var rows = RowReader(text)
  headings = rows.next() else fail Mistake { line: 1, problem: "The table is empty." }
  sources = read_headings(headings, design)

  var names = List<TrimmedName>(), name_lines = List<Int>()
  var columns = sources.map(source => Column { item_id: source.role.item.id, cells: [] })
  while rows.next() is some(row) {
    if is_set_heading(row.first) {
      row.refuse("This starts with “{row.first}”, so it looks like a second heading line.")
    }

    if names.size == max_sets { row.refuse("A table can have at most {max_sets} sets.") }
    if row.size() > headings.size() {
      row.refuse(
        "There are {row.size()} cells, but only {headings.size().with_noun("heading", "headings")}."
      )
    }

    name = name_in(row, row.first, "The set's name")
    if names.find(name) is some(earlier) {
      row.refuse("The set on line {name_lines[earlier]} is named “{name}” too.")
    }

    names.push(name)
    name_lines.push(row.line)
    for index, source in sources { columns[index].cells.push(cell_in(row, source)) }
  }

  if names.is_empty() { headings.refuse("There are no sets under the headings.") }
  Sets.of(names, columns) else panic("each row and heading has been checked")
}

fn name_in(row: Row, text: Str, what: Str) -> TrimmedName {
  if text.is_empty() { row.refuse("{what} is empty.") }
  TrimmedName.of(text) else row.refuse("{what} has more than {max_name_chars} characters.")
}

fn cell_in(row: Row, source: Source) -> Cell {
  label = source.role.name_heading
  name = name_in(row, row.rest_at(source.name_at), "The cell for “{label}”")
  width = row.rest_at(source.width_at else return Cell { name })
  if width.is_empty() { return Cell { name } }
  if width.to_int() is some(number) and WordWidth.of(number) is some(width_at_100) {
    return Cell { name, width_at_100 }
  }

  row.refuse(
    "The width for “{label}” has to be a whole number from 1 to {max_word_width}, or empty."
  )
}
