// Stimulus sets as the table that's pasted, opened or edited.
import csv
import unicode
import ./design { Design }
import ./item { Item, WordWidth }
import ./sets { Cell, Column, Sets, TrimmedName, max_sets }

pub data Mistake { line: Int, problem: Text }

// Says which of a row's cells have an item's name and its width.
data Source { item: Item, role: Text, name_at: Size, width_at: Size? = none }

// Fails at the first mistake.
pub fn read(text: Str, design: Design) -> Sets {
  var rows = RowReader(text)
  headings = rows.next() else fail Mistake { line: 1, problem: "The table is empty." }
  sources = read_headings(headings, design)

  var names = List<TrimmedName>(), name_lines = List<Int>()
  var columns = sources.map(source => Column { item_id: source.item.id, cells: [] })
  while rows.next() is some(row) {
    if is_set_heading(row.cells[0]) {
      row.refuse("This starts with “{row.cells[0]}”, so it looks like a second heading line.")
    }

    if names.size == max_sets { row.refuse("A table can have at most {max_sets} sets.") }
    if row.cells.size > headings.cells.size {
      row.refuse(
        "There are {row.cells.size} cells, but only {headings.cells.size.with_noun("heading", "headings")}."
      )
    }

    name = row.name_at(0, "The set's name")
    if names.find(name) is some(earlier) {
      row.refuse("The set on line {name_lines[earlier]} is named “{name}” too.")
    }

    names.push(name)
    name_lines.push(row.line)
    for index, source in sources { columns[index].cells.push(row.cell_for(source)) }
  }

  if names.is_empty() { headings.refuse("There are no sets under the headings.") }
  Sets.of(names, columns) else panic("each row and heading has been checked")
}

// The cells are trimmed, any that looks empty is empty, and the last one isn't.
data Row { line: Int, cells: List<Text> }

// Reads each line by itself, so that no quote can join it to the next.
type RowReader { lines: List<Text>, has_tabs: Bool, lines_read: Size = 0 }

fn RowReader.new(text: Str) -> RowReader {
  unified = text.replace("\r\n", "\n").replace("\r", "\n")
  lines = unified.lines().map(line => Text(line))
  RowReader { lines, has_tabs: heading_line(lines).has('\t') }
}

// Rows of empty cells may come before it.
fn heading_line(lines: [Text]) -> Text {
  lines.first_where(line => not looks_empty(line.replace(",", "").replace("\"", ""))) else ""
}

fn looks_empty(text: Str) -> Bool {
  text.chars.all(char => char.is_space() or unicode.is_default_ignorable(char))
}

// Skips empty rows.
fn RowReader.next(edit self) -> Row? {
  while @lines_read < @lines.size {
    @lines_read += 1
    var cells = cells_in(@lines[@lines_read - 1], @has_tabs) catch e {
      fail Mistake { line: @lines_read, problem: quoting_problem(e.kind, @lines[@lines_read..]) }
    }

    cells.truncate((cells.find_last_where(cell => not cell.is_empty()) else continue) + 1)
    return Row { line: @lines_read, cells }
  }

  none
}

fn cells_in(line: Str, has_tabs: Bool) -> List<Text> {
  separator: csv.Separator = if has_tabs { '\t' } else { ',' }

  // A spreadsheet copies a cell such as 5" nail without putting quotes around it.
  quotes = if has_tabs { csv.QuoteMode.allow_bare } else { :strict }
  strict = csv.repair(line, separator, csv.Leniency { quotes, trim_around_quotes: true })
  var reader = csv.reader(strict, separator)
  if not reader.next() { return [] }
  reader.row.map(cell => if looks_empty(cell) { "" } else { Text(unicode.trim(cell)) })
}

fn quoting_problem(kind: csv.ErrorKind, later_lines: [Text]) -> Text {
  match kind {
    :unclosed_quote if later_lines.any(line => line.has('"')) =>
      "A cell has a line break or a stray quote."
    :unclosed_quote => "A quote isn't closed."
    :bare_quote | :text_after_quote =>
      "A quote is out of place. Put quotes around the whole cell, and double any inside it."
    else => "This can't be read: {kind.message()}."
  }
}

fn is_set_heading(cell: Str) -> Bool { cell.equals_no_case_ascii("set") }

fn read_headings(row: Row, design: Design) -> List<Source> {
  first = row.cells[0]
  if not (first.is_empty() or is_set_heading(first)) {
    row.refuse(
      "The first heading is “{first}”, but the first column has to name the sets under the heading "
        + "“set”, with commas or tabs between the cells."
    )
  }

  var sources = List<Source>()
  for at in 1..row.cells.size {
    heading = row.cells[at]
    if row.cells[1..at].has(heading) { row.refuse("The heading “{heading}” is there twice.") }
    if design.items.first_where(item => name_heading(design, item) == heading) is some(item) {
      width_at = row.cells[1..].find(width_heading(design, item)).map(found => found + 1)
      sources.push(Source { item, role: heading, name_at: at, width_at })
      continue
    }

    item = design.items.first_where(item => width_heading(design, item) == heading) else {
      roles = design.items.map(item => name_heading(design, item))
      row.refuse(
        "The heading “{heading}” isn't an item's label. The layout has: {roles.join("; ")}."
      )
    }

    role = name_heading(design, item)
    if item.shape is :box(_, _) {
      row.refuse("“{role}” is a box, so there can't be a column “{heading}”.")
    }

    if not row.cells[1..].has(role) {
      row.refuse("The column “{heading}” needs a column “{role}”.")
    }
  }

  sources
}

// Headings are trimmed, and an old layout may have a label that starts with a byte order mark.
fn name_heading(design: Design, item: Item) -> Text { unicode.trim(design.role_of(item)) }

// Another item may be labeled "target width". No label has more text after an item's number.
fn width_heading(design: Design, word: Item) -> Text {
  role = name_heading(design, word)
  is_taken = design.items.any(item => name_heading(design, item) == "{role} width")
  if is_taken { "{role} #{word.id} width" } else { "{role} width" }
}

fn Row.refuse(self, problem: Str) -> never { fail Mistake { line: @line, problem } }

fn Row.text_at(self, at: Size) -> Str {
  if at < @cells.size { @cells[at] } else { "" }
}

fn Row.name_at(self, at: Size, what: Str) -> TrimmedName {
  text = @text_at(at)
  if text.is_empty() { @refuse("{what} is empty.") }
  TrimmedName.of(text) else @refuse("{what} has more than 40 characters.")
}

fn Row.cell_for(self, source: Source) -> Cell {
  name = @name_at(source.name_at, "The cell for “{source.role}”")
  width = @text_at(source.width_at else return Cell { name })
  if width.is_empty() { return Cell { name } }
  if width.to_int() is some(number) and WordWidth.of(number) is some(width_at_100) {
    return Cell { name, width_at_100 }
  }

  @refuse("The width for “{source.role}” has to be a whole number from 1 to 10000, or empty.")
}

// Returns the design's sets as a table that `read` takes, or just the headings if it has none.
pub fn write(design: Design) -> Text {
  var file = csv.Writer.for_programs(',', line_ending: :lf)
  sets = design.sets else {
    file.write_row(["set"] + design.items.map(item => name_heading(design, item)))
    return file.take_text()
  }

  measured = sets.columns.filter(column => column.has_widths())
  file.write_cell("set")
  for column in sets.columns {
    file.write_cell(name_heading(design, item_of(design, column)))
  }

  for column in measured {
    file.write_cell(width_heading(design, item_of(design, column)))
  }

  for set, name in sets.names {
    file.end_row()
    file.write_cell(name)
    for column in sets.columns { file.write_cell(column.cells[set].name) }
    for column in measured {
      file.write_cell(column.cells[set].width_at_100.map(width => "{width}") else "")
    }
  }

  file.take_text()
}

fn item_of(design: Design, column: Column) -> Item {
  design.find(column.item_id) else panic("a column goes when its item does")
}
