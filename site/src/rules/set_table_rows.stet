// Splits the text of a table into rows of cells, whatever they mean.
import csv
import unicode

pub data Mistake { line: Int, problem: Text }

// The cells are trimmed, any that looks empty is empty, and the last one isn't. So there's always a
// first one.
pub data Row { line: Int, first: Text, rest: List<Text> }

pub fn Row.size(self) -> Int { 1 + @rest.size }

// The cells after a row's end are empty.
pub fn Row.rest_at(self, at: Size) -> Str {
  if at < @rest.size { @rest[at] } else { "" }
}

pub fn Row.refuse(self, problem: Str) -> never { fail Mistake { line: @line, problem } }

// A line may end with LF, CR LF or CR. This makes them all LF.
pub fn unify_line_ends(text: Str) -> Text { text.replace("\r\n", "\n").replace("\r", "\n") }

// Reads each line by itself, so that no quote can join it to the next.
pub type RowReader { lines: List<Text>, has_tabs: Bool, lines_read: Size = 0 }

pub fn RowReader.new(text: Str) -> RowReader {
  unified = unify_line_ends(text)
  lines = unified.lines().map(line => Text(line))
  RowReader { lines, has_tabs: heading_line(lines).has('\t') }
}

// Rows of empty cells may come before it.
fn heading_line(lines: [Text]) -> Text {
  lines.first_where(line => not looks_empty(line.replace(",", "").replace("\"", ""))) else ""
}

pub fn looks_empty(text: Str) -> Bool {
  text.chars.all(char => char.is_space() or unicode.is_default_ignorable(char))
}

// Skips empty rows.
pub fn RowReader.next(edit self) -> Row? {
  while @lines_read < @lines.size {
    @lines_read += 1
    var cells = cells_in(@lines[@lines_read - 1], @has_tabs) catch e {
      fail Mistake { line: @lines_read, problem: quoting_problem(e.kind, @lines[@lines_read..]) }
    }

    cells.truncate((cells.find_last_where(cell => not cell.is_empty()) else continue) + 1)
    first = cells.remove(0)
    return Row { line: @lines_read, first, rest: cells }
  }

  none
}

fn cells_in(line: Str, has_tabs: Bool) -> List<Text> {
  separator: csv.Separator = if has_tabs { '\t' } else { ',' }

  // A spreadsheet copies a cell such as 5" nail without putting quotes around it.
  quotes = if has_tabs { csv.QuoteMode.allow_bare } else { :strict }
  strict = csv.repair(line, separator, csv.Leniency { quotes, trim_around_quotes: true })
  var reader = csv.reader(strict, separator)
  if not reader.next() { return [] }
  reader.row.map(cell => if looks_empty(cell) { "" } else { Text(unicode.trim(cell)) })
}

fn quoting_problem(kind: csv.ErrorKind, later_lines: [Text]) -> Text {
  match kind {
    :unclosed_quote if later_lines.any(line => line.has('"')) =>
      "A cell has a line break or a stray quote."
    :unclosed_quote => "A quote isn't closed."
    :bare_quote | :text_after_quote =>
      "A quote is out of place. Put quotes around the whole cell, and double any inside it."
    else => "This can't be read: {kind.message()}."
  }
}
