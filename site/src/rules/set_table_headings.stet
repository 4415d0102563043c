// What a table's headings mean: which column has each item's names, and each word's widths.
import unicode
import ./design { Design }
import ./item { Item }
import ./set_table_rows { Row }

// The first column names the sets.
pub const set_heading = "set"

pub fn is_set_heading(cell: Str) -> Bool { cell.equals_no_case_ascii(set_heading) }

// An item, and the headings that its names and its widths go under.
pub data Role { item: Item, name_heading: Text, width_heading: Text }

pub fn roles_in(design: Design) -> List<Role> {
  // Headings are trimmed, and an old layout may have a label that starts with a byte order mark.
  labels = design.items.map(item => Text(unicode.trim(design.role_of(item))))

  List.filled_by(labels.size, at => {
    (item, label) = (design.items[at], labels[at])

    // Another item may be labeled "target width". No label has more text after an item's number.
    usual = "{label} width"
    width_heading = if labels.has(usual) { "{label} #{item.id} width" } else { usual }
    Role { item, name_heading: label, width_heading }
  })
}

// Says which of the cells after a row's first have a role's name and its width.
pub data Source { role: Role, name_at: Size, width_at: Size? }

// Returns a source for each role that has a column, in the table's order. Fails at the first
// mistake.
pub fn read_headings(row: Row, design: Design) -> List<Source> {
  roles = roles_in(design)
  check_first_heading(row)
  for at in 0..row.rest.size { check_heading(row, at, roles) }

  var sources = List<Source>()
  for name_at, heading in row.rest {
    role = roles.first_where(it => it.name_heading == heading) else continue
    sources.push(Source { role, name_at, width_at: row.rest.find(role.width_heading) })
  }

  sources
}

fn check_first_heading(row: Row) {
  if row.first.is_empty() or is_set_heading(row.first) { return }
  row.refuse(
    "The first heading is “{row.first}”, but the first column has to name the sets under the "
      + "heading “{set_heading}”, with commas or tabs between the cells."
  )
}

// Each later heading is there once. It's for a role's names, or for the widths of a word whose
// names are in the table too.
fn check_heading(row: Row, at: Size, roles: [Role]) {
  heading = row.rest[at]
  if row.rest[..at].has(heading) { row.refuse("The heading “{heading}” is there twice.") }
  if roles.any(it => it.name_heading == heading) { return }

  role = roles.first_where(it => it.width_heading == heading) else {
    labels = roles.map(it => it.name_heading).join("; ")
    row.refuse("The heading “{heading}” isn't an item's label. The layout has: {labels}.")
  }

  if role.item.shape is :box(_, _) {
    row.refuse("“{role.name_heading}” is a box, so there can't be a column “{heading}”.")
  }

  if not row.rest.has(role.name_heading) {
    row.refuse("The column “{heading}” needs a column “{role.name_heading}”.")
  }
}
