// Writes a design's sets back as a table, for the experimenter to edit.
import csv
import ./design { Design }
import ./set_table_headings { Role, roles_in, set_heading }
import ./sets { Column }

// Returns a table that `set_table.read` takes, or just the headings if the design has no sets.
pub fn write_table(design: Design) -> Text {
  roles = roles_in(design)
  var file = csv.Writer.for_programs(',', line_ending: :lf)
  file.write_cell(set_heading)
  sets = design.sets else {
    for role in roles { file.write_cell(role.name_heading) }

    return file.take_text()
  }

  measured = sets.columns.filter(column => column.has_widths())
  for column in sets.columns { file.write_cell(role_for(column, roles).name_heading) }
  for column in measured { file.write_cell(role_for(column, roles).width_heading) }

  for set, name in sets.names {
    file.end_row()
    file.write_cell(name)
    for column in sets.columns { file.write_cell(column.cells[set].name) }
    for column in measured {
      file.write_cell(column.cells[set].width_at_100.map(width => "{width}") else "")
    }
  }

  file.take_text()
}

fn role_for(column: Column, roles: [Role]) -> read Role {
  at = roles.find_where(role => role.item.id == column.item_id)
  roles[at else panic("a column goes when its item does")]
}
