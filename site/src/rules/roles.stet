// Which item is in each position, by its role. That's the same in every set, whatever the names.
import ./design { Design }
import ./full_set { rows_by_rotation }
import ./label { cross_label }
import ./measurement { Measurement }
import ./rotation

// Each rotation's roles are listed by position, so the cross's is first.
pub fn roles_by_rotation(design: Design) -> List<List<Text>> {
  rotation.rotations(design).map(items => [Text(cross_label)] + items.map(item => design.role_of(item)))
}

// A set has the rows that the layout would have with its names and widths, and their roles.
pub fn rows_in_set(design: Design, set: Size) -> List<List<Measurement>> {
  require set < design.variant_count()
  spec count = design.items.size
  claim result.size == count and every rows in result { rows.size == count + 1 }
  claim every index, rows in result {
    every position, row in rows {
      row.role == roles_by_rotation(design)[index][position]
        and row == Measurement { ..rows_by_rotation(design.variant(set))[index][position], role: row.role }
    }
  }

  (all, roles) = (rows_by_rotation(design.variant(set)), roles_by_rotation(design))
  List.filled_by(all.size, index => with_roles(all[index], roles[index]))
}

fn with_roles(rows: [Measurement], roles: [Text]) -> List<Measurement> {
  List.filled_by(rows.size, position => Measurement { ..rows[position], role: roles[position] })
}
