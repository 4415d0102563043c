// Which item is in each position, by its role. That's the same in every set, whatever the names.
import ./design { Design }
import ./item { Item }
import ./label { cross_label, labels_differ }
import ./lists { is_balanced, rotation_lists }
import ./measurement { Measurement }
import ./rotation
import ./rotation_rows { label_in, rows_by_rotation }
import ./variants { variant_count, variant_of }

// Each rotation's roles are listed by position, so the cross's is first.
pub fn roles_by_rotation(design: Design) -> List<List<Text>> {
  spec count = design.items.size
  claim result.size == count
  claim every roles in result { roles.size == count + 1 and roles[0] == cross_label }

  // In every set, a position has an item's role just when that item is the one that's there.
  claim every set in 0..variant_count(design) {
    every item in design.items {
      follows(result, label_in(design, item), rotation.rotations(variant_of(design, set)), item.id)
    }
  }

  // Within a list, the numbers of times that a role takes any two positions differ by at most one.
  claim every list in rotation_lists(count, variant_count(design)) {
    every item in design.items { is_spread(result, label_in(design, item), list) }
  }

  rotations = rotation.rotations(design)
  all = rotations.map(items => roles_of(design, items))
  prove every item in design.items {
    every index in 0..count {
      every at in 0..count {
        (all[index][at + 1] == label_in(design, item)) == (rotations[index][at].id == item.id)
      }
    }
  } by {
    role_is_own(design, rotations[index][at], item)
  }

  prove every set in 0..variant_count(design) {
    every index in 0..count {
      every at in 0..count {
        rotation.rotations(variant_of(design, set))[index][at].id == rotations[index][at].id
      }
    }
  } by {
    rotation.sets_rotate_alike(design, set, index, at)
  }

  prove every list in rotation_lists(count, variant_count(design)) {
    every item in design.items { is_spread(all, label_in(design, item), list) }
  } by {
    spreads(all, label_in(design, item), rotations, item.id, list)
  }

  all
}

fn roles_of(design: Design, items: [Item]) -> List<Text> {
  claim result.size == items.size + 1 and result[0] == cross_label
  claim every at, item in items { result[at + 1] == label_in(design, item) }
  claim every item in items { design.role_of(item) returns _ }

  [Text(cross_label)] + items.map(item => design.role_of(item))
}

spec fn follows(all: [List<Text>], role: [u8], rotations: [List<Item>], id: Int) -> Bool {
  all.size == rotations.size and every index, items in rotations {
    all[index].size == items.size + 1
      and every at, item in items { (all[index][at + 1] == role) == (item.id == id) }
  }
}

spec fn is_spread(all: [List<Text>], role: [u8], list: [Int]) -> Bool {
  every a in 1..=all.size {
    every b in 1..=all.size {
      times_in(all, role, list, a) <= times_in(all, role, list, b) + 1
    }
  }
}

spec fn times_in(all: [List<Text>], role: [u8], list: [Int], position: Int) -> Int {
  list.count(index => is_at(all, role, index, position))
}

spec fn is_at(all: [List<Text>], role: [u8], index: Int, position: Int) -> Bool {
  0 <= index < all.size and 0 <= position < all[index].size and all[index][position] == role
}

proof fn role_is_own(design: Design, moved: Item, item: Item) {
  require design.items.has(item), any own in design.items { rotation.is_moved(moved, own) }
  require design.role_of(moved) returns _, design.role_of(item) returns _
  claim (label_in(design, moved) == label_in(design, item)) == (moved.id == item.id)

  if moved.id != item.id {
    labels_differ(
      moved,
      design.items.any(other => other.name == moved.name and other.id != moved.id),
      item,
      design.items.any(other => other.name == item.name and other.id != item.id),
    )
  }
}

proof fn spreads(all: [List<Text>], role: [u8], rotations: [List<Item>], id: Int, list: [Int]) {
  require follows(all, role, rotations, id), is_balanced(list, all.size)
  require every at in 0..all.size { rotation.times_at(rotations, id, at) == 1 }
  claim is_spread(all, role, list)

  prove every a in 1..=all.size {
    every b in 1..=all.size {
      times_in(all, role, list, a) <= times_in(all, role, list, b) + 1
    }
  } by {
    counts_one_rotation(all, role, rotations, id, list, a)
    counts_one_rotation(all, role, rotations, id, list, b)
  }
}

// A role has a position in just one rotation, so it has it as often as a list uses that rotation.
proof fn counts_one_rotation(
  all: [List<Text>],
  role: [u8],
  rotations: [List<Item>],
  id: Int,
  list: [Int],
  position: Int,
) {
  require follows(all, role, rotations, id), position >= 1
  require rotation.times_at(rotations, id, position - 1) == 1
  claim any only in 0..all.size {
    times_in(all, role, list, position) == list.count(it => it == only)
  }

  if rotations.find_where(items => items.get(position - 1)?.id == id) is some(only) {
    prove every index in 0..all.size { is_at(all, role, index, position) == (index == only) }
  }
}

// A set has the rows that the layout would have with its names and widths, and their roles. A
// design without sets has just its own rows.
pub fn rows_in_set(design: Design, set: Size) -> List<List<Measurement>> {
  require set < variant_count(design)
  spec count = design.items.size
  claim result.size == count and every rows in result { rows.size == count + 1 }
  claim if design.sets is none { result == rows_by_rotation(design) }
  claim if design.sets is not none {
    every index, rows in result {
      every position, row in rows {
        row.role == roles_by_rotation(design)[index][position]
          and row == Measurement {
            ..rows_by_rotation(variant_of(design, set))[index][position],
            role: row.role,
          }
      }
    }
  }

  if design.sets is none { return rows_by_rotation(design) }
  (all, roles) = (rows_by_rotation(variant_of(design, set)), roles_by_rotation(design))
  List.filled_by(all.size, index => with_roles(all[index], roles[index]))
}

fn with_roles(rows: [Measurement], roles: [Text]) -> List<Measurement> {
  List.filled_by(rows.size, position => Measurement { ..rows[position], role: roles[position] })
}
