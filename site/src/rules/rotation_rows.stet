// The rows of all the rotations, which regions.csv and regions.json are written from.
import ./design { Design }
import ./item { Item }
import ./label { item_label }
import ./layout { Layout, is_in_place, label_is_unique, shows, size_of }
import ./margin
import ./measurement { Measurement, describe, have_own_labels, measurements, report_overlaps }
import ./rotation { is_moved }

pub fn rows_by_rotation(design: Design) -> List<List<Measurement>> {
  spec count = design.items.size
  claim result.size == count and every rows in result { rows.size == count + 1 }
  claim every index, rows in result { describe(rows, layout.layouts(design)[index]) }
  claim every rows in result { have_own_labels(rows) and report_overlaps(rows) }

  // Each item's label takes each position exactly once, and always comes with that item's name.
  claim every item in design.items {
    every position in 1..=count { times_listed(result, label_in(design, item), position) == 1 }
  }

  claim every item in design.items {
    every rows in result {
      every row in rows {
        if row.label == label_in(design, item) { row.name == item.name }
      }
    }
  }

  // In every rotation, a word's row has room for the width that was entered, at the row's font
  // size.
  claim every item in design.items {
    every rows in result {
      every row in rows {
        if row.label == label_in(design, item) and item.width_at_100 is some(entry) {
          row.font_px is some(size) and 100 * row.stimulus.width() >= entry * size
        }
      }
    }
  }

  spec rotations = rotation.rotations(design)
  layouts = layout.layouts(design)
  all = layouts.map(shown => measurements(design, shown))
  prove every item in design.items {
    every index in 0..count {
      every at in 0..count {
        (all[index][at + 1].label == label_in(design, item)) == (rotations[index][at].id == item.id)
      }
    }
  } by {
    label_follows_item(design, rotations[index], layouts[index], item, at)
  }

  prove every item in design.items {
    every position in 1..=count { times_listed(all, label_in(design, item), position) == 1 }
  } by {
    counts_agree(all, label_in(design, item), rotations, item.id, position)
  }

  // These are the two halves of the claim about widths, which is slow to prove in one step.
  prove every item in design.items {
    every index in 0..count {
      every at in 0..=count {
        if all[index][at].label == label_in(design, item) {
          layouts[index].targets[at].item is some(shown) and is_moved(shown, item)
        }
      }
    }
  }

  prove every index in 0..count {
    every at, row in all[index] {
      if layouts[index].targets[at].item?.width_at_100 is some(entry) {
        row.font_px is some(size) and 100 * row.stimulus.width() >= entry * size
      }
    }
  }

  all
}

// With equal regions, no item catches more stray looks than another in its display.
pub proof fn equal_regions_have_one_size(design: Design, index: Size, a: Size, b: Size) {
  require design.equal_regions, rows_by_rotation(design) returns _
  require index < design.items.size, 1 <= a <= design.items.size, 1 <= b <= design.items.size

  spec rows = rows_by_rotation(design)[index]
  claim size_of(rows[a].region) == size_of(rows[b].region)
}

// Turning them on loses no look that counted for an item, and changes nothing that's shown.
pub proof fn equal_regions_lose_no_pixel(off: Design, on: Design, index: Size, position: Size) {
  require not off.equal_regions, on.setup == off.setup, on.start == off.start
  require identical(on.rings, off.rings), identical(on.items, off.items)
  require rows_by_rotation(off) returns _, rows_by_rotation(on) returns _
  require index < off.items.size, position <= off.items.size

  spec before = rows_by_rotation(off)[index][position]
  spec after = rows_by_rotation(on)[index][position]
  claim after.stimulus == before.stimulus and after.font_px == before.font_px
  claim before.region == margin.shifted_around(off.setup, before.stimulus)
  claim after.region.covers(before.region)
  claim if position == 0 { after.region == before.region }

  (was, now) =
    (layout.layouts(off)[index].targets[position], layout.layouts(on)[index].targets[position])
  if position > 0 { rotation.only_items_matter(off, on, index, position - 1) }
  prove now.item == was.item
  prove now.body == was.body
  prove now.shifted == was.region
}

// This depends on no rotation, so an item has the same label in all of them.
pub spec fn label_in(design: Design, item: Item) -> [u8] {
  opaque
  item_label(item, design.items.any(other => other.name == item.name and other.id != item.id))
}

spec fn times_listed(all: [List<Measurement>], label: [u8], position: Int) -> Int {
  all.count(rows => 0 <= position < rows.size and rows[position].label == label)
}

proof fn label_follows_item(design: Design, items: [Item], shown: Layout, item: Item, at: Int) {
  require shows(shown, items), design.items.has(item), 0 <= at < items.size
  require every own in design.items {
    any moved in items { is_moved(moved, own) }
  }

  require every moved in items {
    any own in design.items { is_moved(moved, own) }
  }

  claim (shown.label(at + 1) == label_in(design, item)) == (items[at].id == item.id)

  prove any moved in items { is_moved(moved, item) }

  if items.find_where(moved => is_moved(moved, item)) is some(found) {
    prove (items[at].id == item.id) == (at == found)

    // The item has its label wherever it has moved to, so no other position can.
    prove shown.label(found + 1) == label_in(design, item)
    label_is_unique(shown, at + 1, found + 1)
  }
}

proof fn counts_agree(
  all: [List<Measurement>],
  label: [u8],
  rotations: [List<Item>],
  id: Int,
  position: Int,
) {
  require all.size == rotations.size, position >= 1
  require every index, rows in all {
    (position < rows.size and rows[position].label == label)
      == (rotations[index].get(position - 1)?.id == id)
  }

  claim times_listed(all, label, position) == rotation.times_at(rotations, id, position - 1)

  if all.size > 0 { counts_agree(all[1..], label, rotations[1..], id, position) }
}
