// A variant is a design that participants see. There's one for each stimulus set, and a design
// without sets is its own.
import ./design { Design }
import ./item { Item }

pub fn variant_count(design: Design) -> Size {
  // The exports' claims count the sets by this, so it has to leave none out.
  claim match design.sets {
    some(sets) => result == sets.names.size
    none => result == 1
  }

  design.sets?.names.size else 1
}

pub fn name_of_set(design: Design, index: Size) -> Text? {
  require index < variant_count(design)
  claim match design.sets {
    some(sets) => result == Text(sets.names[index])
    none => result is none
  }

  sets = try design.sets
  sets.names[index]
}

pub fn variant_of(design: Design, index: Size) -> Design {
  require index < variant_count(design)
  claim never panics
  claim terminates
  claim if design.sets is none { result == design }
  claim result.setup == design.setup and result.start == design.start
  claim result.rings == design.rings and result.equal_regions == design.equal_regions
  claim result.sets is none and result.items.size == design.items.size

  // An item has its cell's name and width, and is otherwise as it is in the layout.
  claim every at, item in design.items { is_in_set(result.items[at], item, design, index) }

  sets = design.sets else return design
  design.with_items(design.items.map(item => sets.item_in(index, item)))
}

spec fn is_in_set(shown: Item, item: Item, design: Design, set: Int) -> Bool {
  sets = design.sets else return shown == item
  if sets.columns.all(column => column.item_id != item.id) { return shown == item }
  shown.id == item.id
    and shown.shape == item.shape
    and shown.place == item.place
    and every column in sets.columns {
      if column.item_id == item.id {
        shown.name == column.cells[set].name
          and shown.width_at_100 == column.cells[set].width_at_100
      }
    }
}

pub fn variants_of(design: Design) -> List<Design> {
  List.filled_by(variant_count(design), index => variant_of(design, index))
}

// Counts the words that have no entered width, once in each set.
pub fn words_in_courier(design: Design) -> Int {
  variants_of(design).sum(variant => variant.items.count(item => item.is_in_courier()))
}
