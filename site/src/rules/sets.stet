// A study's stimulus sets, each of which gives some of the layout's items other names and widths.
import json { Json }
import unicode
import ./item { Item, ItemId, Name, WordWidth }

pub const max_sets = 200

// A table's cells are trimmed, so no table could give a name that isn't.
pub type TrimmedName = Name where unicode.trim(it) == it

pub data Cell { name: TrimmedName, width_at_100: WordWidth? = none }

// What one item is in each set. It goes by the item's id, which outlasts a renaming or a move.
pub data Column { item_id: ItemId, cells: List<Cell> }

pub type Sets { pub readonly names: List<TrimmedName>, pub readonly columns: List<Column> }
  claim 1 <= @names.size <= max_sets
  claim every column in @columns { column.cells.size == @names.size }
  // allow(slow-guard): There are at most 200 names.
  claim every b in 0..@names.size {
    every a in 0..b { @names[a] != @names[b] }
  }
  // allow(slow-guard): There are only a few ids, so a long list soon repeats one.
  claim every b in 0..@columns.size {
    every a in 0..b { @columns[a].item_id != @columns[b].item_id }
  }

pub Sets is Json

// Returns none unless there are 1 to 200 distinct names, and each column has its own item and a
// cell for each name.
pub fn Sets.of(take names: List<TrimmedName>, take columns: List<Column>) -> Sets? {
  if not (1 <= names.size <= max_sets) { return none }
  if columns.any(column => column.cells.size != names.size) { return none }
  if has_repeat(names) or has_repeat(columns.map(column => column.item_id)) { return none }
  Sets { names, columns }
}

fn has_repeat<T: Equal>(values: [T]) -> Bool {
  claim result == any b in 0..values.size {
    any a in 0..b { values[a] == values[b] }
  }

  for index, value in values {
    if values[..index].has(value) { return true }
  }

  false
}

pub fn Column.has_widths(self) -> Bool { @cells.any(cell => cell.width_at_100 is not none) }

// Only a word can have a width.
pub fn Column.suits(self, item: Item) -> Bool {
  item.id == @item_id and (item.shape is :word(_) or not @has_widths())
}

pub fn Sets.suit(self, items: [Item]) -> Bool {
  @columns.all(column => items.any(item => column.suits(item)))
}

pub fn Sets.column_of(self, id: Int) -> read Column? {
  @columns.first_where(column => column.item_id == id)
}

pub fn Sets.remove_column(edit self, id: Int) {
  _ = @columns.remove(@columns.find_where(column => column.item_id == id) else return)
}

// Returns what the item is in one set. The layout's width is for the layout's own word, so a cell
// never takes it over.
pub fn Sets.item_in(self, set: Size, item: Item) -> Item {
  require set < @names.size

  cell = (@column_of(item.id) else return item).cells[set]
  Item { ..item, name: cell.name, width_at_100: cell.width_at_100 }
}
