// Everything that the experimenter chooses: the setup, the rings, the items on them, the
// stimulus sets and whether the items' regions are made equal.
import json { Json }
import ./item { Direction, Item, ItemId, Name, Place, Shape, direction_near, max_items }
import ./label { are_namesakes, item_label }
import ./sets { Sets }
import ./setup { Setup }

pub const max_rings = 6

// With these limits, no ring reaches 90° from the screen's center, where it would leave its plane.
pub type Radius = Decimal(1) where 0.5 <= it <= 45
pub const radius_hint = "Enter 0.5 to 45 degrees. Use at most 1 decimal place."

pub type Offset = Decimal(1) where -30 <= it <= 30
pub const offset_hint = "Enter -30 to 30 degrees. Use at most 1 decimal place."

// The starting point of gaze, in degrees from the screen's center.
pub data Start { right: Offset = 0, up: Offset = 0 }

pub type Design {
  pub setup: Setup,
  pub start: Start,
  pub readonly rings: List<Radius>,
  pub readonly items: List<Item>,
  pub readonly sets: Sets? = none,
  pub equal_regions: Bool = false,
}
  claim 1 <= @rings.size <= max_rings
  claim every item in @items { item.place.ring < @rings.size }
  // allow(slow-guard): There are only a few ids, so a long list soon repeats one.
  claim every b in 0..@items.size {
    every a in 0..b { @items[a].id != @items[b].id }
  }
  claim if @sets is some(sets) { sets.suit(@items) }

// With equal regions off, a design is saved just as it was before they could be turned on.
pub Design is Json { omits_defaults = true }

pub proof fn items_are_limited(design: Design) {
  claim design.items.size <= max_items

  pigeonhole_in_range(design.items, item => item.id, 1, max_items + 1)
}

pub fn Design.new(setup: Setup, radius: Radius) -> Design {
  Design { setup, start: Start {}, rings: [radius], items: [] }
}

pub fn radius_near(degrees: F64) -> Radius {
  Radius.units((degrees * 10.0).round().to_int_clamped(5, 450))
}

pub fn Design.find(self, id: Int) -> Item? { @items.first_where(item => item.id == id) }

// An item's role is its label in the layout itself, whatever a set calls it. For its label in a
// set, see `Layout.label`.
pub fn Design.role_of(self, item: Item) -> Text {
  item_label(item, @items.any(other => are_namesakes(other, item)))
}

// Returns a ring's items, clockwise from the top.
pub fn Design.items_on(self, ring: Size) -> List<Item> {
  @items.filter(item => item.place.ring == ring).sorted_by(item => item.place.direction)
}

// Puts a new item in the ring's widest gap. Returns none if the design is full or has no such ring.
pub fn Design.add(edit self, name: Name, shape: Shape, ring: Size) -> ItemId? {
  if ring >= @rings.size { return none }
  place = Place { ring, direction: middle_of_widest_gap(@items_on(ring)) }
  for id in 1..=max_items {
    if @items.all(item => item.id != id) {
      @items.push(Item { id, name, shape, place })
      return id
    }
  }

  none
}

fn middle_of_widest_gap(clockwise: [Item]) -> Direction {
  var stops = clockwise.map(item => Int(item.place.direction.units))
  stops.push((stops.first() else return 0) + 3600)
  var widest = 1
  for end in 1..stops.size {
    if stops[end] - stops[end - 1] > stops[widest] - stops[widest - 1] { widest = end }
  }

  direction_near(F64(stops[widest - 1] + stops[widest]) / 20.0)
}

// Replaces the item that has the same id. Nothing happens if that item or its new ring has gone, or
// if a box would be left with a column of words' widths.
pub fn Design.update(edit self, changed: Item) {
  claim @sets == old @sets

  index = @items.find_where(item => item.id == changed.id) else return
  if @sets?.column_of(changed.id) is some(column) and not column.suits(changed) { return }
  if changed.place.ring < @rings.size { @items[index] = changed }
}

pub fn Design.move(edit self, id: Int, place: Place) {
  item = @find(id) else return
  @update(Item { ..item, place })
}

// The item's column goes too, or the next item to get this id would take it over.
pub fn Design.remove(edit self, id: Int) {
  claim @sets?.names == (old @sets)?.names
  claim if @sets is some(sets) and old @sets is some(before) {
    every column in before.columns { sets.columns.has(column) == (column.item_id != id) }
  }

  _ = @items.remove(@items.find_where(item => item.id == id) else return)
  if edit @sets is some(sets) { sets.remove_column(id) }
}

// The first item stays where it is, and the others keep their order.
pub fn Design.space_evenly(edit self, ring: Size) {
  clockwise = @items_on(ring)
  for index, item in clockwise {
    degrees = F64(clockwise[0].place.direction) + 360.0 * F64(index) / F64(clockwise.size)
    @move(item.id, Place { ring, direction: direction_near(degrees) })
  }
}

pub fn Design.add_ring(edit self, radius: Radius) {
  if @rings.size < max_rings { @rings.push(radius) }
}

pub fn Design.set_radius(edit self, ring: Size, radius: Radius) {
  if ring < @rings.size { @rings[ring] = radius }
}

pub fn Design.can_remove_ring(self, ring: Size) -> Bool {
  ring < @rings.size and @rings.size > 1 and @items.all(item => item.place.ring != ring)
}

pub fn Design.remove_ring(edit self, ring: Size) {
  // No item is lost, or ends up at another distance from the cross.
  claim @items.size == old @items.size
  claim every index, item in @items {
    @rings[item.place.ring] == (old @rings)[(old @items)[index].place.ring]
  }

  if not @can_remove_ring(ring) { return }
  _ = @rings.remove(ring)
  for edit item in @items {
    if item.place.ring > ring { item.place.ring -= 1 }
  }
}

// Nothing happens if the sets were made for other items.
pub fn Design.use_sets(edit self, take sets: Sets) {
  if sets.suit(@items) { @sets = sets }
}

pub fn Design.remove_sets(edit self) { @sets = none }

// Returns this design without its sets, and with other items in its items' places.
pub fn Design.with_items(self, take items: List<Item>) -> Design {
  proved require items.size == @items.size
    and every at, item in items { item.id == @items[at].id and item.place == @items[at].place }

  Design {
    setup: @setup,
    start: @start,
    rings: @rings,
    items,
    sets: none,
    equal_regions: @equal_regions,
  }
}
