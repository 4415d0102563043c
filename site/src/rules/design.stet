// Everything that the experimenter chooses: the setup, the rings and the items on them.
import json { Json }
import ./item { Direction, Item, ItemId, Name, Place, Shape, direction_near, max_items }
import ./setup { Point, Setup }
import ./sight

pub const max_rings = 6

// With these limits, no ring reaches 90° from the screen's center, where it would leave its plane.
pub type Radius = Decimal(1) where 0.5 <= it <= 45
pub const radius_hint = "Enter 0.5 to 45 degrees. Use at most 1 decimal place."

pub type Offset = Decimal(1) where -30 <= it <= 30
pub const offset_hint = "Enter -30 to 30 degrees. Use at most 1 decimal place."

// The starting point of gaze, in degrees from the screen's center.
pub data Start { right: Offset = 0, up: Offset = 0 }

pub type Design {
  pub setup: Setup,
  pub start: Start,
  pub readonly rings: List<Radius>,
  pub readonly items: List<Item>,
}
  claim 1 <= @rings.size <= max_rings
  claim every item in @items { item.place.ring < @rings.size }
  // allow(slow-guard): There are only a few ids, so a long list soon repeats one.
  claim every b in 0..@items.size {
    every a in 0..b { @items[a].id != @items[b].id }
  }

pub Design is Json

pub proof fn items_are_limited(design: Design) {
  claim design.items.size <= max_items

  pigeonhole_in_range(design.items, item => item.id, 1, max_items + 1)
}

pub fn Design.new(setup: Setup, radius: Radius) -> Design {
  Design { setup, start: Start {}, rings: [radius], items: [] }
}

// Reads a saved design. One that lacks a setting is refused, since a default would take its place
// and change every rectangle.
pub fn Design.read(text: Str) -> Design? {
  design = try json.try_decode<Design>(text)
  is_whole = has_settings_of(text, json.encode(design)) catch _ { false }
  if is_whole { design } else { none }
}

fn has_settings_of(text: Str, whole: Str) -> Bool {
  (found, needed) = (json.parse(text), json.parse(whole))
  for part in ["setup", "start"] {
    for setting in needed.at(part).entries() {
      if not found.at(part).at(setting.name).has_value() { return false }
    }
  }

  true
}

pub fn radius_near(degrees: F64) -> Radius {
  Radius.units((degrees * 10.0).round().to_int_clamped(5, 450))
}

pub fn Design.start_point(self) -> Point {
  distance = F64(@setup.distance_cm)
  Point {
    x: distance * F64(@start.right).to_radians().tan(),
    y: -distance * F64(@start.up).to_radians().tan(),
  }
}

pub fn Design.point_of(self, place: Place) -> Point {
  sight.point_on_ring(@setup, @start_point(), F64(@rings[place.ring]), F64(place.direction))
}

pub fn Design.find(self, id: Int) -> Item? { @items.first_where(item => item.id == id) }

// Returns a ring's items, clockwise from the top.
pub fn Design.items_on(self, ring: Size) -> List<Item> {
  @items.filter(item => item.place.ring == ring).sorted_by(item => item.place.direction)
}

// Puts a new item in the ring's widest gap. Returns none if the design is full or has no such ring.
pub fn Design.add(edit self, name: Name, shape: Shape, ring: Size) -> ItemId? {
  if ring >= @rings.size { return none }
  place = Place { ring, direction: middle_of_widest_gap(@items_on(ring)) }
  for id in 1..=max_items {
    if @items.all(item => item.id != id) {
      @items.push(Item { id, name, shape, place })
      return id
    }
  }

  none
}

fn middle_of_widest_gap(clockwise: [Item]) -> Direction {
  var stops = clockwise.map(item => Int(item.place.direction.units))
  stops.push((stops.first() else return 0) + 3600)
  var widest = 1
  for end in 1..stops.size {
    if stops[end] - stops[end - 1] > stops[widest] - stops[widest - 1] { widest = end }
  }

  direction_near(F64(stops[widest - 1] + stops[widest]) / 20.0)
}

// Replaces the item that has the same id. Nothing happens if that item or its new ring has gone.
pub fn Design.update(edit self, changed: Item) {
  index = @items.find_where(item => item.id == changed.id) else return
  if changed.place.ring < @rings.size { @items[index] = changed }
}

pub fn Design.move(edit self, id: Int, place: Place) {
  item = @find(id) else return
  @update(Item { ..item, place })
}

pub fn Design.remove(edit self, id: Int) {
  _ = @items.remove(@items.find_where(item => item.id == id) else return)
}

// The first item stays where it is, and the others keep their order.
pub fn Design.space_evenly(edit self, ring: Size) {
  clockwise = @items_on(ring)
  for index, item in clockwise {
    degrees = F64(clockwise[0].place.direction) + 360.0 * F64(index) / F64(clockwise.size)
    @move(item.id, Place { ring, direction: direction_near(degrees) })
  }
}

pub fn Design.add_ring(edit self, radius: Radius) {
  if @rings.size < max_rings { @rings.push(radius) }
}

pub fn Design.set_radius(edit self, ring: Size, radius: Radius) {
  if ring < @rings.size { @rings[ring] = radius }
}

pub fn Design.can_remove_ring(self, ring: Size) -> Bool {
  ring < @rings.size and @rings.size > 1 and @items.all(item => item.place.ring != ring)
}

pub fn Design.remove_ring(edit self, ring: Size) {
  // No item is lost, or ends up at another distance from the cross.
  claim @items.size == old @items.size
  claim every index, item in @items {
    @rings[item.place.ring] == (old @rings)[(old @items)[index].place.ring]
  }

  if not @can_remove_ring(ring) { return }
  _ = @rings.remove(ring)
  for edit item in @items {
    if item.place.ring > ring { item.place.ring -= 1 }
  }
}
