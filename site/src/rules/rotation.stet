// Rotating the items through the positions, to balance trials. The positions are the places where
// the items were put, in order of ring and then clockwise from the top.
import ./design { Design }
import ./item { Item, Place }
import ./variants { variant_count, variant_of }

// Returns the full set of rotations. Each lists its items by position, and the first is the design
// as it was drawn. From one to the next, every item moves on by a position, from ring to ring too.
pub fn rotations(design: Design) -> List<List<Item>> {
  spec count = design.items.size
  claim result.size == count and every rotation in result { rotation.size == count }

  // Each item takes each position exactly once.
  claim every item in design.items {
    every position in 0..count { times_at(result, item.id, position) == 1 }
  }

  // A position is the same place in every rotation, and no rotation shows an item twice.
  claim every rotation in result {
    every b in 0..count {
      rotation[b].place == result[0][b].place
        and every a in 0..b { rotation[a].id != rotation[b].id }
    }
  }

  // Every rotation has just the design's items, and changes nothing about one but its place.
  claim every rotation in result {
    every item in design.items {
      any moved in rotation { is_moved(moved, item) }
    }
  }

  claim every rotation in result {
    every moved in rotation {
      any item in design.items { is_moved(moved, item) }
    }
  }

  // The first rotation has each item where it was put.
  claim every item in design.items { result[0].has(item) }

  first = by_position(design)
  all = List.filled_by(first.size, steps => moved_on(first, steps))
  prove every home in 0..count {
    every position in 0..count { times_at(all, first[home].id, position) == 1 }
  } by {
    arrives_once(first, all, home, position)
  }

  prove every steps in 0..count {
    every home in 0..count { is_moved(all[steps][(home + steps) % count], first[home]) }
  }

  prove every steps in 0..count {
    every at in 0..count {
      came = first[steps_back(at, steps, count)]
      design.items.has(came) and is_moved(all[steps][at], came)
    }
  }

  all
}

pub spec fn is_moved(moved: Item, item: Item) -> Bool {
  moved == Item { ..item, place: moved.place }
}

pub spec fn times_at(all: [List<Item>], id: Int, position: Int) -> Int {
  all.count(rotation => rotation.get(position)?.id == id)
}

// Only one number of steps takes the item that starts at `home` to `position`.
proof fn arrives_once(first: [Item], all: [List<Item>], home: Int, position: Int) {
  require 0 <= home < first.size, 0 <= position < first.size, all.size == first.size
  require every b in 0..first.size {
    every a in 0..b { first[a].id != first[b].id }
  }

  require every steps in 0..all.size { all[steps] == moved_on(first, steps) }
  claim times_at(all, first[home].id, position) == 1

  steps = steps_back(position, home, first.size)
  count_differs_at(all, steps, rotation => rotation.get(position)?.id == first[home].id, _ => false)
}

fn by_position(design: Design) -> List<Item> {
  claim is_permutation(result, design.items)
  claim every b in 0..result.size {
    every a in 0..b { result[a].id != result[b].id }
  }

  reordered(design.items, in_order(places_in(design)))
}

fn reordered(items: [Item], order: [Int]) -> List<Item> {
  proved require is_permutation(order, range_list(0, items.size))
  proved require every index in order { 0 <= index < items.size }
  claim result.size == order.size
  claim every at, index in order { identical(result[at], items[index]) }
  claim is_permutation(result, items)

  picked = List.filled_by(order.size, at => items[order[at]])
  proof keeps_items(items, order, picked)
  picked
}

proof fn keeps_items<T: Exact>(items: [T], order: [Int], picked: [T]) {
  require is_permutation(order, range_list(0, items.size)), picked.size == order.size
  require every at, index in order {
    0 <= index < items.size and identical(picked[at], items[index])
  }

  claim is_permutation(picked, items)

  // Both lists look up the same indexes, in different orders.
  indexes = range_list(0, items.size)
  permutation_map(order, indexes, index => items[index])
  prove identical(indexes.map(index => items[index]), items)
  prove identical(order.map(index => items[index]), picked)
}

fn places_in(design: Design) -> List<Place> { design.items.map(item => item.place) }

// Returns the indexes of the places, by position. This sees nothing else of the items, so every
// stimulus set has the same order.
fn in_order(places: [Place]) -> List<Int> {
  claim is_permutation(result, range_list(0, places.size))
  claim result.size == places.size and every index in result { 0 <= index < places.size }
  claim every b in 0..result.size {
    every a in 0..b { result[a] != result[b] }
  }

  indexes = List.filled_by(places.size, index => Int(index))
  indexes.sorted_by(index => (places[index].ring, places[index].direction))
}

// Names and widths make no difference to which item is in a position.
pub proof fn sets_rotate_alike(design: Design, set: Size, steps: Size, at: Size) {
  require set < variant_count(design), steps < design.items.size, at < design.items.size
  claim rotations(variant_of(design, set))[steps][at].id == rotations(design)[steps][at].id

  variant = variant_of(design, set)
  prove identical(places_in(variant), places_in(design))
  home = steps_back(at, steps, design.items.size)
  came = in_order(places_in(design))[home]
  prove by_position(design)[home].id == design.items[came].id
  prove by_position(variant)[home].id == variant.items[came].id
  prove rotations(design)[steps][at].id == by_position(design)[home].id
  prove rotations(variant)[steps][at].id == by_position(variant)[home].id
}

// The rest of a design makes no difference to its rotations.
pub proof fn only_items_matter(a: Design, b: Design, steps: Size, at: Size) {
  require identical(a.items, b.items), steps < a.items.size, at < a.items.size
  claim rotations(a)[steps][at] == rotations(b)[steps][at]
}

fn moved_on(first: [Item], steps: Int) -> List<Item> {
  require 0 <= steps < first.size
  claim result.size == first.size
  claim every at in 0..first.size {
    result[at] == Item { ..first[steps_back(at, steps, first.size)], place: first[at].place }
  }

  List.filled_by(first.size, at => Item {
    ..first[steps_back(at, steps, first.size)],
    place: first[at].place,
  })
}

fn steps_back(position: Size, steps: Size, count: Size) -> Int {
  if steps <= position { position - steps } else { position - steps + count }
}
