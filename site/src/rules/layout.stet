// What's on the screen in each rotation, in pixels, and which of it could be confused.
import ./design { Design }
import ./item { Item, Shape }
import ./label { cross_label, item_label }
import ./margin { Head }
import ./pixels { Rect }
import ./rotation
import ./setup { Setup }

const cross = Shape.box(:degrees(0.5), :degrees(0.5))

// Something to look at. It's the cross at the starting point if it has no `item`. `still` has the
// margin for a head that doesn't move, and `region` the margin for one that does.
pub type Target {
  pub readonly item: Item?,
  pub readonly body: Rect,
  pub readonly still: Rect,
  pub readonly region: Rect,
}
  claim @region.covers(@body)

// The targets are listed by position, and the cross is at position 0. Each overlap is two
// positions.
pub type Layout { pub readonly targets: List<Target>, pub readonly overlaps: List<(Int, Int)> }
  claim every b in 0..@targets.size {
    every a in 0..b {
      @targets[a].region.overlaps(@targets[b].region) == @overlaps.has((a, b))
    }
  }
  claim every (a, b) in @overlaps { 0 <= a < b < @targets.size }

fn Layout.new(take targets: List<Target>) -> Layout {
  Layout { overlaps: pixels.overlapping_pairs(targets.map(target => target.region)), targets }
}

// The harm to rule out is a gaze sample that counts for two targets, with no warning.
pub proof fn no_silent_double_count(layout: Layout, a: Size, b: Size, x: Int, y: Int) {
  require a < b < layout.targets.size
  require layout.targets[a].region.has(x, y), layout.targets[b].region.has(x, y)
  claim layout.overlaps.has((a, b))
}

// Lays out every rotation. Items differ in size, so one rotation may be clear when another isn't.
pub fn layouts(design: Design) -> List<Layout> {
  spec rotations = rotation.rotations(design)
  claim result.size == rotations.size
  claim every index, layout in result { shows(layout, rotations[index]) }

  rotation.rotations(design).map(items => lay_out(design, items))
}

spec fn shows(layout: Layout, items: [Item]) -> Bool {
  layout.targets.size == items.size + 1
    and every index, item in items { layout.targets[index + 1].item == item }
}

pub fn lay_out(design: Design, items: [Item]) -> Layout {
  claim shows(result, items)

  setup = design.setup
  var targets: List<Target> = [
    with_margins(setup, none, cross.body_at(setup, design.start_point(), "")),
  ]
  for item in items {
    body = item.shape.body_at(setup, design.point_of(item.place), item.name)
    targets.push(with_margins(setup, item, body))
  }

  Layout(targets)
}

fn with_margins(setup: Setup, take item: Item?, body: Rect) -> Target {
  still = margin.reported_from(setup, body, Head {})
  Target { item, body, still, region: margin.region_around(setup, body) }
}

// Returns the other positions whose regions overlap this one's.
pub fn Layout.confused_with(self, position: Int) -> List<Int> {
  claim every (a, b) in @overlaps {
    (a != position or result.has(b)) and (b != position or result.has(a))
  }

  var others = List<Int>()
  for (first, second) in @overlaps {
    if first == position { others.push(second) }
    if second == position { others.push(first) }
  }

  others
}

// Returns the positions of the targets that aren't wholly on the screen. A margin needn't be.
pub fn Layout.cut_off(self, setup: Setup) -> List<Int> {
  var positions = List<Int>()
  for position, target in @targets {
    if not setup.screen().covers(target.body) { positions.push(position) }
  }

  positions
}

pub fn Layout.is_clear(self, setup: Setup) -> Bool {
  spec is_on_screen = every target in @targets { setup.screen().covers(target.body) }
  claim result == (@overlaps.is_empty() and is_on_screen)

  @overlaps.is_empty() and @cut_off(setup).is_empty()
}

pub table Cause | label: Str {
  collision     | "They cover each other"
  tracker_error | "Even with the head still"
  head_shift    | "When the head shifts"
}

// Says why two targets' regions overlap.
pub fn cause(first: Target, second: Target) -> Cause {
  if first.body.overlaps(second.body) { return :collision }
  if first.still.overlaps(second.still) { :tracker_error } else { :head_shift }
}

pub fn Layout.label(self, position: Int) -> Text {
  item = @targets[position].item else return cross_label
  item_label(item, @targets.count(other => other.item?.name == item.name) > 1)
}
