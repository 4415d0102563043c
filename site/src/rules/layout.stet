// What's on the screen in each rotation, in pixels, and which of it could be confused.
import ./design { Design }
import ./item { Item, Shape }
import ./label { are_namesakes, cross_label, item_label }
import ./margin { Head }
import ./pixels { Rect, is_padded }
import ./points { point_of, start_point }
import ./rotation
import ./setup { Setup }

const cross = Shape.box(:degrees(0.5), :degrees(0.5))

// Something to look at. It's the cross at the starting point if it has no `item`. `still` has the
// margin for a head that doesn't move, and `shifted` the margin for one that does. `region` is
// what's exported and checked for overlaps, which is `shifted` unless it has grown to equal the
// others.
pub type Target {
  pub readonly item: Item?,
  pub readonly body: Rect,
  pub readonly still: Rect,
  pub readonly shifted: Rect,
  pub readonly region: Rect,
}
  claim @shifted.covers(@body) and @shifted.covers(@still) and @region.covers(@shifted)
  claim is_wide_enough(@body, @item)

// A word isn't narrower than the width that was entered, at the font size that it has here.
spec fn is_wide_enough(body: Rect, item: Item?) -> Bool {
  font_px = (body.bottom - body.top) * 5 / 6
  if item?.width_at_100 is some(entry) { 100 * (body.right - body.left) >= entry * font_px }
}

// The targets are listed by position, and the cross is at position 0. Each overlap is two
// positions.
pub type Layout { pub readonly targets: List<Target>, pub readonly overlaps: List<(Int, Int)> }
  claim every b in 0..@targets.size {
    every a in 0..b {
      @targets[a].region.overlaps(@targets[b].region) == @overlaps.has((a, b))
    }
  }
  claim every (a, b) in @overlaps { 0 <= a < b < @targets.size }
  claim starts_with_cross(@targets) and are_different(@targets)

spec fn starts_with_cross(targets: [Target]) -> Bool {
  targets.size > 0 and targets[0].item is none
}

// No item is there twice, and nor is the cross.
spec fn are_different(targets: [Target]) -> Bool {
  every b in 0..targets.size {
    every a in 0..b { targets[a].item?.id != targets[b].item?.id }
  }
}

fn Layout.new(take targets: List<Target>) -> Layout {
  proved require starts_with_cross(targets) and are_different(targets)

  Layout { overlaps: pixels.overlapping_pairs(targets.map(target => target.region)), targets }
}

// The harm to rule out is a gaze sample that counts for two targets, with no warning.
pub proof fn no_silent_double_count(layout: Layout, a: Size, b: Size, x: Int, y: Int) {
  require a < b < layout.targets.size
  require layout.targets[a].region.has(x, y), layout.targets[b].region.has(x, y)
  claim layout.overlaps.has((a, b))
}

// Lays out every rotation. Items differ in size, so one rotation may be clear when another isn't.
pub fn layouts(design: Design) -> List<Layout> {
  spec rotations = rotation.rotations(design)
  claim result.size == rotations.size
  claim every index, layout in result { shows(layout, rotations[index]) }
  claim every layout in result {
    every target in layout.targets { is_in_place(target, design) }
  }

  claim every layout in result { has_regions(layout.targets, design) }

  rotation.rotations(design).map(items => lay_out(design, items))
}

// The cross comes first, and then each item.
pub spec fn shows(layout: Layout, items: [Item]) -> Bool {
  layout.targets.size == items.size + 1
    and layout.targets[0].item is none
    and every index, item in items { layout.targets[index + 1].item == item }
}

// A target is sized for the place that it has in this rotation, and so is its margin.
pub spec fn is_in_place(target: Target, design: Design) -> Bool {
  body = match target.item {
    some(item) => item.body_at(design.setup, point_of(design, item.place))
    none => cross.body_at(design.setup, start_point(design), "")
  }

  target.body == body and target.shifted == margin.shifted_around(design.setup, body)
}

// A region is just its target's margin, unless the design asks for equal ones.
pub spec fn has_regions(targets: [Target], design: Design) -> Bool {
  if design.equal_regions { return are_equalized(targets) }
  every target in targets { target.region == target.shifted }
}

// The items' regions have one size, which is as wide as some item's margin and as tall as some
// item's. Each is padded evenly around its own margin, and the cross's isn't padded at all.
spec fn are_equalized(targets: [Target]) -> Bool {
  (every target in targets { is_padded(target.region, target.shifted) })
    and targets[0].region == targets[0].shifted
    and every at in 1..targets.size {
      size = size_of(targets[at].region)
      (every other in 1..targets.size { size_of(targets[other].region) == size })
        and (any widest in 1..targets.size { size_of(targets[widest].shifted).0 == size.0 })
        and any tallest in 1..targets.size { size_of(targets[tallest].shifted).1 == size.1 }
    }
}

pub spec fn size_of(rect: Rect) -> (Int, Int) { (rect.right - rect.left, rect.bottom - rect.top) }

pub fn lay_out(design: Design, items: [Item]) -> Layout {
  proved require every b in 0..items.size {
    every a in 0..b { items[a].id != items[b].id }
  }

  claim shows(result, items)
  claim every target in result.targets { is_in_place(target, design) }
  claim has_regions(result.targets, design)

  setup = design.setup
  var targets: List<Target> = [
    with_margins(setup, none, cross.body_at(setup, start_point(design), "")),
  ]
  for done, item in items {
    invariant targets.size == done + 1 and targets[0].item is none
    invariant every at in 1..targets.size { targets[at].item == items[at - 1] }
    invariant every target in targets { is_in_place(target, design) }
    invariant every target in targets { target.region == target.shifted }

    body = item.body_at(setup, point_of(design, item.place))
    targets.push(with_margins(setup, item, body))
  }

  Layout(if design.equal_regions { equalized(targets) } else { targets })
}

// Gives every item's region the width of the widest, and the height of the tallest.
fn equalized(take targets: List<Target>) -> List<Target> {
  proved require starts_with_cross(targets) and targets[0].region == targets[0].shifted
  claim are_equalized(result) and result.size == old targets.size
  claim every at, target in result {
    before = (old targets)[at]
    target.item == before.item and target.body == before.body and target.shifted == before.shifted
  }

  width = targets[1..].map(target => target.shifted.width()).max() else return targets
  height = targets[1..].map(target => target.shifted.height()).max() else return targets
  for at in 1..targets.size {
    targets[at].region = targets[at].shifted.grown_to(width, height)
  }

  targets
}

fn with_margins(setup: Setup, take item: Item?, body: Rect) -> Target {
  proved require is_wide_enough(body, item)

  still = margin.reported_from(setup, body, Head {})
  shifted = margin.shifted_around(setup, body)
  Target { item, body, still, shifted, region: shifted }
}

pub fn Layout.position_of(self, item: Item) -> Int? {
  @targets.find_where(target => target.item?.id == item.id)
}

// Returns the other positions whose regions overlap this one's.
pub fn Layout.confused_with(self, position: Int) -> List<Int> {
  claim every (a, b) in @overlaps {
    (a != position or result.has(b)) and (b != position or result.has(a))
  }

  claim every other in result {
    @overlaps.has((position, other)) or @overlaps.has((other, position))
  }

  var others = List<Int>()
  for (first, second) in @overlaps {
    if first == position { others.push(second) }
    if second == position { others.push(first) }
  }

  others
}

// Returns the positions of the targets that aren't wholly on the screen. A margin needn't be.
pub fn Layout.cut_off(self, setup: Setup) -> List<Int> {
  claim every at, target in @targets { result.has(at) == not setup.screen().covers(target.body) }
  claim every at in result { 0 <= at < @targets.size }

  var positions = List<Int>()
  for position, target in @targets {
    if not setup.screen().covers(target.body) { positions.push(position) }
  }

  positions
}

pub fn Layout.is_clear(self, setup: Setup) -> Bool {
  spec is_on_screen = every target in @targets { setup.screen().covers(target.body) }
  claim result == (@overlaps.is_empty() and is_on_screen)

  @overlaps.is_empty() and @cut_off(setup).is_empty()
}

pub table Cause | label: Str {
  collision     | "They cover each other"
  tracker_error | "Even with the head still"
  head_shift    | "When the head shifts"
  equal_regions | "Only with equal regions"
}

// Says why two targets' regions overlap.
pub fn cause(first: Target, second: Target) -> Cause {
  if first.body.overlaps(second.body) { return :collision }
  if first.still.overlaps(second.still) { return :tracker_error }
  if first.shifted.overlaps(second.shifted) { :head_shift } else { :equal_regions }
}

// A label goes by the names that are shown. For one that no set changes, see `Design.role_of`.
pub fn Layout.label(self, position: Int) -> Text {
  require 0 <= position < @targets.size
  claim never panics
  claim terminates

  item = @targets[position].item else return cross_label
  item_label(item, @has_namesake(item))
}

fn Layout.has_namesake(self, item: Item) -> Bool {
  @targets.any(target => target.item is some(other) and are_namesakes(other, item))
}

// A label stands for just one target.
pub proof fn label_is_unique(layout: Layout, a: Size, b: Size) {
  require a < layout.targets.size, b < layout.targets.size
  claim (layout.label(a) == layout.label(b)) == (a == b)

  if a != b and layout.targets[a].item is some(first) and layout.targets[b].item is some(second) {
    label.labels_differ(first, layout.has_namesake(first), second, layout.has_namesake(second))
  }
}
