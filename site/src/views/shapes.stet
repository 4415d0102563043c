// What the large drawing of the screen and the small ones share.
import ../rules/layout { Layout }
import ../rules/pixels { Rect }

// style.css has this many classes, from tint-0 up.
pub const tint_count = 6

pub view Area(area: Rect, ...rect) {
  <rect x={area.left} y={area.top} width={area.width()} height={area.height()} .../>
}

// Marks the pixels that are in two regions.
pub view Overlaps(layout: Layout) {
  for (first, second) in layout.overlaps key "{first} {second}" {
    shared = layout.targets[first].region.shared_with(layout.targets[second].region) else continue
    <Area class="overlap" area={shared}/>
  }
}
