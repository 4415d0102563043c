// What the drawings share, and the items' colors.
import ../rules/item { Item }
import ../rules/layout { Layout }
import ../rules/pixels { Rect }

// style.css gives each of these its color.
const tints: List<Literal> = ["tint-0", "tint-1", "tint-2", "tint-3", "tint-4", "tint-5"]

// Returns the class for an item's color, which it keeps in every rotation and set.
pub fn tint(item: Item) -> Literal { tints[item.id % tints.size] }

pub view Area(area: Rect, ...rect) {
  <rect x={area.left} y={area.top} width={area.width()} height={area.height()} .../>
}

// Marks the pixels that are in two regions.
pub view Overlaps(layout: Layout) {
  for (first, second) in layout.overlaps key "{first} {second}" {
    shared = layout.targets[first].region.shared_with(layout.targets[second].region) else continue
    <Area class="overlap" area={shared}/>
  }
}
