// One sentence on the whole set of rotations. Its height is fixed, so that the drawing below it
// doesn't move during a drag.
import icons { Icon }
import widgets/toasts
import ../editor
import ../rules/advice

live total = editor.layouts.size
live confusable = editor.layouts.count(layout => not layout.overlaps.is_empty())
live cut_off = editor.layouts.count(layout => not layout.cut_off(editor.design.setup).is_empty())
live is_faulty = @confusable + @cut_off > 0
live tolerated = advice.tolerated_error(editor.design)

pub view Verdict() {
  <div class="verdict" class.faulty={@is_faulty}>
    <Icon name={if @is_faulty { icons.triangle_alert } else { icons.eye }}/>
    <div role="status">
      <strong><Headline/></strong>
      if @total > 0 { <small><Headroom/></small> }
    </div>
    if @is_faulty { <button on.click={repair()}>"Find rings that fit"</button> }
  </div>
}

view Headline() {
  rotations = @total.with_noun("rotation", "rotations")

  if @total == 0 {
    "Add a word or a box to a ring to begin"
  } else if @confusable > 0 {
    "Looks could be confused in {@confusable} of {rotations}"
  } else if @cut_off > 0 {
    "Something runs off the screen in {@cut_off} of {rotations}"
  } else {
    "Every item can be told apart, in every rotation"
  }
}

view Headroom() {
  if @tolerated is some(error) {
    "The regions stay apart for a tracker error of up to {error}°."
  } else {
    "Regions would overlap even with no tracker error."
  }
}

fn repair() {
  mended = advice.repaired(editor.design) else {
    toasts.show(
      "Scaling the rings doesn't clear this. Try smaller or fewer items, or a steadier head."
    )
    return
  }

  radii = mended.rings.map(radius => "{radius}°").join(" and ")
  spacing = if mended.items == editor.design.items { "" } else { ", with the items spaced evenly" }
  editor.change(it => it = mended)
  toasts.show("It fits at {radii}{spacing}.", kind: :success)
}
