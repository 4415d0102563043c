// One sentence on all the rotations, or all the sets. Its height is fixed, so that the drawing
// below it doesn't move during a drag.
import icons { Icon }
import widgets/toasts
import ../editor
import ../rules/advice
import ../rules/faults { faults_in }

// During a drag, only the set that's shown is checked.
type Scope = layout | all_sets | shown_set

live scope: Scope = if editor.design.sets is none {
  :layout
} else if editor.is_dragging {
  :shown_set
} else {
  :all_sets
}

live checked = if @scope == :all_sets {
  editor.set_faults
} else {
  editor.layouts.map(layout => faults_in([layout], editor.design.setup))
}

live is_empty = editor.layouts.is_empty()
live confusable = @checked.count(faults => faults.overlaps > 0)
live cut_off = @checked.count(faults => faults.is_cut_off)
live is_faulty = @confusable + @cut_off > 0
live tolerated = advice.tolerated_error(editor.design)

pub view Verdict() {
  <div class="verdict" class.faulty={@is_faulty}>
    <Icon name={if @is_faulty { icons.triangle_alert } else { icons.eye }}/>
    <div role="status">
      <strong><Headline/></strong>
      if not @is_empty { <small><Headroom/></small> }
    </div>
    if @is_faulty { <button on.click={repair()}>"Find rings that fit"</button> }
  </div>
}

view Headline() {
  (total, everywhere) = match @scope {
    :layout => (@checked.size.with_noun("rotation", "rotations"), "every rotation")
    :all_sets => (@checked.size.with_noun("set", "sets"), "every set and rotation")
    :shown_set => ("this set's {@checked.size.with_noun("rotation", "rotations")}", "this set")
  }

  if @is_empty {
    "Add a word or a box to a ring to begin"
  } else if @confusable > 0 {
    "Looks could be confused in {@confusable} of {total}"
  } else if @cut_off > 0 {
    "Something runs off the screen in {@cut_off} of {total}"
  } else {
    "Every item can be told apart, in {everywhere}"
  }
}

view Headroom() {
  if @scope == :shown_set {
    "The other sets are checked when you let go."
  } else if @tolerated is some(error) {
    "The regions stay apart for a tracker error of up to {error}°."
  } else {
    "Regions would overlap even with no tracker error."
  }
}

fn repair() {
  mended = advice.repaired(editor.design) else {
    toasts.show(
      "Scaling the rings doesn't clear this. Try smaller or fewer items, or a steadier head."
    )
    return
  }

  radii = mended.rings.map(radius => "{radius}°").join(" and ")
  spacing = if mended.items == editor.design.items { "" } else { ", with the items spaced evenly" }
  editor.change(it => it = mended)
  toasts.show("It fits at {radii}{spacing}.", kind: :success)
}
