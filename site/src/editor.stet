// The design that's open, and all that follows from it. It's saved in the browser at each change.
import storage
import extra/undo { History }
import ./rules/design { Design }
import ./rules/drag { Drag }
import ./rules/examples { Example }
import ./rules/faults { faults_by_set }
import ./rules/item { Item, Name, Place, Shape }
import ./rules/layout
import ./rules/setup { Setup }
import ./rules/variants { variant_of }

var chosen_set: Text? = none
var chosen_rotation = 0
var selected_id: Int? = none
var dragged: Drag? = none
var history = History<Design>.new()

// Undo starts over after a change from another tab, or it would erase that tab's work.
live saved = storage.slot(
  "design",
  Example.pictures_and_words.design(Setup {}),
  on.outside_change: @history.clear(),
)

pub live is_unreadable = @saved.is_unreadable
pub live can_undo = @history.can_undo()
pub live can_redo = @history.can_redo()

pub live is_dragging = @dragged is not none
pub live design = with_drag(@saved.value, @dragged)

// Checking every set takes too long for each move of the pointer, so that waits for a drag to end.
pub live settled = @saved.value
pub live set_faults = faults_by_set(@settled)

pub live selected = if @selected_id is some(id) { @design.find(id) } else { none }

// A set is chosen by its name, so it stays in sight when its table is mended and loaded again.
pub live set_index: Size = @design.sets?.names.find_where(name => @chosen_set == name) else 0
pub live layouts = layout.layouts(variant_of(@design, @set_index))

// There may be fewer rotations than when this one was chosen. With no items, there are none.
pub live rotation = if @chosen_rotation < @layouts.size { @chosen_rotation } else { 0 }
pub live shown = @layouts.get(@rotation) else layout.lay_out(@design, [])

fn with_drag(take moved: Design, drag: Drag?) -> Design {
  if drag is some(it) { it.apply(edit moved) }
  moved
}

// A drag is only shown until it's dropped, so there's nothing to put back if it's interrupted.
pub fn preview(drag: Drag?) { @dragged = drag }

pub fn drop() {
  drag = @dragged.take() else return
  change(it => drag.apply(edit it))
}

pub fn show_set(name: Str) { @chosen_set = name }

pub fn show_rotation(index: Int) { @chosen_rotation = index }

// Makes a change as one step for Undo.
pub fn change(make_change: pure fn(edit Design)) {
  before = @saved.change(newest => {
    unchanged = newest
    make_change(edit newest)
    unchanged
  })

  if before != @saved.value { @history.record(before) }
}

pub fn undo() {
  var restored = copy @saved.value
  if @history.undo(edit restored) { @saved.set(restored) }
}

pub fn redo() {
  var restored = copy @saved.value
  if @history.redo(edit restored) { @saved.set(restored) }
}

pub fn open(other: Design) {
  change(it => it = other)
  select(none)
  @chosen_set = none
  show_rotation(0)
}

pub fn select(id: Int?) { @selected_id = id }

pub fn add(name: Name, shape: Shape, ring: Size) {
  before = @design.items.size
  change(it => { _ = it.add(name, shape, ring) })
  if @design.items.get(before) is some(added) { select(added.id) }
  show_rotation(0)
}

pub fn update(changed: Item) { change(it => it.update(changed)) }

// An item's place is the one that it has in the first rotation, so that's the one to show.
pub fn move(id: Int, place: Place) {
  change(it => it.move(id, place))
  show_rotation(0)
}

pub fn remove(id: Int) {
  change(it => it.remove(id))
  select(none)
}
