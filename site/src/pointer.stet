// Follows the pointer over the drawing of the screen.
import browser
import ./editor
import ./rules/drag { Drag, Grip }

// A press that moves less than this many pixels is a click.
const slack = 4.0

// `center` is where the thing was on the participant's screen, so that it doesn't jump when it's
// held by a corner. A ring has none.
data Press { grip: Grip, center: (F64, F64)?, pointer_id: Int, x: F64, y: F64 }

var press: Press? = none

// The pixel of the participant's screen that the pointer is over.
pub var hovered: (F64, F64)? = none

// A finger doesn't take the focus from a field as a mouse does, so what's been typed there would be
// lost when the old item's fields go.
pub action select(id: Int?) {
  restart if running

  if document.active_element?.as<HTMLInputElement>() is some(field) { field.blur() }
  await next_draw()
  editor.select(id)
}

pub fn grab(grip: Grip, center: (F64, F64)?, event: PointerEvent) {
  if event.button != 0 or editor.is_dragging { return }
  if grip is :item(id) {
    select(id)

    // The later rotations follow from the first, so items are placed only there.
    if editor.rotation > 0 { return }
  }

  @press = Press { grip, center, pointer_id: event.id, x: event.client_x, y: event.client_y }
}

// The event has to be the whole drawing's.
pub fn follow(event: PointerEvent) {
  setup = editor.design.setup
  scale = F64(setup.width_px) / event.width
  pixel = (event.x * scale, event.y * scale)
  @hovered = pixel

  held = @press else return
  if held.pointer_id != event.id { return }
  (right, down) = (event.client_x - held.x, event.client_y - held.y)
  if right.hypot(down) < slack and not editor.is_dragging { return }
  (x, y) = held.center.map(from => (from.0 + right * scale, from.1 + down * scale)) else pixel
  editor.preview(Drag { grip: held.grip, to: setup.point_at(x, y) })
}

pub fn release(event: PointerEvent) {
  if @press?.pointer_id != event.id { return }
  @press = none
  editor.drop()
}

pub fn cancel() {
  @press = none
  editor.preview(none)
}

pub fn leave() { @hovered = none }
