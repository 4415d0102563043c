// Pressing a control takes the focus from a field, and so enters what's been typed there. That
// could move or cover the control before the button is let go, and lose its click. So the focus
// stays in the field until the click is on its way, and moves just before the control hears it.
import browser

const fields = "select, input:not([type=checkbox], [type=radio])"

// The field that the click has just taken the focus from.
var left_field: HTMLInputElement? = none

pub fn watch() {
  document.on_mousedown(event => keep_focus(event), capture: true)
  document.on_click(event => move_focus(event), capture: true)
  document.on_click(_ => leave_again_if_refused(), capture: true)
}

fn keep_focus(event: MouseEvent) {
  if control_that_ends_entry(event) is not none { event.prevent_default() }
}

fn move_focus(event: MouseEvent) {
  control = control_that_ends_entry(event) else return
  @left_field = document.active_element?.as<HTMLInputElement>()
  control.focus(focus_visible: false, prevent_scroll: true)
}

// Stet gives a refusal's notice as the focus leaves an invalid field. But when a listener moves the
// focus, the entry isn't checked until that listener has ended, so this has to be a second one.
fn leave_again_if_refused() {
  field = @left_field.take() else return
  if field.validity.valid { return }
  control = document.active_element else return
  field.focus(prevent_scroll: true)
  control.focus(focus_visible: false, prevent_scroll: true)
}

fn control_that_ends_entry(event: MouseEvent) -> HTMLElement? {
  (focused, target) = (try document.active_element, try event.target?.as<Element>())

  // Another field needs the press itself, to place the caret or to open.
  if event.button != 0 or not focused.matches(fields) or target.closest(fields) is not none {
    return none
  }

  target.closest("button, label")?.as<HTMLElement>()
}
