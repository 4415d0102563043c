// The shortcuts that work anywhere on the page, outside its fields.
import widgets/shortcuts { Command }
import ./editor
import ./pointer

pub type Shortcut = undo | redo | remove | deselect

pub const commands = [
  Command { id: Shortcut.undo, label: "Undo", keys: "mod+z" },
  Command { id: Shortcut.redo, label: "Redo", keys: "mod+shift+z" },
  Command { id: Shortcut.remove, label: "Remove the selected item", keys: "delete" },
  Command { id: Shortcut.deselect, label: "Cancel a drag, and deselect", keys: "escape" },
]

var listener = shortcuts.Listener()

pub fn press(event: KeyEvent) {
  shortcut = @listener.press(event, commands) else return
  pointer.cancel()
  match shortcut {
    :undo => editor.undo()
    :redo => editor.redo()
    :remove => if editor.selected is some(item) { editor.remove(item.id) }
    :deselect => editor.select(none)
  }
}
