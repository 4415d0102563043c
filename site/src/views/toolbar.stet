// The buttons that act on the whole design.
import browser
import icons { Icon }
import uploads
import widgets/dialog
import widgets/menus
import widgets/toasts
import ../chosen_file { read_text }
import ../editor
import ../rules/design { Design }
import ../rules/design_file
import ../rules/examples { Example, loses_work }
import ./export_dialog { ExportDialog }
import ./sets_dialog { SetsDialog }

pub view Toolbar() {
  var is_exporting = false
  var is_editing_sets = false

  <div class="toolbar">
    <button
      class="ghost icon"
      aria-label="Undo"
      data-tip="Undo"
      disabled={not editor.can_undo}
      on.click={editor.undo()}
    >
      <Icon name={icons.undo_2}/>
    </button>
    <button
      class="ghost icon"
      aria-label="Redo"
      data-tip="Redo"
      disabled={not editor.can_redo}
      on.click={editor.redo()}
    >
      <Icon name={icons.redo_2}/>
    </button>
    <menus.Menu class="ghost">
      view label() { "New" <Icon name={icons.chevron_down}/> }
      for example in Example.all {
        <menus.MenuItem on.click={open_example(example)}>{example.label}</menus.MenuItem>
      }
    </menus.Menu>
    <uploads.FileButton
      class="ghost"
      accept=".json"
      multiple={false}
      data-tip="Open a layout file"
      on.files={for file in value { open_file(file) }}
    >
      "Open"
    </uploads.FileButton>
    <button class="ghost" data-tip="Save this layout as a file" on.click={save_file()}>
      "Save"
    </button>
    <button class="ghost" aria-label="Stimulus sets" on.click={@is_editing_sets = true}>
      <span class="wide-only">"Stimulus sets"</span>
      <span class="narrow-only">"Sets"</span>
    </button>
    <button class="primary" disabled={editor.layouts.is_empty()} on.click={@is_exporting = true}>
      "Export"
    </button>
  </div>
  if @is_editing_sets { <SetsDialog on.close={@is_editing_sets = false}/> }
  if @is_exporting { <ExportDialog on.close={@is_exporting = false}/> }
}

fn save_file() {
  Files.download(File([design_file.write(editor.design)], "layout.json"))
}

// The browser keeps one layout for all its tabs, and Undo doesn't outlast a reload.
fn may_open(next: Design) -> Bool {
  if not loses_work(editor.design, next) { return true }
  await dialog.confirm(
    "Replace your layout?",
    detail: "This browser keeps one layout, for all its tabs. To keep yours, cancel and save it.",
    accept: "Replace",
    is_destructive: true,
  )
}

action open_example(example: Example) {
  restart if running

  if not await may_open(example.design(editor.design.setup)) { return }

  // Another tab may have changed the setup while the question was open.
  editor.open(example.design(editor.design.setup))
}

action open_file(file: File) {
  restart if running

  text = await read_text(file)
  if design_file.read(text else "") is some(design) {
    if not await may_open(design) { return }
    editor.open(design)
    toasts.show("Opened {Files.name(file)}.")
  } else {
    toasts.show("{Files.name(file)} isn't a layout that this page saved.", kind: :error)
  }
}
