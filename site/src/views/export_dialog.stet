// Shows each export before it's downloaded.
import browser
import icons { Icon }
import extra/code_view
import widgets/dialog
import widgets/tabs
import ../editor
import ../rules/exports { Export }

table summary(kind: Export) -> Str {
  :regions    => "A row for each item in each rotation: where to draw it, and its region with the margin."
  :trials     => "A row for each rotation, with the name and label in each position. Use each row equally often."
  :everything => "The setup, and the same rectangles and measurements as in Regions."
}

pub view ExportDialog(on.close) {
  var chosen = Export.regions
  live contents = @chosen.contents(editor.design)

  <dialog.Dialog class="export" aria-label="Export" on.close={on.close()}>
    <div class="stack">
      <h2>"Export {editor.layouts.size.with_noun("rotation", "rotations")}"</h2>
      <Warnings/>
      <CourierNote/>
      <tabs.Tabs
        id="exports"
        aria-label="Files"
        items={Export.all}
        selected={@chosen}
        on.select={@chosen = value}
      >
        view label(kind) { {kind.label} }
      </tabs.Tabs>
      <tabs.Panel id="exports" class="stack">
        <p>{summary(@chosen)}</p>
        <code_view.Code text={@contents} title={@chosen.file_name} line_numbers={false}/>
      </tabs.Panel>
      <small class="muted">
        "Pixels count from 0 at the top left. Right and bottom are just outside a rectangle, so its "
        "width is right − left. A margin may reach past the screen's edge."
      </small>
      <div class="row">
        <button class="end" on.click={on.close()}>"Close"</button>
        <button class="primary" on.click={Files.download(File([@contents], @chosen.file_name))}>
          <Icon name={icons.download}/>"Download {@chosen.file_name}"
        </button>
      </div>
    </div>
  </dialog.Dialog>
}

view Warnings() {
  overlaps = editor.layouts.sum(layout => layout.overlaps.size)

  if overlaps > 0 {
    <p class="alert danger">
      "The regions have {overlaps.with_noun("overlap", "overlaps")}. Every file says which items are involved."
    </p>
  }
  if editor.layouts.any(layout => not layout.cut_off(editor.design.setup).is_empty()) {
    <p class="alert danger">"Something runs off the screen. See off_screen in Regions."</p>
  }
}

view CourierNote() {
  count = editor.design.items.count(item => item.shape is :word(_) and item.width_at_100 is none)

  if count > 0 {
    <p role="note">
      "{count.with_noun("word is", "words are")} counted in Courier, and may be wider in another "
      "font or script. Select a word to enter its width."
    </p>
  }
}
