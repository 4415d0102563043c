// Shows each export before it's downloaded.
import browser
import icons { Icon }
import extra/code_view
import widgets/dialog
import widgets/tabs
import ../editor
import ../rules/exports { Export, offered }
import ../rules/variants { words_in_courier }

table summary(kind: Export) -> Str {
  :regions      => "A row for each item in each rotation: where to draw it, and its region with the margin."
  :trials       => "A row for each rotation, with the name and label in each position. Use each row equally often."
  :lists        => "A list for each group of participants, with every set once. Across the lists, a set has each rotation once."
  :regions_json => "The setup, and the same rectangles and measurements as in Regions."
}

pub view ExportDialog(on.close) {
  var picked = Export.regions

  // Another tab may remove the sets, and so the lists.
  live files = offered(editor.design)
  live chosen = if @files.has(@picked) { @picked } else { Export.regions }
  live contents = @chosen.contents(editor.design)

  <dialog.Dialog
    class="export"
    class.by-set={editor.design.sets is not none}
    aria-label="Export"
    on.close={on.close()}
  >
    <div class="stack">
      <h2>
        "Export "
        if editor.design.sets is some(sets) { "{sets.names.size.with_noun("set", "sets")} of " }
        {editor.layouts.size.with_noun("rotation", "rotations")}
      </h2>
      <EqualRegionsSwitch/>
      <Warnings/>
      <CourierNote/>
      <ListNotes/>
      <tabs.Tabs
        id="exports"
        aria-label="Files"
        items={@files}
        selected={@chosen}
        on.select={@picked = value}
      >
        view label(kind) { {kind.label} }
      </tabs.Tabs>
      <tabs.Panel id="exports" class="stack">
        <p>
          {summary(@chosen)}
          if editor.design.sets is not none and @chosen != :lists {
            " It goes set by set, and gives each item's role."
          }
        </p>
        <code_view.Code text={@contents} title={@chosen.file_name} line_numbers={false}/>
      </tabs.Panel>
      <small class="muted">
        "Pixels count from 0 at the top left. Right and bottom are just outside a rectangle, so its "
        "width is right − left. A margin may reach past the screen's edge."
      </small>
      <div class="row">
        <button class="end" on.click={on.close()}>"Close"</button>
        <button class="primary" on.click={Files.download(File([@contents], @chosen.file_name))}>
          <Icon name={icons.download}/>"Download {@chosen.file_name}"
        </button>
      </div>
    </div>
  </dialog.Dialog>
}

view EqualRegionsSwitch() {
  <div class="row equal-regions">
    <label>
      <input
        type="checkbox"
        role="switch"
        aria-describedby="equal-regions-hint"
        checked={editor.design.equal_regions}
        on.change={editor.change(it => it.equal_regions = checked)}
      />
      "Equal regions"
    </label>
    <small id="equal-regions-hint" class="muted">
      "Makes every item's region as wide as the widest in its rotation, and as tall as the tallest."
    </small>
  </div>
}

view Warnings() {
  overlaps = editor.set_faults.sum(faults => faults.overlaps)

  if overlaps > 0 {
    <p class="alert danger">
      "The regions have {overlaps.with_noun("overlap", "overlaps")}. Every file says which items are involved."
    </p>
  }
  if editor.set_faults.any(faults => faults.is_cut_off) {
    <p class="alert danger">"Something runs off the screen. See off_screen in Regions."</p>
  }
}

view CourierNote() {
  count = words_in_courier(editor.design)

  if count > 0 {
    <p role="note">
      "{count.with_noun("word is", "words are")} counted in Courier, and may be wider in another "
      "font or script. "
      if editor.design.sets is none {
        "Select a word to enter its width."
      } else {
        "Enter widths in the table of sets, or select a word that has no column."
      }
    </p>
  }
}

view ListNotes() {
  set_count = editor.design.sets?.names.size else return
  positions = editor.design.items.size

  <p role="note">
    "Each list is in the table's order, so shuffle its trials for each participant."
  </p>
  if positions > 0 and set_count % positions != 0 {
    <p class="alert warning">
      "{set_count.with_noun("set doesn't", "sets don't")} divide evenly among {positions} positions, so "
      "within a list a role takes some positions once more than others."
    </p>
  }
}
