// Takes the table of stimulus sets, pasted or from a file.
import uploads
import widgets/dialog
import widgets/toasts
import ../chosen_file { read_text }
import ../editor
import ../rules/set_table
import ../rules/set_table_rows { unify_line_ends }
import ../rules/set_table_writer { write_table }
import ../rules/sets { max_sets }

pub view SetsDialog(on.close) {
  var text = write_table(editor.design)
  var refusal: Text? = none

  fn load() {
    sets = set_table.read(@text, editor.design) catch mistake {
      @refusal = "Line {mistake.line}: {mistake.problem}"
      return
    }

    editor.change(it => it.use_sets(copy sets))
    loaded = "Loaded {sets.names.size.with_noun("set", "sets")}"
    if sets.columns.is_empty() {
      // This is what becomes of rows with semicolons between their cells, under a lone "set".
      toasts.show(
        "{loaded}, but no item has a column. Separate the cells with commas or tabs.",
        kind: :warning,
        duration: 10s,
      )
    } else {
      toasts.show("{loaded}.")
    }

    on.close()
  }

  action load_file(file: File) {
    restart if running

    if await read_text(file) is some(contents) {
      // The field would do this to the line ends too, and its numbers have to agree with it.
      @text = unify_line_ends(contents)
      load()
    } else {
      @refusal =
        "{Files.name(file)} isn't a table in UTF-8 text. Save it as CSV UTF-8, or paste its cells."
    }
  }

  fn remove() {
    editor.change(it => it.remove_sets())
    on.close()
  }

  // A stray click outside this kind of dialog doesn't close it, and so lose what's been typed.
  <dialog.AlertDialog class="sets" aria-label="Stimulus sets" on.close={on.close()}>
    <div class="stack">
      <h2>"Stimulus sets"</h2>
      <p id="sets-help">
        "Paste up to {max_sets} sets, a row for each, with commas or tabs between the cells. The first "
        "column names the sets. Its heading has to be "
        <b>"set"</b>
        " or empty, and no set may be named "
        <b>"set"</b>
        ". Each other heading is an item's label, and its cells are that item's names. "
        "For a word's width at font size 100, add a column with " <b>"width"</b>
        " after its label."
      </p>
      <TableField text={edit @text}/>
      if @refusal is some(reason) {
        <p class="alert danger" role="alert">"{reason} Nothing was changed."</p>
      }
      <div class="row">
        <uploads.FileButton
          accept=".csv,.tsv,.txt"
          multiple={false}
          on.files={for file in value { load_file(file) }}
        >
          "Load a file"
        </uploads.FileButton>
        if editor.design.sets is not none {
          <button class="ghost danger" on.click={remove()}>"Remove sets"</button>
        }
        <div class="row end">
          <button on.click={on.close()}>"Cancel"</button>
          <button class="primary" on.click={load()}>"Load table"</button>
        </div>
      </div>
    </div>
  </dialog.AlertDialog>
}

// The lines are numbered, since a mistake is given by its line.
view TableField(edit text: Text) {
  count = max(@text.split('\n').list().size, 8)

  <div class="table-field">
    <pre aria-hidden="true">{List.filled_by(count, index => "{index + 1}").join("\n")}</pre>
    <textarea
      aria-label="Table of sets"
      aria-describedby="sets-help"
      autofocus
      autocapitalize="off"
      spellcheck="false"
      wrap="off"
      value={edit @text}
    ></textarea>
  </div>
}
