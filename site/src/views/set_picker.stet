// Marks the sets that have a problem, and chooses the one that's shown.
import icons { Icon }
import ../editor

live faulty_count = editor.set_faults.count(faults => not faults.is_clear())

// The focus scrolls the list to that set, which may have been out of sight.
fn show_next_faulty() {
  names = editor.design.sets?.names else return
  for step in 1..=names.size {
    index = (editor.set_index + step) % names.size
    if editor.set_faults[index].is_clear() { continue }
    editor.show_set(names[index])
    Window.focus_match(".set-picker input", index)
    return
  }
}

pub view SetPicker() {
  names = editor.settled.sets?.names else return

  <div class="set-picker">
    // As radio buttons, all the sets are one stop for the Tab key.
    <div class="choices" role="radiogroup" aria-label="Set to show">
      for index, name in names key index {
        <Choice
          name={name}
          is_shown={index == editor.set_index}
          is_clear={editor.set_faults[index].is_clear()}
        />
      }
    </div>
    <button class="small" disabled={@faulty_count == 0} on.click={show_next_faulty()}>
      "Next set with a problem"
    </button>
  </div>
}

view Choice(name: Str, is_shown: Bool, is_clear: Bool) {
  <label class.faulty={not is_clear}>
    <input
      type="radio"
      name="set"
      aria-description={if is_clear { "Clear" } else { "Has problems" }}
      checked={is_shown}
      on.change={editor.show_set(name)}
    />
    <Icon name={if is_clear { icons.check } else { icons.triangle_alert }}/>
    <span>{name}</span>
  </label>
}
