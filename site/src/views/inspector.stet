// The fields of the selected item.
import browser
import icons { Icon }
import widgets/toasts
import ../editor
import ../rules/item {
  Item, Length, Place, Shape, TypedName, Unit, direction_hint, name_hint, pixel_span_hint,
  span_hint, word_width_hint,
}
import ../rules/measurement { measurements }
import ../rules/pixels { Rect }
import ./field { Field, explain_refusal }

pub view Inspector(item: Item) {
  position = editor.shown.position_of(item) else return
  measured = measurements(editor.design, editor.shown)[position]

  <section class="inspector">
    <h2>
      if item.shape is :word(_) { "Word" } else { "Box" }
      " in position {position}"
      <button class="ghost small danger end" on.click={editor.remove(item.id)}>"Remove"</button>
      <button class="ghost small icon" aria-label="Done" on.click={editor.select(none)}>
        <Icon name={icons.x}/>
      </button>
    </h2>
    <p class="muted" id="measured">
      "Here it's {measured.width_deg}° × {measured.height_deg}°, "
      "or {measured.stimulus.width()} × {measured.stimulus.height()} px."
    </p>
    <SetNote item={item} shown_name={measured.name}/>
    <div class="pair">
      <label on.change={explain_refusal(event, name_hint, takes_decimals: false)}>
        "Name"
        <input id="item-name" value={TypedName(item.name)} on.change={rename(item, value)}/>
      </label>
      <label>
        if item.shape is :word(_) { "Keeps its height in" } else { "Keeps its size in" }
        <select value={item.shape.unit()} on.change={convert(item, measured.stimulus, value)}>
          for unit in Unit.all { <option value={unit.name}>{unit.name}</option> }
        </select>
      </label>
    </div>
    <div class="pair" class.word-size={item.shape is :word(_)}>
      <SizeFields shape={item.shape} on.change={editor.update(Item { ..item, shape: value })}/>
      if item.shape is :word(_) { <WordWidthField item={item}/> }
    </div>
    <PlaceFields place={item.place} on.change={editor.move(item.id, value)}/>
  </section>
}

// The fields are the layout's, so they may not match the drawing.
view SetNote(item: Item, shown_name: Str) {
  if editor.design.sets?.column_of(item.id) is not none {
    <p class="muted" id="set-note">
      "In this set it's " <b>{shown_name}</b> ". The name below is its role"
      if item.shape is :word(_) { ", and only the table gives its widths." } else { "." }
    </p>
  }
}

// The name is selected, so that typing replaces it.
pub action begin_naming() {
  restart if running

  await next_draw()
  field = document.get_element_by_id("item-name")?.as<HTMLInputElement>() else return
  field.focus()
  field.select()
}

fn rename(item: Item, typed: TypedName) {
  renamed = item.renamed(typed)
  editor.update(renamed)
  if renamed.width_at_100 != item.width_at_100 {
    toasts.show(
      "Width at font size 100 was emptied, since it was the old word's. Enter the new word's width.",
      kind: :warning,
      duration: 10s,
    )
  }
}

fn convert(item: Item, body: Rect, unit: Unit) {
  editor.update(Item { ..item, shape: item.shape.in_unit(unit, editor.design.setup, body) })
}

view SizeFields(shape: Shape, on.change: Shape) {
  match shape {
    :box(width, height) => {
      <LengthField label="Width" length={width} on.change={on.change(:box(value, height))}/>
      <LengthField label="Height" length={height} on.change={on.change(:box(width, value))}/>
    }
    :word(height) => {
      <LengthField label="Line height" length={height} on.change={on.change(:word(value))}/>
    }
  }
}

view WordWidthField(item: Item) {
  <Field label="Width at font size 100" unit="px" hint={word_width_hint} takes_decimals={false}>
    <input
      aria-describedby="word-width-help"
      placeholder="as in Courier"
      value={item.width_at_100}
      on.change={editor.update(Item { ..item, width_at_100: value })}
    />
  </Field>
  <p class="muted" id="word-width-help">
    "Measure the word in your experiment's own font at 100 px."
  </p>
}

view LengthField(label: Str, length: Length, on.change: Length) {
  match length {
    :degrees(span) => <Field label={label} unit="°" hint={span_hint}>
      <input value={span} on.change={on.change(:degrees(value))}/>
    </Field>
    :pixels(count) => <Field label={label} unit="px" hint={pixel_span_hint} takes_decimals={false}>
      <input value={count} on.change={on.change(:pixels(value))}/>
    </Field>
  }
}

view PlaceFields(place: Place, on.change: Place) {
  <div class="pair">
    <label>
      "In rotation 1, on"
      <select value={place.ring} on.change={on.change(Place { ..place, ring: value })}>
        for ring in 0..editor.design.rings.size {
          <option value="{ring}">"ring {ring + 1}"</option>
        }
      </select>
    </label>
    <Field label="Clockwise from top" unit="°" hint={direction_hint}>
      <input value={place.direction} on.change={on.change(Place { ..place, direction: value })}/>
    </Field>
  </div>
}
