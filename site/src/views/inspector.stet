// The fields of the selected item.
import icons { Icon }
import ../editor
import ../rules/item { Item, Length, Place, Shape, Unit }
import ./field { Field }

pub view Inspector(item: Item) {
  <section class="inspector">
    <h2>
      if item.shape is :word(_) { "Word #{item.id}" } else { "Box #{item.id}" }
      <button class="ghost small danger end" on.click={editor.remove(item.id)}>"Remove"</button>
      <button class="ghost small icon" aria-label="Done" on.click={editor.select(none)}>
        <Icon name={icons.x}/>
      </button>
    </h2>
    <div class="pair">
      <label>
        "Name"
        <input
          id="item-name"
          value={item.name}
          on.change={editor.update(Item { ..item, name: value })}
        />
      </label>
      <label>
        "Keeps its size in"
        <select value={item.shape.unit()} on.change={convert(item, value)}>
          for unit in Unit.all { <option value={unit.name}>{unit.name}</option> }
        </select>
      </label>
      <SizeFields shape={item.shape} on.change={editor.update(Item { ..item, shape: value })}/>
    </div>
    <PlaceFields place={item.place} on.change={editor.move(item.id, value)}/>
  </section>
}

fn convert(item: Item, unit: Unit) {
  target = editor.shown.targets.first_where(it => it.item?.id == item.id) else return
  editor.update(Item { ..item, shape: item.shape.in_unit(unit, editor.design.setup, target.body) })
}

view SizeFields(shape: Shape, on.change: Shape) {
  match shape {
    :box(width, height) => {
      <LengthField label="Width" length={width} on.change={on.change(:box(value, height))}/>
      <LengthField label="Height" length={height} on.change={on.change(:box(width, value))}/>
    }
    :word(height) => {
      <LengthField label="Line height" length={height} on.change={on.change(:word(value))}/>
      <p class="muted">"In Courier, a letter is half that wide."</p>
    }
  }
}

view LengthField(label: Str, length: Length, on.change: Length) {
  match length {
    :degrees(span) => <Field label={label} unit="°">
      <input value={span} on.change={on.change(:degrees(value))}/>
    </Field>
    :pixels(count) => <Field label={label} unit="px">
      <input value={count} on.change={on.change(:pixels(value))}/>
    </Field>
  }
}

view PlaceFields(place: Place, on.change: Place) {
  <div class="pair">
    <label>
      "In rotation 1, on"
      <select value={place.ring} on.change={on.change(Place { ..place, ring: value })}>
        for ring in 0..editor.design.rings.size {
          <option value="{ring}">"ring {ring + 1}"</option>
        }
      </select>
    </label>
    <Field label="Clockwise from top" unit="°">
      <input value={place.direction} on.change={on.change(Place { ..place, direction: value })}/>
    </Field>
  </div>
}
