// The rings and what's on them, and the starting point that they surround.
import icons { Icon }
import ../editor { change }
import ../rules/design { Radius, max_rings, offset_hint, radius_hint, radius_near }
import ../rules/item { Item, Name, Shape, max_items, usual_box, usual_word }
import ./field { Field }
import ./help { Introduction }
import ./inspector { Inspector }
import ./shapes { tint }

live is_full = editor.design.items.size == max_items

pub view RingsPanel() {
  <aside class="panel items" aria-label="Rings and items" tabindex="-1">
    <div class="rings">
      for ring, radius in editor.design.rings key ring { <Ring ring={ring} radius={radius}/> }
      <section>
        <button
          class="small"
          disabled={editor.design.rings.size == max_rings}
          on.click={add_ring()}
        >
          <Icon name={icons.plus}/>"Add a ring"
        </button>
        if @is_full {
          <p class="muted">"A layout holds up to {max_items} items."</p>
        }
      </section>
      <StartFields/>
      if editor.selected is none { <Introduction/> }
    </div>
    if editor.selected is some(item) { <Inspector key={item.id} item={item}/> }
  </aside>
}

fn add_ring() {
  change(it => it.add_ring(radius_near(F64(it.rings[it.rings.size - 1]) + 4.0)))
}

fn add_item(name: Name, shape: Shape, ring: Size) {
  editor.add(name, shape, ring)
  inspector.begin_naming()
}

view Ring(ring: Size, radius: Radius) {
  items = editor.design.items_on(ring)

  <section role="group" aria-label="Ring {ring + 1}">
    <h2>
      <Icon name={icons.circle_dashed}/>
      <span>"Ring {ring + 1}"</span>
      <small>{items.size.with_noun("item", "items")}</small>
    </h2>
    <div class="pair">
      <Field label="Radius" unit="°" hint={radius_hint}>
        <input value={radius} on.change={change(it => it.set_radius(ring, value))}/>
      </Field>
      if editor.design.can_remove_ring(ring) {
        <button on.click={change(it => it.remove_ring(ring))}>"Remove ring"</button>
      } else {
        <button disabled={items.size < 2} on.click={change(it => it.space_evenly(ring))}>
          "Space evenly"
        </button>
      }
    </div>
    <div class="chips">
      for item in items { <Chip item={item}/> }
      if items.is_empty() { <p class="muted">"Nothing is on this ring yet."</p> }
    </div>
    <div class="pair">
      <button class="small" disabled={@is_full} on.click={add_item("word", usual_word, ring)}>
        <Icon name={icons.case_lower}/>"Add a word"
      </button>
      <button class="small" disabled={@is_full} on.click={add_item("picture", usual_box, ring)}>
        <Icon name={icons.image}/>"Add a box"
      </button>
    </div>
  </section>
}

view Chip(item: Item) {
  is_selected = editor.selected?.id == item.id
  label = editor.design.role_of(item)

  <button
    class="plain item-chip {tint(item)}"
    aria-label="Edit {label}"
    aria-pressed={is_selected}
    on.click={editor.select(if is_selected { none } else { item.id })}
  >
    <span class="swatch" class.word={item.shape is :word(_)}></span>
    {label}
  </button>
}

view StartFields() {
  start = editor.design.start

  <section>
    <h2><Icon name={icons.locate}/>"Starting point of gaze"</h2>
    <div class="pair">
      <Field label="Right of center" unit="°" hint={offset_hint}>
        <input value={start.right} on.change={change(it => it.start.right = value)}/>
      </Field>
      <Field label="Above center" unit="°" hint={offset_hint}>
        <input value={start.up} on.change={change(it => it.start.up = value)}/>
      </Field>
    </div>
  </section>
}
