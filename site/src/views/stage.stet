// The participant's screen, drawn to scale. Its coordinates are that screen's pixels.
import ../editor
import ../pointer
import ../rules/design { Design }
import ../rules/item { Item, font_size }
import ../rules/layout { Target }
import ../rules/pixels { Rect }
import ../rules/points { start_point }
import ../rules/setup { Point, Setup }
import ../rules/sight
import ./head_demo { Reports }
import ./shapes { Area, Overlaps, tint }

live setup = editor.design.setup

// Labels are sized by the screen, so that they look the same at any resolution.
live label_size = max(F64(@setup.width_px) / 64.0, F64(@setup.height_px) / 36.0)

pub view Stage() {
  <div class="monitor" style.--ratio={F64(@setup.width_px) / F64(@setup.height_px)}>
    <svg
      id="stage"
      viewBox="0 0 {@setup.width_px} {@setup.height_px}"
      font-size={@label_size}
      role="group"
      aria-label="The participant's screen"
      class.locked={editor.rotation > 0}
      on.pointerdown={if event.target_is_self { pointer.select(none) }}
      on.pointermove={pointer.follow(event)}
      on.pointerup={pointer.release(event)}
      on.pointercancel={pointer.cancel()}
      on.pointerleave={pointer.leave()}
    >
      <Grid/>
      for position, target in editor.shown.targets key position {
        if editor.design.equal_regions and target.item is not none {
          <Area class="region" area={target.region}/>
        }
        <Area class="shifted" area={target.shifted}/>
        <Area class="still" area={target.still}/>
      }
      for index, radius in editor.design.rings key index {
        outline = ring_outline(editor.design, F64(radius))
        <g class="ring" on.pointerdown={pointer.grab(:ring(index), none, event)}>
          <polygon class="handle" points={outline}/>
          <polygon class="outline" points={outline}/>
        </g>
      }
      for target in editor.shown.targets key target.item?.id else 0 {
        if target.item is some(item) {
          <Stimulus item={item} body={target.body}/>
        } else {
          <Cross target={target}/>
        }
      }
      <Overlaps layout={editor.shown}/>
      <Reports/>
      for position, target in editor.shown.targets key position {
        if target.item is not none { <PositionNumber position={position} body={target.body}/> }
      }
    </svg>
  </div>
}

// The lines are a fixed number of degrees apart, so they spread out toward the screen's edges.
view Grid() {
  step = grid_step(@setup)

  <g class="grid" aria-hidden="true">
    for count in -8..=8 {
      length = F64(@setup.distance_cm) * F64(count * step).to_radians().tan()
      (x, y) = @setup.pixel_at(Point { x: length, y: -length })
      <line x1={x} y1="0" x2={x} y2={@setup.height_px}/>
      <line x1="0" y1={y} x2={@setup.width_px} y2={y}/>
      if 3.0 * @label_size < x < F64(@setup.width_px) - 3.0 * @label_size {
        <text x={x} y={F64(@setup.height_px) - @label_size}>"{count * step}°"</text>
      }
      if 2.0 * @label_size < y < F64(@setup.height_px) - 2.0 * @label_size {
        <text x={1.5 * @label_size} y={y}>"{count * step}°"</text>
      }
    }
  </g>
}

fn grid_step(equipment: Setup) -> Int {
  (across, down) = sight.size_in_degrees(equipment, equipment.screen())
  widest = max(across, down)
  if widest > 70.0 { 10 } else if widest > 25.0 { 5 } else if widest > 10.0 { 2 } else { 1 }
}

fn ring_outline(design: Design, radius: F64) -> Text {
  corners = List.filled_by(120, step => {
    point = sight.point_on_ring(design.setup, start_point(design), radius, 3.0 * F64(step))
    (x, y) = design.setup.pixel_at(point)
    "{x.to_fixed(1)},{y.to_fixed(1)}"
  })

  corners.join(" ")
}

view Cross(target: Target) {
  body = target.body
  (x, y) = body.center()

  <g class="cross" on.pointerdown={pointer.grab(:start, (x, y), event)}>
    <circle cx={x} cy={y} r={1.2 * @label_size}/>
    <line x1={body.left} y1={y} x2={body.right} y2={y}/>
    <line x1={x} y1={body.top} x2={x} y2={body.bottom}/>
  </g>
}

view Stimulus(item: Item, body: Rect) {
  (x, y) = body.center()
  (width, height) = (F64(body.width()), F64(body.height()))

  <g
    class="stimulus {tint(item)}"
    data-item="{item.id}"
    class.selected={editor.selected?.id == item.id}
    on.pointerdown={pointer.grab(:item(item.id), (x, y), event)}
  >
    <Area class="body" class.word={item.shape is :word(_)} area={body}/>
    match item.shape {
      :word(_) => <text
        class="word"
        x={x}
        y={y}
        font-size={font_size(body)}
        textLength={width}
        lengthAdjust={if item.width_at_100 is none { "spacing" } else { "spacingAndGlyphs" }}
      >
        {item.name}
      </text>
      :box(_, _) => {
        fitting = 1.6 * width / F64(item.name.char_count())
        <text class="caption" x={x} y={y} font-size={min(1.1 * @label_size, min(fitting, height))}>
          {item.name}
        </text>
      }
    }
  </g>
}

view PositionNumber(position: Int, body: Rect) {
  (x, y) = (F64(body.left) - 0.3 * @label_size, F64(body.top) - 0.3 * @label_size)

  <g class="position" transform="translate({x} {y})">
    <circle r={0.7 * @label_size}/>
    <text>"{position}"</text>
  </g>
}

pub view Legend() {
  <ul class="legend">
    <li><span class="key-still"></span>"Tracker error"</li>
    <li><span class="key-shifted"></span>"With head shift"</li>
    if editor.design.equal_regions { <li><span class="key-region"></span>"Equal region"</li> }
    <li><span class="key-overlap"></span>"Could be either"</li>
    <li class="readout muted"><Readout/></li>
  </ul>
}

view Readout() {
  if editor.rotation > 0 {
    "Go to rotation 1 to move items."
  } else if pointer.hovered is some((x, y)) {
    degrees = sight.degrees_between(@setup, start_point(editor.design), @setup.point_at(x, y))
    "{degrees.to_fixed(1)}° from the cross, at {x.to_fixed(0)}, {y.to_fixed(0)} px"
  } else {
    "Drag an item, a ring or the cross."
  }
}
