// The fields for the screen, the tracker and the head.
import icons { Icon }
import ../editor { change }
import ../rules/setup {
  distance_hint, resolution_hint, screen_length_hint, shift_hint, tracker_error_hint,
}
import ../rules/sight
import ./field { Field }
import ./head_demo { HeadDemo }

live setup = editor.design.setup

pub view SetupPanel() {
  <aside class="panel setup" aria-label="Setup">
    <ScreenFields/>
    <TrackerFields/>
    <HeadFields/>
  </aside>
}

view ScreenFields() {
  (across, down) = sight.size_in_degrees(@setup, @setup.screen())

  <section>
    <h2>
      <Icon name={icons.monitor}/>
      "Screen"
      <small id="field-of-view">"{across.to_fixed(1)}° × {down.to_fixed(1)}°"</small>
    </h2>
    <div class="pair">
      <Field label="Screen width" unit="cm" hint={screen_length_hint}>
        <input value={@setup.width_cm} on.change={change(it => it.setup.width_cm = value)}/>
      </Field>
      <Field label="Screen height" unit="cm" hint={screen_length_hint}>
        <input value={@setup.height_cm} on.change={change(it => it.setup.height_cm = value)}/>
      </Field>
      <Field label="Pixels across" unit="px" hint={resolution_hint} takes_decimals={false}>
        <input value={@setup.width_px} on.change={change(it => it.setup.width_px = value)}/>
      </Field>
      <Field label="Pixels down" unit="px" hint={resolution_hint} takes_decimals={false}>
        <input value={@setup.height_px} on.change={change(it => it.setup.height_px = value)}/>
      </Field>
    </div>
    <Field label="Viewing distance" unit="cm" hint={distance_hint}>
      <input value={@setup.distance_cm} on.change={change(it => it.setup.distance_cm = value)}/>
    </Field>
    if not @setup.has_square_pixels() {
      <p class="alert warning">
        "These pixels aren't square. Measure the lit picture, without its frame."
      </p>
    }
  </section>
}

view TrackerFields() {
  <section>
    <h2><Icon name={icons.crosshair}/>"Tracker"</h2>
    <Field label="Error, in any direction" unit="°" hint={tracker_error_hint}>
      <input value={@setup.error_degrees} on.change={change(it => it.setup.error_degrees = value)}/>
    </Field>
    <label>
      <input
        type="checkbox"
        role="switch"
        checked={@setup.follows_head}
        on.change={change(it => it.setup.follows_head = checked)}
      />
      "Corrects for head shifts"
    </label>
  </section>
}

view HeadFields() {
  <section>
    <h2><Icon name={icons.scan_face}/>"Head shift" <small>"each way, at most"</small></h2>
    <div class="pair">
      <Field label="Side, up or down" unit="cm" hint={shift_hint}>
        <input value={@setup.sideways_cm} on.change={change(it => it.setup.sideways_cm = value)}/>
      </Field>
      <Field label="Nearer or farther" unit="cm" hint={shift_hint}>
        <input value={@setup.lean_cm} on.change={change(it => it.setup.lean_cm = value)}/>
      </Field>
    </div>
    <HeadDemo/>
  </section>
}
