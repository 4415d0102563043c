// A small picture of each rotation, to choose the one that's shown.
import icons { Icon }
import ../editor
import ../rules/layout { Layout }
import ./shapes { Area, Overlaps, tint }

pub view Filmstrip() {
  <div class="filmstrip" role="group" aria-label="Rotations">
    for index, layout in editor.layouts key index {
      is_clear = layout.is_clear(editor.design.setup)
      <button
        class="plain"
        class.faulty={not is_clear}
        aria-label="Rotation {index + 1}"
        aria-description={if is_clear { "Clear" } else { "Has problems" }}
        aria-pressed={index == editor.rotation}
        on.click={editor.show_rotation(index)}
      >
        <Thumbnail layout={layout}/>
        <span>
          <Icon name={if is_clear { icons.check } else { icons.triangle_alert }}/>
          "Rotation {index + 1}"
        </span>
      </button>
    }
  </div>
}

view Thumbnail(layout: Layout) {
  setup = editor.design.setup

  <svg class="thumbnail" viewBox="0 0 {setup.width_px} {setup.height_px}" aria-hidden="true">
    for position, target in layout.targets key position {
      item = target.item else continue
      <Area class={tint(item)} area={target.body}/>
    }
    <Overlaps layout={layout}/>
  </svg>
}
