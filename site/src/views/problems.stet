// What's wrong in the rotation that's shown.
import ../editor
import ../rules/layout { Layout, cause }

live first_faulty = editor.layouts.find_where(layout => not layout.is_clear(editor.design.setup))

// The focus scrolls the strip of rotations to that one, which may have been out of sight.
fn show(index: Int) {
  editor.show_rotation(index)
  Window.focus_match(".filmstrip button", index)
}

pub view Problems() {
  shown = editor.shown

  <ul class="list problems">
    for (a, b) in shown.overlaps key "{a} {b}" {
      (first, second) = (shown.targets[a], shown.targets[b])
      <li>
        <div>
          <span>
            <Named shown={shown} position={a}/>
            " could be confused with "
            <Named shown={shown} position={b}/>
          </span>
          if first.region.shared_with(second.region) is some(shared) {
            <small>"Their regions share {shared.width()} × {shared.height()} px."</small>
          }
        </div>
        <span class="badge danger">{cause(first, second).label}</span>
      </li>
    }
    for position in shown.cut_off(editor.design.setup) {
      <li><span><Named shown={shown} position={position}/> " runs off the screen"</span></li>
    }
    if shown.is_clear(editor.design.setup) {
      <li>
        <div>"No regions overlap in this rotation, and every item is on the screen."</div>
        if @first_faulty is some(index) {
          <button class="small" on.click={show(index)}>"See rotation {index + 1}"</button>
        }
      </li>
    }
  </ul>
}

// The drawing numbers the positions, and the number in a label isn't one of those.
view Named(shown: Layout, position: Int) {
  <b>{shown.label(position)}</b>
  if position > 0 { " in position {position}" }
}
