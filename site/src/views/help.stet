// What the page does, and what its answers take for granted.
import widgets/dialog
import widgets/shortcuts
import ../keys

pub view Introduction() {
  var is_open = false

  <section class="introduction">
    <p>
      "Each item gets a margin that covers wherever your tracker might report a look at it. "
      "Where two margins overlap, you can't tell which one was looked at."
    </p>
    <p>"Click an item to name it and size it."</p>
    <button class="small" on.click={@is_open = true}>"How it's worked out"</button>
  </section>
  if @is_open { <Help on.close={@is_open = false}/> }
}

view Help(on.close) {
  <dialog.Dialog class="help" aria-label="How it's worked out" on.close={on.close()}>
    <h3>"Angles"</h3>
    <p>
      "The eye is taken to be straight in front of the center of a flat screen. The edges are "
      "farther away and seen at a slant, so a degree takes more pixels there."
    </p>
    <h3>"Margins"</h3>
    <p>
      "The tracker's error is a cone around the line of sight. Enter the worst that you accept at "
      "validation, and not the average. The head may shift by the full amount in every direction "
      "at once. If the tracker doesn't correct for that, a centimeter to the side moves its reports "
      "by a centimeter. If it does, a shift only changes how much of the screen the cone covers."
    </p>
    <h3>"Rotations"</h3>
    <p>
      "Positions are numbered clockwise from the top, ring by ring. Each rotation moves every item "
      "on by one, so in a full set each item takes each position once. Items keep their order, so "
      "this doesn't balance which ones are neighbors."
    </p>
    <h3>"Keys"</h3>
    <shortcuts.Sheet commands={keys.commands}/>
    <div class="row"><button class="end" on.click={on.close()}>"Close"</button></div>
  </dialog.Dialog>
}
