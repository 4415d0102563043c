// Shows where the margins come from, by moving a head around and drawing what the tracker reports.
import icons { Icon }
import math { tau }
import ../editor
import ../rules/margin { Head }
import ./shapes { Area, tint }

var is_playing = false
var seconds = 0.0

live setup = editor.design.setup

live head = Head {
  right: F64(@setup.sideways_cm) * sway(@seconds, 4.0),
  down: F64(@setup.sideways_cm) * sway(@seconds, 7.0),
  back: F64(@setup.lean_cm) * sway(@seconds, 11.0),
}

fn sway(time: F64, period: F64) -> F64 { (tau * time.floor_mod(period) / period).sin() }

task keep_time {
  run while @is_playing

  began = await Window.next_frame()
  loop { @seconds = (await Window.next_frame() - began) / 1000.0 }
}

fn toggle() {
  @is_playing = not @is_playing
  @seconds = 0.0
}

pub view HeadDemo() {
  <FromAbove/>
  <button class="small" on.click={toggle()}>
    <Icon name={if @is_playing { icons.square } else { icons.play }}/>
    if @is_playing { "Hold the head still" } else { "Watch the head shift" }
  </button>
  if @is_playing {
    <p class="muted">
      "Dashed boxes show where looks may be reported. One turns red when it enters another region."
    </p>
  }
}

// The inner group is in centimeters, with the screen along y = 0.
view FromAbove() {
  half_width = F64(@setup.width_cm) / 2.0
  (distance, lean) = (F64(@setup.distance_cm), F64(@setup.lean_cm))
  scale = min(105.0 / max(half_width, F64(@setup.sideways_cm)), 135.0 / (distance + lean + 19.0))
  (eye_x, eye_y) = (@head.right, distance + @head.back)

  <svg
    class="from-above"
    viewBox="0 0 230 165"
    role="img"
    aria-label="The head and the screen, from above"
  >
    <text x="115" y="14">"The screen, from above"</text>
    <g transform="translate(115 24) scale({scale})">
      for position, target in editor.shown.targets key position {
        item = target.item else continue
        left = @setup.point_at(F64(target.body.left), 0.0).x
        right = @setup.point_at(F64(target.body.right), 0.0).x
        <polygon class={tint(item)} points="{left},0 {right},0 {eye_x},{eye_y}"/>
      }
      <line x1={-half_width} y1="0" x2={half_width} y2="0"/>
      <g class="head" transform="translate({eye_x} {eye_y})">
        <path d="M -2 1 L 0 -2 L 2 1"/>
        <ellipse cx="0" cy="9.5" rx="9" ry="2.2"/>
        <ellipse cx="0" cy="9.5" rx="7.5" ry="9.5"/>
      </g>
    </g>
  </svg>
}

// These go in the drawing of the screen.
pub view Reports() {
  if not @is_playing { return }

  targets = editor.shown.targets

  for position, target in targets key position {
    reported = margin.reported_from(@setup, target.body, @head)
    strays =
      editor.shown.confused_with(position).any(other => targets[other].region.overlaps(reported))
    <Area class="report" class.strays={strays} area={reported}/>
  }
}
