import ./helpers { bench, stretched }
import ./setup { TrackerError }

type Percent = Int where -100 <= it <= 100
type Pixels = Int where 1 <= it <= 1000
type Hundredths = Int where 0 <= it <= 300

const centered = Rect { left: 900, top: 500, right: 1100, bottom: 700 }
const at_edge = Rect { left: 1800, top: 500, right: 2000, bottom: 700 }

expect shifted_around(bench, at_edge) == at_edge

test "a degree of error takes more pixels at the edge of the screen" {
  setup = Setup { ..bench, error_degrees: 1 }

  // 2000 tan(atan(0.05) + 1°) is 135.03, and 2000 tan(atan(0.5) + 1°) is 1044.02.
  expect shifted_around(setup, centered) == Rect { left: 864, top: 464, right: 1136, bottom: 736 }
  expect shifted_around(setup, at_edge).right == 2045
}

test "a sideways shift moves every report as far, unless the tracker follows the head" {
  setup = Setup { ..bench, sideways_cm: 1 }
  expect shifted_around(setup, at_edge) == Rect { left: 1760, top: 460, right: 2040, bottom: 740 }
  expect reported_from(setup, at_edge, Head { right: 1.0 }).left == 1760
  expect shifted_around(Setup { ..setup, follows_head: true }, at_edge) == at_edge
}

test "where pixels are twice as wide, a margin takes half as many across" {
  // This is the same 5 cm square as `centered`, whose margin ends 135.03 / 40 cm from the center.
  square = Rect { left: 450, top: 500, right: 550, bottom: 700 }
  expect shifted_around(Setup { ..stretched, error_degrees: 1 }, square)
    == Rect { left: 432, top: 464, right: 568, bottom: 736 }
  expect shifted_around(Setup { ..stretched, sideways_cm: 1 }, square)
    == Rect { left: 430, top: 460, right: 570, bottom: 740 }
}

test "leaning in pushes reports outward, and leaning back pulls them in" {
  // These are 50 / 60 and 50 / 40 of the way from the center.
  shifted = shifted_around(Setup { ..bench, lean_cm: 10 }, at_edge)
  expect shifted == Rect { left: 1666, top: 475, right: 2250, bottom: 725 }
}

test "a look that grazes the screen has a margin without end" {
  setup = Setup { ..bench, width_cm: 1000, distance_cm: 20, error_degrees: 10 }
  expect shifted_around(setup, at_edge).right == far_away
}

// A plain model of one report. It follows a single line from the eye, which is off by the tracker's
// whole error, in the direction `turn`. Returns none if that line points away from the screen.
fn traced(setup: Setup, pixel: (F64, F64), head: Head, turn: F64) -> (F64, F64)? {
  (across, down) = (F64(setup.width_px), F64(setup.height_px))
  (width, height, distance) = (F64(setup.width_cm), F64(setup.height_cm), F64(setup.distance_cm))
  depth = distance + head.back
  x = (pixel.0 / across - 0.5) * width - head.right
  y = (pixel.1 / down - 0.5) * height - head.down
  (yaw, pitch) = (x.atan2(depth), y.atan2(x.hypot(depth)))
  error = F64(setup.error_degrees).to_radians()
  (off_x, off_y, off_z) = (error.sin() * turn.cos(), error.sin() * turn.sin(), error.cos())

  line_y = off_y * pitch.cos() + off_z * pitch.sin()
  level = off_z * pitch.cos() - off_y * pitch.sin()
  line_x = off_x * yaw.cos() + level * yaw.sin()
  line_z = level * yaw.cos() - off_x * yaw.sin()
  if line_z <= 0.0 { return none }

  eye = if setup.follows_head { head } else { Head {} }
  length = (distance + eye.back) / line_z
  (hit_x, hit_y) = (eye.right + line_x * length, eye.down + line_y * length)
  ((hit_x / width + 0.5) * across, (hit_y / height + 0.5) * down)
}

data Scene { error: Hundredths, follows_head: Bool, at: (Pixels, Pixels), size: (Pixels, Pixels) }

fn Scene.setup(self) -> Setup {
  error_degrees = TrackerError.units(@error)
  Setup { ..bench, error_degrees, sideways_cm: 10, lean_cm: 10, follows_head: @follows_head }
}

fn Scene.body(self) -> Rect {
  Rect { left: @at.0, top: @at.1, right: @at.0 + @size.0, bottom: @at.1 + @size.1 }
}

fn reports_of_corners(scene: Scene, head: Head) -> List<(F64, F64)> {
  (setup, body) = (scene.setup(), scene.body())
  var reports = List<(F64, F64)>()
  for x in [body.left, body.right] {
    for y in [body.top, body.bottom] {
      for turn in 0..360 by 3 {
        report = traced(setup, (F64(x), F64(y)), head, F64(turn).to_radians())
        reports.push(report else panic("no look grazes the bench's screen"))
      }
    }
  }

  reports
}

test "no report falls outside the margin" (scene: Scene, at: (Percent, Percent, Percent)) {
  shifted = shifted_around(scene.setup(), scene.body())
  head = Head { right: F64(at.0) / 10.0, down: F64(at.1) / 10.0, back: F64(at.2) / 10.0 }
  for (x, y) in reports_of_corners(scene, head) {
    expect F64(shifted.left) - 1e-5 <= x <= F64(shifted.right) + 1e-5
    expect F64(shifted.top) - 1e-5 <= y <= F64(shifted.bottom) + 1e-5
  }
}

fn between(from: Int, to: Int, at: Percent) -> F64 {
  F64(from) + F64(to - from) * F64(at + 100) / 200.0
}

test "on any equipment, a look at any part of an item is reported in its margin" (
  setup: Setup,
  corner: (Percent, Percent),
  size: (Pixels, Pixels),
  look: (Percent, Percent),
  at: (Percent, Percent, Percent),
) {
  (left, top) = (setup.width_px * (corner.0 + 100) / 200, setup.height_px * (corner.1 + 100) / 200)
  body = Rect { left, top, right: left + size.0, bottom: top + size.1 }
  pixel = (between(left, body.right, look.0), between(top, body.bottom, look.1))
  head = Head {
    right: F64(setup.sideways_cm) * F64(at.0) / 100.0,
    down: F64(setup.sideways_cm) * F64(at.1) / 100.0,
    back: F64(setup.lean_cm) * F64(at.2) / 100.0,
  }

  shifted = shifted_around(setup, body)
  for turn in 0..360 by 3 {
    (x, y) = traced(setup, pixel, head, F64(turn).to_radians()) else continue
    if max(x.abs(), y.abs()) > F64(far_away) { continue }
    expect F64(shifted.left) - 1e-5 <= x <= F64(shifted.right) + 1e-5
    expect F64(shifted.top) - 1e-5 <= y <= F64(shifted.bottom) + 1e-5
  }
}

test "some report comes near each edge of the margin" (scene: Scene) {
  shifted = shifted_around(scene.setup(), scene.body())
  reports = extreme_heads(scene.setup()).flat_map(head => reports_of_corners(scene, head))

  // One pixel is for rounding outward, and the rest for the directions that aren't tried.
  expect reports.any(((x, _)) => x < F64(shifted.left) + 1.2)
  expect reports.any(((x, _)) => x > F64(shifted.right) - 1.2)
  expect reports.any(((_, y)) => y < F64(shifted.top) + 1.2)
  expect reports.any(((_, y)) => y > F64(shifted.bottom) - 1.2)
}

// The search for the error that a layout tolerates relies on this.
test "on any screen, a margin never shrinks as the error grows" (setup: Setup, scene: Scene) {
  less = Setup { ..setup, error_degrees: min(setup.error_degrees, scene.setup().error_degrees) }
  more = Setup { ..setup, error_degrees: max(setup.error_degrees, scene.setup().error_degrees) }
  expect shifted_around(more, scene.body()).covers(shifted_around(less, scene.body()))
}
