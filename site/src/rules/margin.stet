// Where the tracker may report a look. Its error is a cone around the true line of sight. If it
// doesn't follow the head, it also starts that line from where the eye was at calibration.
import math { pi }
import ./pixels { Rect }
import ./setup { Point, Setup }

// A cone that grazes the screen has no edge on it, so its margin is cut off at this many pixels.
const far_away = 1_000_000_000

// An edge that's a hair past a whole pixel is only floating point's rounding.
const hair = 1e-6

// How far the eye has moved since calibration, in centimeters.
pub data Head { right: F64 = 0.0, down: F64 = 0.0, back: F64 = 0.0 }

// Returns `body` with its margin, which takes in all the places where a look at it may be reported,
// however the head shifts.
pub fn shifted_around(setup: Setup, body: Rect) -> Rect {
  claim result.covers(body) and result.covers(reported_from(setup, body, Head {}))

  var shifted = body.joined(reported_from(setup, body, Head {}))
  for head in extreme_heads(setup) { shifted = shifted.joined(reported_from(setup, body, head)) }

  shifted
}

// The head moves in a box, and each edge of a margin reaches farthest from one of its corners.
fn extreme_heads(setup: Setup) -> List<Head> {
  (sideways, lean) = (F64(setup.sideways_cm), F64(setup.lean_cm))
  var heads = List<Head>()
  for right in [-sideways, sideways] {
    for down in [-sideways, sideways] {
      for back in [-lean, lean] { heads.push(Head { right, down, back }) }
    }
  }

  heads
}

// Returns where a look at `body` may be reported from one place of the head, rounded outward.
pub fn reported_from(setup: Setup, body: Rect, head: Head) -> Rect {
  from = setup.point_at(F64(body.left), F64(body.top))
  to = setup.point_at(F64(body.right), F64(body.bottom))
  farthest_x = max(head.right - from.x, to.x - head.right)
  farthest_y = max(head.down - from.y, to.y - head.down)

  // The left and top edges are mirror images of the other two.
  (left, top) = setup.pixel_at(Point {
    x: -reach(setup, -from.x, -head.right, farthest_y, head.back),
    y: -reach(setup, -from.y, -head.down, farthest_x, head.back),
  })

  (right, bottom) = setup.pixel_at(Point {
    x: reach(setup, to.x, head.right, farthest_y, head.back),
    y: reach(setup, to.y, head.down, farthest_x, head.back),
  })

  (across, down) = (whole_pixels(left, right), whole_pixels(top, bottom))
  Rect { left: across.0, top: down.0, right: across.1, bottom: down.1 }
}

// Returns how far along one axis of the screen a look at `edge` may be reported. `eye` is on the
// same axis, and `aside` is how far the look goes along the other one.
fn reach(setup: Setup, edge: F64, eye: F64, aside: F64, back: F64) -> F64 {
  distance = F64(setup.distance_cm)
  (along, depth) = (edge - eye, distance + back)

  // A cone covers more of this axis when it's tilted along the other, as it would near a globe's
  // pole.
  level = along.hypot(depth)
  spread = F64(setup.error_degrees).to_radians().sin() * level.hypot(aside) / level
  if spread >= 1.0 { return F64.infinity() }
  angle = along.atan2(depth) + spread.asin()
  if angle >= pi / 2.0 { return F64.infinity() }

  if setup.follows_head { eye + depth * angle.tan() } else { distance * angle.tan() }
}

fn whole_pixels(from: F64, to: F64) -> (Int, Int) {
  first = (from + hair).floor().to_int_clamped(-far_away, far_away)
  (first, max(first + 1, (to - hair).ceil().to_int_clamped(-far_away, far_away)))
}
