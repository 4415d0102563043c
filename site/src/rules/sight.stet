// Visual angles, for an eye in front of the screen's center. A flat screen is farther away and more
// slanted toward its edges, so there's no one number of pixels in a degree. Every angle here is the
// true angle between two lines of sight.
import ./pixels { Rect }
import ./setup { Point, Setup }

// A line from the eye, where z is toward the screen.
data Vector { x: F64, y: F64, z: F64 }

fn Vector.dot(self, other: Vector) -> F64 { @x * other.x + @y * other.y + @z * other.z }

fn Vector.cross(self, other: Vector) -> Vector {
  Vector {
    x: @y * other.z - @z * other.y,
    y: @z * other.x - @x * other.z,
    z: @x * other.y - @y * other.x,
  }
}

fn Vector.length(self) -> F64 { @dot(self).sqrt() }

fn Vector.unit(self) -> Vector {
  length = @length()
  Vector { x: @x / length, y: @y / length, z: @z / length }
}

// Both have to be unit vectors, at right angles to each other.
fn Vector.turned_toward(self, other: Vector, degrees: F64) -> Vector {
  (cos, sin) = (degrees.to_radians().cos(), degrees.to_radians().sin())
  Vector { x: @x * cos + other.x * sin, y: @y * cos + other.y * sin, z: @z * cos + other.z * sin }
}

fn line_to(setup: Setup, point: Point) -> Vector {
  Vector { x: point.x, y: point.y, z: F64(setup.distance_cm) }.unit()
}

// Returns which ways are right and up, for an eye that's looking along `ahead`.
fn right_and_up(ahead: Vector) -> (Vector, Vector) {
  right = Vector { x: ahead.z, y: 0.0, z: -ahead.x }.unit()
  (right, right.cross(ahead))
}

pub fn degrees_between(setup: Setup, from: Point, to: Point) -> F64 {
  (first, second) = (line_to(setup, from), line_to(setup, to))
  first.cross(second).length().atan2(first.dot(second)).to_degrees()
}

// Returns the point that's `radius` degrees from `center`. A direction is in degrees clockwise from
// the top. A ring is a circle to the eye, so on the screen it's an ellipse unless it's centered.
pub fn point_on_ring(setup: Setup, center: Point, radius: F64, direction: F64) -> Point {
  ahead = line_to(setup, center)
  (right, up) = right_and_up(ahead)
  line = ahead.turned_toward(up.turned_toward(right, direction), radius)
  reach = F64(setup.distance_cm) / line.z
  Point { x: line.x * reach, y: line.y * reach }
}

pub fn direction_of(setup: Setup, center: Point, point: Point) -> F64 {
  (right, up) = right_and_up(line_to(setup, center))
  line = line_to(setup, point)
  line.dot(right).atan2(line.dot(up)).to_degrees().floor_mod(360.0)
}

// Returns the width and height, in pixels, of a box at `center` that spans these degrees.
pub fn size_in_pixels(setup: Setup, center: Point, width: F64, height: F64) -> (F64, F64) {
  distance = F64(setup.distance_cm)
  (across, down) = setup.pixels_per_cm()
  (
    length_spanning(width, center.x, distance.hypot(center.y)) * across,
    length_spanning(height, center.y, distance.hypot(center.x)) * down,
  )
}

// A straight line passes `gap` from the eye, and a piece of it is centered `offset` from its
// nearest point. This solves atan((offset + half) / gap) - atan((offset - half) / gap) = degrees.
fn length_spanning(degrees: F64, offset: F64, gap: F64) -> F64 {
  slope = degrees.to_radians().tan()
  half = (gap.hypot(slope * gap.hypot(offset)) - gap) / slope
  2.0 * half
}

// Returns the degrees that a rectangle spans through its middle, across and down.
pub fn size_in_degrees(setup: Setup, rect: Rect) -> (F64, F64) {
  from = setup.point_at(F64(rect.left), F64(rect.top))
  to = setup.point_at(F64(rect.right), F64(rect.bottom))
  (x, y) = ((from.x + to.x) / 2.0, (from.y + to.y) / 2.0)
  (
    degrees_between(setup, Point { x: from.x, y }, Point { x: to.x, y }),
    degrees_between(setup, Point { x, y: from.y }, Point { x, y: to.y }),
  )
}
