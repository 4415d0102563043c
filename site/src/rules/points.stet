// Where the starting point, and each place on a ring, are on the screen.
import ./design { Design }
import ./item { Place }
import ./setup { Point }
import ./sight

pub fn start_point(design: Design) -> Point {
  distance = F64(design.setup.distance_cm)
  Point {
    x: distance * F64(design.start.right).to_radians().tan(),
    y: -distance * F64(design.start.up).to_radians().tan(),
  }
}

pub fn point_of(design: Design, place: Place) -> Point {
  radius = F64(design.rings[place.ring])
  sight.point_on_ring(design.setup, start_point(design), radius, F64(place.direction))
}
