import ./helpers { bench, plain_angle }

type Centimeters = Int where -25 <= it <= 25
type Radius = Int where 1 <= it <= 45
type Direction = Int where 1 <= it < 360

const middle = Point { x: 0.0, y: 0.0 }

expect degrees_between(bench, middle, Point { x: 30.0, y: -40.0 }).is_near(45.0, 1e-9)

test "the same square spans fewer degrees at the edge of the screen" {
  // 2 atan(2.5 / 50)
  centered = size_in_degrees(bench, Rect { left: 900, top: 500, right: 1100, bottom: 700 })
  expect centered.0.is_near(5.7248, 1e-4) and centered.1.is_near(5.7248, 1e-4)

  // atan(25 / 50) - atan(20 / 50) across, and 2 atan(2.5 / hypot(50, 22.5)) down.
  at_edge = size_in_degrees(bench, Rect { left: 1800, top: 500, right: 2000, bottom: 700 })
  expect at_edge.0.is_near(4.7636, 1e-4) and at_edge.1.is_near(5.2213, 1e-4)
}

test "directions run clockwise from the top" {
  top = point_on_ring(bench, middle, 45.0, 0.0)
  expect top.x.is_near(0.0, 1e-9) and top.y.is_near(-50.0, 1e-9)
  right = point_on_ring(bench, middle, 45.0, 90.0)
  expect right.x.is_near(50.0, 1e-9) and right.y.is_near(0.0, 1e-9)
}

test "a ring keeps its radius" (x: Centimeters, y: Centimeters, radius: Radius, way: Direction) {
  center = Point { x: F64(x), y: F64(y) }
  point = point_on_ring(bench, center, F64(radius), F64(way))
  expect plain_angle(bench, center, point).is_near(F64(radius), 1e-6)
  expect degrees_between(bench, center, point).is_near(F64(radius), 1e-6)
  expect direction_of(bench, center, point).is_near(F64(way), 1e-6)
}

test "a box spans its degrees" (setup: Setup, at: (Centimeters, Centimeters), width: Radius) {
  (x, y) = (F64(at.0), F64(at.1))
  size = size_in_pixels(setup, Point { x, y }, F64(width), 3.0)
  half_width = size.0 / F64(setup.width_px) * F64(setup.width_cm) / 2.0
  half_height = size.1 / F64(setup.height_px) * F64(setup.height_cm) / 2.0
  across = plain_angle(setup, Point { x: x - half_width, y }, Point { x: x + half_width, y })
  down = plain_angle(setup, Point { x, y: y - half_height }, Point { x, y: y + half_height })
  expect across.is_near(F64(width), 1e-6) and down.is_near(3.0, 1e-6)
}
