// An old resolution, stretched over a wide screen.
const old_mode = Setup { width_px: 1024, height_px: 768, width_cm: 53.1, height_cm: 29.9 }

expect Setup {}.has_square_pixels() and not old_mode.has_square_pixels()

test "each axis has its own pixels to a centimeter" {
  // This is halfway from the center to the top right corner.
  (x, y) = old_mode.pixel_at(Point { x: 13.275, y: -7.475 })
  expect x.is_near(768.0, 1e-9) and y.is_near(192.0, 1e-9)
  point = old_mode.point_at(768.0, 192.0)
  expect point.x.is_near(13.275, 1e-9) and point.y.is_near(-7.475, 1e-9)
}

test "on any screen, the last pixel ends at the corner" (setup: Setup) {
  corner = Point { x: F64(setup.width_cm) / 2.0, y: F64(setup.height_cm) / 2.0 }
  (x, y) = setup.pixel_at(corner)
  expect x.is_near(F64(setup.width_px), 1e-9) and y.is_near(F64(setup.height_px), 1e-9)
  point = setup.point_at(F64(setup.width_px), F64(setup.height_px))
  expect point.x.is_near(corner.x, 1e-9) and point.y.is_near(corner.y, 1e-9)
}

test "something may fill the screen, but not go a pixel past any edge" {
  expect old_mode.screen().covers(Rect { left: 0, top: 0, right: 1024, bottom: 768 })
  (x, y) = each((-1, 0), (1, 0), (0, -1), (0, 1))
  expect not old_mode.screen().covers(Rect { left: x, top: y, right: 1024 + x, bottom: 768 + y })
}
