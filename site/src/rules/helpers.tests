import ./setup { Setup }

// This has 40 pixels to a centimeter and no error, so answers are easy to work out by hand.
pub const bench = Setup {
  width_px: 2000,
  height_px: 1200,
  width_cm: 50,
  height_cm: 30,
  distance_cm: 50,
  error_degrees: 0,
  sideways_cm: 0,
  lean_cm: 0,
}
