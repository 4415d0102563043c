// The equipment: a screen, a participant in front of its center, and an eye tracker.
import ./pixels { Rect }

pub type Resolution = Int where 100 <= it <= 16_000
pub const resolution_hint = "Enter a whole number from 100 to 16000."

pub type ScreenLength = Decimal(1) where 3 <= it <= 1000
pub const screen_length_hint = "Enter 3 to 1000 cm. Use at most 1 decimal place."

pub type Distance = Decimal(1) where 20 <= it <= 1000
pub const distance_hint = "Enter 20 to 1000 cm. Use at most 1 decimal place."

pub type TrackerError = Decimal(2) where 0 <= it <= 10
pub const tracker_error_hint = "Enter 0 to 10 degrees. Use at most 2 decimal places."

// This is less than the least Distance, so the head can't reach the screen.
pub type Shift = Decimal(1) where 0 <= it <= 15
pub const shift_hint = "Enter 0 to 15 cm. Use at most 1 decimal place."

pub data Setup {
  width_px: Resolution = 1920,
  height_px: Resolution = 1080,
  width_cm: ScreenLength = 53.1,
  height_cm: ScreenLength = 29.9,
  distance_cm: Distance = 65,
  error_degrees: TrackerError = 0.5,
  // How far the head may shift left, right, up and down from where it was calibrated.
  sideways_cm: Shift = 1,
  // How far it may lean toward the screen, or away from it.
  lean_cm: Shift = 2,
  // Whether the tracker knows where the head is. If not, it takes the head to be where it was.
  follows_head: Bool = false,
}

// A point of the screen, in centimeters to the right of its center and below it.
pub data Point { x: F64, y: F64 }

pub fn Setup.screen(self) -> Rect {
  Rect { left: 0, top: 0, right: @width_px, bottom: @height_px }
}

// Returns the pixels in a centimeter across the screen, and down it.
pub fn Setup.pixels_per_cm(self) -> (F64, F64) {
  (F64(@width_px) / F64(@width_cm), F64(@height_px) / F64(@height_cm))
}

pub fn Setup.pixel_at(self, point: Point) -> (F64, F64) {
  (across, down) = @pixels_per_cm()
  (F64(@width_px) / 2.0 + point.x * across, F64(@height_px) / 2.0 + point.y * down)
}

pub fn Setup.point_at(self, x: F64, y: F64) -> Point {
  (across, down) = @pixels_per_cm()
  Point { x: (x - F64(@width_px) / 2.0) / across, y: (y - F64(@height_px) / 2.0) / down }
}

// Nearly every screen's pixels are square, so any that aren't are probably a typing mistake.
pub fn Setup.has_square_pixels(self) -> Bool {
  (across, down) = @pixels_per_cm()
  (across / down).is_near(1.0, 0.03)
}
