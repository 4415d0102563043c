// The words and boxes that a participant looks at, and the pixels that each one takes up.
import unicode
import ./pixels { Rect }
import ./setup { Point, Setup }
import ./sight

// Every item is tried in every position at each move of the pointer, so the work grows quickly.
pub const max_items = 24

pub type ItemId = Int where 1 <= it <= max_items

pub const max_name_chars = 40
pub type Name = Text where not it.is_blank() and it.char_count() <= max_name_chars
pub const name_hint = "Enter 1 to {max_name_chars} characters."

// What's typed for a name. White space at either end isn't part of the name, and isn't counted.
// A Name may still have some, since a layout that was saved with it has to keep its pixels.
pub type TypedName = Text where Name.of(unicode.trim(it)) is not none

pub type Span = Decimal(2) where 0.1 <= it <= 60
pub const span_hint = "Enter 0.1 to 60 degrees. Use at most 2 decimal places."

pub type PixelSpan = Int where 1 <= it <= 16_000
pub const pixel_span_hint = "Enter a whole number from 1 to 16000."

pub const max_word_width = 10_000

// The pixels across a word, as the experimenter measured it in her own font at a size of 100.
pub type WordWidth = Int where 1 <= it <= max_word_width
pub const word_width_hint = "Enter a whole number from 1 to {max_word_width}, or leave it empty."

// Degrees clockwise from the top of a ring.
pub type Direction = Decimal(1) where 0 <= it < 360
pub const direction_hint = "Enter 0 to 359.9 degrees. Use at most 1 decimal place."

// A length keeps its value in its own unit wherever the item goes, and so changes in the other.
pub type Length = degrees(Span) | pixels(PixelSpan)
pub type Unit = degrees | pixels

// A word's width follows from its height, and from its item's name or entered width.
pub type Shape = box(width: Length, height: Length) | word(height: Length)

pub data Place { ring: Size, direction: Direction }

pub data Item {
  key id: ItemId,
  name: Name,
  shape: Shape,
  place: Place,
  width_at_100: WordWidth? = none,
} where width_at_100 is none or shape is :word(_)

pub const usual_box = Shape.box(:degrees(4), :degrees(4))
pub const usual_word = Shape.word(:degrees(1.5))

pub fn Item.renamed(self, typed: TypedName) -> Item {
  claim result.name == unicode.trim(typed)

  // One word's width is never used for another, and isn't lost while the word is the same.
  claim result.width_at_100 == if result.name == @name { @width_at_100 } else { none }

  name = unicode.trim(typed)
  if name == @name { self } else { Item { ..self, name, width_at_100: none } }
}

pub fn Item.is_in_courier(self) -> Bool { @shape is :word(_) and @width_at_100 is none }

pub fn Item.body_at(self, setup: Setup, center: Point) -> Rect {
  // An entered width is scaled to the font's size, and rounded up to a whole pixel.
  claim if @width_at_100 is some(entry) {
    hundredths = max(entry * font_size(result), 1)
    hundredths <= 100 * result.width() < hundredths + 100
  }

  @shape.body_at(setup, center, @name, width_at_100: @width_at_100)
}

// Returns the pixels that the shape takes up when it's centered on a point. A word's width comes
// from `width_at_100`, or else from its `text`.
pub fn Shape.body_at(
  self,
  setup: Setup,
  center: Point,
  text: Str,
  width_at_100: WordWidth? = none,
) -> Rect {
  size = match self {
    :box(across, down) => (across.in_pixels(setup, center).0, down.in_pixels(setup, center).1)
    :word(line) => word_size(line.in_pixels(setup, center).1, text, width_at_100)
  }

  (width, height) = (max(size.0, 1), max(size.1, 1))
  (x, y) = setup.pixel_at(center)
  (left, top) = (nearest_pixel(x - F64(width) / 2.0), nearest_pixel(y - F64(height) / 2.0))
  Rect { left, top, right: left + width, bottom: top + height }
}

fn word_size(height: Int, text: Str, width_at_100: WordWidth?) -> (Int, Int) {
  if width_at_100 is some(entry) {
    return ((entry * font_for_line(height)).ceil_div(100), height)
  }

  // A letter of Courier is half as wide as its line is high. A wide character, as in Chinese,
  // counts as two letters.
  ((unicode.display_width(text) * height).ceil_div(2), height)
}

pub fn font_size(body: Rect) -> Int { font_for_line(body.height()) }

// Courier's letters are 0.6 of its size wide, so this is the largest size at which they fit.
fn font_for_line(height: Int) -> Int { height * 5 / 6 }

// Returns the pixels that this length takes if it runs across the screen, and if it runs down.
fn Length.in_pixels(self, setup: Setup, center: Point) -> (Int, Int) {
  match self {
    :pixels(count) => (count, count)
    :degrees(span) => {
      (across, down) = sight.size_in_pixels(setup, center, F64(span), F64(span))
      (nearest_pixel(across), nearest_pixel(down))
    }
  }
}

// An odd size puts an edge just halfway between two pixels. The first rounding makes all such edges
// go the same way, so that items on one line stay level.
fn nearest_pixel(value: F64) -> Int {
  value.round_to(4).round_half_ceiling().to_int() else panic("a place on a ring is finite")
}

pub fn Shape.unit(self) -> Unit {
  if self is :box(_, :degrees(_)) | :word(:degrees(_)) { :degrees } else { :pixels }
}

// Returns this kind of shape in `unit`, at the allowed size that's nearest to that of `body`.
pub fn Shape.in_unit(self, unit: Unit, setup: Setup, body: Rect) -> Shape {
  (across, down) = sight.size_in_degrees(setup, body)
  height = length_in(unit, down, body.height())
  match self {
    :box(_, _) => :box(length_in(unit, across, body.width()), height)
    :word(_) => :word(height)
  }
}

fn length_in(unit: Unit, degrees: F64, pixel_count: Int) -> Length {
  match unit {
    :degrees => :degrees(Span.units((degrees * 100.0).round().to_int_clamped(10, 6000)))
    :pixels => :pixels(pixel_count.clamp(1, 16_000))
  }
}

pub fn direction_near(degrees: F64) -> Direction {
  tenths = (degrees * 10.0).round().to_int() else panic("a direction is finite")
  Direction.units(tenths.floor_mod(3600))
}
