// These follow an item from the degrees that were entered to its row, on any screen.
import ./design { Radius, Start }
import ./helpers { plain_angle }
import ./item { Direction, Place, Shape, Span }
import ./points { point_of }
import ./setup { Point, Setup }

// The law of cosines loses some digits on a small angle.
const slack = 1e-5

data Scene { setup: Setup, start: Start, radius: Radius, direction: Direction }

fn Scene.design(self, shape: Shape) -> Design {
  var design = Design(@setup, @radius)
  design.start = @start
  _ = design.add("pear", shape, 0)
  design.move(1, Place { ring: 0, direction: @direction })
  design
}

fn Scene.cross(self) -> Point {
  along = (F64(@start.right).to_radians().tan(), F64(@start.up).to_radians().tan())
  Point { x: along.0 * F64(@setup.distance_cm), y: -along.1 * F64(@setup.distance_cm) }
}

// Returns the point that's this many pixels to the right of another, and this many below it.
fn Scene.moved(self, from: Point, right: F64, down: F64) -> Point {
  Point {
    x: from.x + right / F64(@setup.width_px) * F64(@setup.width_cm),
    y: from.y + down / F64(@setup.height_px) * F64(@setup.height_cm),
  }
}

fn Scene.middle(self, rect: Rect) -> Point {
  top_left = Point { x: F64(@setup.width_cm) / -2.0, y: F64(@setup.height_cm) / -2.0 }
  @moved(top_left, F64(rect.left + rect.right) / 2.0, F64(rect.top + rect.bottom) / 2.0)
}

fn Scene.is_centered(self, rect: Rect, point: Point) -> Bool {
  (least, most) = (@moved(point, -0.5001, -0.5001), @moved(point, 0.5001, 0.5001))
  least.x <= @middle(rect).x <= most.x and least.y <= @middle(rect).y <= most.y
}

fn Scene.degrees_across(self, center: Point, pixels: F64) -> F64 {
  plain_angle(@setup, @moved(center, -pixels / 2.0, 0.0), @moved(center, pixels / 2.0, 0.0))
}

fn Scene.degrees_down(self, center: Point, pixels: F64) -> F64 {
  plain_angle(@setup, @moved(center, 0.0, -pixels / 2.0), @moved(center, 0.0, pixels / 2.0))
}

// Returns the least and the most that are rounded to this size. Nothing is rounded to 0.
fn rounded_from(pixels: Int) -> (F64, F64) {
  (if pixels == 1 { 0.0 } else { F64(pixels) - 0.5001 }, F64(pixels) + 0.5001)
}

fn rows_of(design: Design) -> List<Measurement> { measurements(design, layout.layouts(design)[0]) }

test "the cross is at the start, and an item is on its ring" (scene: Scene, shape: Shape) {
  design = scene.design(shape)
  center = point_of(design, design.items[0].place)
  expect plain_angle(scene.setup, scene.cross(), center).is_near(F64(scene.radius), slack)
  expect scene.is_centered(rows_of(design)[0].stimulus, scene.cross())
  expect scene.is_centered(rows_of(design)[1].stimulus, center)
}

test "a word or a box has its height in degrees, to the nearest pixel" (scene: Scene, span: Span) {
  design = scene.design(each(Shape.word(:degrees(span)), Shape.box(:pixels(9), :degrees(span))))
  center = point_of(design, design.items[0].place)
  (least, most) = rounded_from(rows_of(design)[1].stimulus.height())
  expect scene.degrees_down(center, least) - slack <= F64(span)
  expect scene.degrees_down(center, most) + slack >= F64(span)
}

test "a box has its width in degrees, to the nearest pixel" (scene: Scene, span: Span) {
  design = scene.design(:box(:degrees(span), :pixels(9)))
  center = point_of(design, design.items[0].place)
  (least, most) = rounded_from(rows_of(design)[1].stimulus.width())
  expect scene.degrees_across(center, least) - slack <= F64(span)
  expect scene.degrees_across(center, most) + slack >= F64(span)
}

test "a row's degrees are those of its pixels, to a hundredth" (scene: Scene, shape: Shape) {
  row = rows_of(scene.design(shape))[1]
  middle = scene.middle(row.stimulus)
  for (listed, exact) in [
    (row.eccentricity_deg, plain_angle(scene.setup, scene.cross(), middle)),
    (row.width_deg, scene.degrees_across(middle, F64(row.stimulus.width()))),
    (row.height_deg, scene.degrees_down(middle, F64(row.stimulus.height()))),
  ] {
    expect F64(listed).is_near(exact, 0.005 + slack)
  }
}
