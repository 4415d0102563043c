import ./helpers { bench }

const middle = Point { x: 0.0, y: 0.0 }
const aside = Point { x: 20.0, y: 0.0 }

test "a box in degrees takes more pixels away from the center" {
  // 4000 tan(2°) is 139.7. At the side that's 1.16 times as wide, and 1.077 times as high.
  expect usual_box.body_at(bench, middle, "")
    == Rect { left: 930, top: 530, right: 1070, bottom: 670 }
  expect usual_box.body_at(bench, aside, "")
    == Rect { left: 1719, top: 525, right: 1881, bottom: 675 }
}

test "a box in pixels keeps its size" (setup: Setup, x: i8, width: PixelSpan, height: PixelSpan) {
  shape = Shape.box(:pixels(width), :pixels(height))
  body = shape.body_at(setup, Point { x: F64(x) / 7.0, y: 1.3 }, "")
  expect body.width() == width and body.height() == height
}

test "a word is as wide as its letters, and not its bytes" {
  word = Shape.word(:pixels(40))
  expect word.body_at(bench, middle, "café").width() == 80
  expect word.body_at(bench, middle, "蜡烛").width() == 80
}

expect direction_near(359.97) == 0 and direction_near(-15.0) == 345
