import ./helpers { bench, stretched }

const middle = Point { x: 0.0, y: 0.0 }
const aside = Point { x: 20.0, y: 0.0 }

test "a box in degrees takes more pixels away from the center" {
  // 4000 tan(2°) is 139.7. At the side that's 1.16 times as wide, and 1.077 times as high.
  expect usual_box.body_at(bench, middle, "")
    == Rect { left: 930, top: 530, right: 1070, bottom: 670 }
  expect usual_box.body_at(bench, aside, "")
    == Rect { left: 1719, top: 525, right: 1881, bottom: 675 }
}

test "a word in degrees takes more pixels away from the center" {
  // 4000 tan(1°) is 69.8. That's 1.077 times as high at the side, and 1.09 times at the top edge.
  word = Shape.word(:degrees(2))
  expect word.body_at(bench, middle, "pear")
    == Rect { left: 930, top: 565, right: 1070, bottom: 635 }
  expect word.body_at(bench, aside, "pear")
    == Rect { left: 1725, top: 563, right: 1875, bottom: 638 }
  expect word.body_at(bench, Point { x: 0.0, y: -15.0 }, "pear").height() == 76
}

test "where pixels are twice as wide, a box takes half as many across" {
  // 10 cm above the center, 4° is 1.02 times as wide as there, and 1.04 times as high.
  expect usual_box.body_at(stretched, Point { x: 0.0, y: -10.0 }, "")
    == Rect { left: 465, top: 128, right: 536, bottom: 273 }
}

test "a box that's smaller than a pixel takes the one that its center is in" {
  coarse = Setup { width_px: 100, height_px: 119, width_cm: 3, height_cm: 41.6, distance_cm: 20 }

  // The center is 59.5 pixels down.
  body = Shape.box(:degrees(0.5), :degrees(0.5)).body_at(coarse, middle, "")
  expect body.top == 59 and body.bottom == 60
}

test "a box in pixels keeps its size" (setup: Setup, x: i8, width: PixelSpan, height: PixelSpan) {
  shape = Shape.box(:pixels(width), :pixels(height))
  body = shape.body_at(setup, Point { x: F64(x) / 7.0, y: 1.3 }, "")
  expect body.width() == width and body.height() == height
}

test "a word is as wide as its letters, and not its bytes" {
  word = Shape.word(:pixels(40))
  expect word.body_at(bench, middle, "café").width() == 80
  expect word.body_at(bench, middle, "蜡烛").width() == 80
}

test "a word's width is rounded up, so that its last letter fits" {
  expect Shape.word(:pixels(41)).body_at(bench, middle, "cat").width() == 62
}

test "a word's font is the largest whose letters fit" (height: PixelSpan) {
  body = Shape.word(:pixels(height)).body_at(bench, middle, "candlewick")

  // Ten letters of Courier are six times as wide as its size.
  expect 6 * font_size(body) <= body.width() < 6 * (font_size(body) + 1)
}

test "an entered width is scaled to the font's size, rounded up, and at least a pixel" {
  for (line, entry, width) in [
    (60, 395, 198), (60, 400, 200), (60, 1, 1), (1, 10_000, 1), (2, 10_000, 100),
    (16_000, 10_000, 1_333_300),
  ] {
    body = Shape.word(:pixels(line)).body_at(bench, middle, "WOMAN", width_at_100: entry)
    expect body.width() == width and body.height() == line
  }
}

test "an entered width leaves a word's height and center as they were" (
  setup: Setup,
  line: Length,
  entry: WordWidth,
) {
  counted = Shape.word(line).body_at(setup, aside, "pear")
  entered = Shape.word(line).body_at(setup, aside, "pear", width_at_100: entry)
  expect entered.top == counted.top and entered.bottom == counted.bottom
  expect entered.center().0.is_near(counted.center().0, 0.5)
}

test "a word keeps its height when its unit is changed" {
  // 2 atan(37.5 / hypot(2000, 800)) is 1.9947°.
  body = Shape.word(:degrees(2)).body_at(bench, aside, "pear")
  expect usual_word.in_unit(:pixels, bench, body) == :word(:pixels(75))
  expect usual_word.in_unit(:degrees, bench, body) == :word(:degrees(1.99))
}

test "any saved name can be shown in its field" (name: Name) {
  expect TypedName.of(name) is not none
}

test "no saved name is all white space, which would leave nothing of it" {
  for code in 0..=0xffff {
    text = "{Char.of(code) else continue}"
    expect (Name.of(text) is none) == (TypedName.of(text) is none)
  }
}

expect direction_near(359.97) == 0 and direction_near(-15.0) == 345
