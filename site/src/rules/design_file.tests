import ./helpers { Sketch, sketched, with_boxes, with_equal_regions, with_width, woman_and_hammer }
import ./item { WordWidth }
import ./setup { Setup }

test "a design reads back as it was saved" (setup: Setup, sketches: List<Sketch>) {
  design = sketched(setup, sketches)
  expect json.try_decode<Design>(json.encode(design)) == design
  expect read(json.pretty(json.encode(design))) == design
}

test "a saved design that breaks a rule isn't read" {
  saved = json.encode(with_boxes(2))
  (good, bad) = each((`"ring":0`, `"ring":1`), (`"id":2`, `"id":1`), (`[8.0]`, `[80.0]`))
  expect saved.contains(good) and json.try_decode<Design>(saved.replace(good, bad)) is none
}

test "a saved design isn't read if any one of its fields is missing" {
  pieces = json.encode(with_boxes(1)).split_text(`":`).list()
  expect pieces.size > 20
  for end in 1..pieces.size {
    damaged = pieces[..end].join(`":`) + `_misspelled":` + pieces[end..].join(`":`)
    expect read(damaged) is none
  }
}

test "an entered width reads back as it was saved" (width: WordWidth?) {
  design = with_width(woman_and_hammer(), 1, width)
  expect read(json.encode(design)) == design
}

test "a saved design isn't read if a word's width is out of range" {
  saved = json.encode(with_width(woman_and_hammer(), 1, 395))
  expect read(saved.replace("395", each("0", "-1", "10001", "39.5", `"wide"`))) is none
}

test "a saved design isn't read if a box has a word's width" {
  saved = json.encode(with_width(woman_and_hammer(), 1, 395))
  as_boxes = saved.replace(`"word":{"pixels":60}`, `"box":[{"pixels":60},{"pixels":60}]`)
  expect read(as_boxes) is none
  expect read(as_boxes.replace(`,"width_at_100":395`, "")) is not none
}

test "equal regions read back as they were saved, and aren't mentioned while they're off" {
  design = with_equal_regions(woman_and_hammer())
  saved = json.encode(design)
  expect read(saved) == design
  expect saved.replace(`,"equal_regions":true`, "") == json.encode(woman_and_hammer())
  expect read(saved.replace("true", each("1", `"on"`))) is none
}
