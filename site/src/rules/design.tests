import ./helpers { Sketch, bench, sketched, with_equal_regions, with_width, woman_and_hammer }
import ./item { WordWidth, usual_box }

fn with_boxes(count: Int) -> Design {
  var design = Design(bench, 8)
  for _ in 0..count { _ = design.add("box", usual_box, 0) }

  design
}

fn directions(design: Design) -> List<F64> { design.items.map(item => F64(item.place.direction)) }

test "a new item goes in the widest gap" {
  expect directions(with_boxes(5)) == [0.0, 180.0, 90.0, 270.0, 45.0]
}

test "spacing a ring keeps its first item and its order" {
  var design = with_boxes(3)
  design.move(1, Place { ring: 0, direction: 30 })
  design.space_evenly(0)
  expect directions(design) == [30.0, 270.0, 150.0]
}

test "a full design takes another item once one is removed" {
  var design = with_boxes(24)
  expect design.add("more", usual_box, 0) is none
  design.remove(7)
  expect design.add("more", usual_box, 0) == 7
}

test "only an empty ring can be removed, and the items stay where they are" {
  var design = Design(bench, 5)
  design.remove_ring(0)
  design.add_ring(45)
  _ = design.add("box", usual_box, 1)
  design.remove_ring(1)
  expect design.rings.size == 2
  design.remove_ring(0)
  expect design.rings.size == 1 and design.point_of(design.items[0].place).y.is_near(-50.0, 1e-9)
}

test "a design takes six rings, and removing one moves no item" {
  var design = Design(bench, 1)
  for radius in 2..=7 { design.add_ring(radius_near(F64(radius))) }

  expect design.rings.size == 6
  for ring in [0, 1, 3, 5] { _ = design.add("box", usual_box, ring) }

  design.remove_ring(2)
  expect design.rings.size == 5
  expect design.items.map(item => F64(design.rings[item.place.ring])) == [1.0, 2.0, 4.0, 6.0]
}

test "a design reads back as it was saved" (setup: Setup, sketches: List<Sketch>) {
  design = sketched(setup, sketches)
  expect json.try_decode<Design>(json.encode(design)) == design
  expect Design.read(json.pretty(json.encode(design))) == design
}

test "a saved design that breaks a rule isn't read" {
  saved = json.encode(with_boxes(2))
  (good, bad) = each((`"ring":0`, `"ring":1`), (`"id":2`, `"id":1`), (`[8.0]`, `[80.0]`))
  expect saved.contains(good) and json.try_decode<Design>(saved.replace(good, bad)) is none
}

test "a saved design isn't read if any one of its fields is missing" {
  pieces = json.encode(with_boxes(1)).split_text(`":`).list()
  expect pieces.size > 20
  for end in 1..pieces.size {
    damaged = pieces[..end].join(`":`) + `_misspelled":` + pieces[end..].join(`":`)
    expect Design.read(damaged) is none
  }
}

test "an entered width reads back as it was saved" (width: WordWidth?) {
  design = with_width(woman_and_hammer(), 1, width)
  expect Design.read(json.encode(design)) == design
}

test "a saved design isn't read if a word's width is out of range" {
  saved = json.encode(with_width(woman_and_hammer(), 1, 395))
  expect Design.read(saved.replace("395", each("0", "-1", "10001", "39.5", `"wide"`))) is none
}

test "a saved design isn't read if a box has a word's width" {
  saved = json.encode(with_width(woman_and_hammer(), 1, 395))
  as_boxes = saved.replace(`"word":{"pixels":60}`, `"box":[{"pixels":60},{"pixels":60}]`)
  expect Design.read(as_boxes) is none
  expect Design.read(as_boxes.replace(`,"width_at_100":395`, "")) is not none
}

test "equal regions read back as they were saved, and aren't mentioned while they're off" {
  design = with_equal_regions(woman_and_hammer())
  saved = json.encode(design)
  expect Design.read(saved) == design
  expect saved.replace(`,"equal_regions":true`, "") == json.encode(woman_and_hammer())
  expect Design.read(saved.replace("true", each("1", `"on"`))) is none
}
