import ./design { Radius }
import ./helpers { Sketch, bench, five_sets, four_words, sketched, with_table }
import ./item { Place, usual_box }
import ./setup { Setup }

// The gap between the box and the cross is the radius, less 2° and 0.25°.
fn lone_box(error: TrackerError, radius: Radius) -> Design {
  var design = Design(Setup { ..bench, error_degrees: error }, radius)
  _ = design.add("box", usual_box, 0)
  design
}

test "the error that's tolerated is half of the narrowest gap" {
  expect F64(try tolerated_error(lone_box(3, 4))).is_near(0.875, 0.02)
  expect tolerated_error(lone_box(0, 2)) is none
}

test "a hundredth of a degree more is too much" (a: Sketch, b: Sketch, c: Sketch) {
  var design = sketched(bench, [a, b, c])
  if tolerated_error(design) is some(error) {
    design.setup.error_degrees = error
    expect layout.layouts(design).all(it => it.overlaps.is_empty())
    design.setup.error_degrees = error + 0.01
  }

  expect layout.layouts(design).any(it => not it.overlaps.is_empty())
}

test "a ring grows to clear the cross, or shrinks to fit the screen" {
  expect repaired(lone_box(1, 3)) == lone_box(1, 4.3)

  // The screen's top edge is atan(15 / 50) = 16.7° up.
  expect repaired(lone_box(1, 30)) == lone_box(1, 14.7)
  expect repaired(lone_box(10, 3)) is none
}

test "items in one place are spread out" {
  var design = lone_box(0.5, 8)
  _ = design.add("twin", usual_box, 0)
  spread = design
  design.move(2, Place { ring: 0, direction: 0 })
  expect repaired(design) == spread
}

test "a repair scales every ring, and spreads out the items on any of them" {
  var design = lone_box(1, 3)
  design.add_ring(9)
  for _ in 0..2 { _ = design.add("outer", usual_box, 1) }

  design.move(3, Place { ring: 1, direction: 0 })
  mended = try repaired(design)

  // The inner ring needs 4.3°, and 12.8 is the first radius whose third rounds to that.
  expect mended.rings.map(radius => F64(radius)) == [4.3, 12.8]
  expect mended.items_on(1).map(it => F64(it.place.direction)) == [0.0, 180.0]
}

test "a repair clears every rotation, and only moves things" (a: Sketch, b: Sketch, c: Sketch) {
  design = sketched(Setup {}, [a, b, c])
  mended = repaired(design) else return
  expect layout.layouts(mended).all(it => it.is_clear(design.setup))
  expect mended.setup == design.setup
  expect mended.items.map(it => (it.name, it.shape)) == design.items.map(it => (it.name, it.shape))
}

test "the advice covers every set, and not the layout's own names" {
  expect tolerated_error(four_words()) == 0.61
  study = with_table(four_words(), five_sets)
  expect tolerated_error(study) == 0.06
  mended = try repaired(study)
  expect mended.rings[0] == 6.7 and mended.sets == study.sets and tolerated_error(mended) == 0.54

  short = with_table(four_words(), "set,target,cohort,rhyme,unrelated\na,w,x,y,z")
  expect (try tolerated_error(short)) > 0.61
}

type Width = Int where 100 <= it <= 900

fn with_widths(widths: [Width]) -> Design {
  var text = "set,target,target width\n"
  for index, width in widths { text.add("s{index},word,{width}\n") }

  with_table(four_words(), text)
}

test "a study tolerates what its worst set does, wherever that is in the table" (
  widths: [Width; 4],
) {
  study = with_widths(widths)
  alone = study.variants().map(variant => tolerated_error(variant))
  worst = if alone.has(none) { none } else { alone.filter_map(it => it).min().map(it => it) }
  expect tolerated_error(study) == worst
}

test "a study needs the rings that its widest word does" (widths: [Width; 4]) {
  widest = with_widths([try widths.max()])
  mended = try repaired(with_widths(widths))
  expect mended.rings == (try repaired(widest)).rings
  expect mended.variants().flat_map(layout.layouts).all(it => it.is_clear(Setup {}))
}
