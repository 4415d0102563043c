import ./design { Radius, Start }
import ./helpers {
  Sketch, beaker_to_ox, bench, four_words, sketched, study, with_equal_regions, with_table,
}
import ./item { Place, usual_box }
import ./setup { Setup }
import ./variants { variants_of }

// The gap between the box and the cross is the radius, less 2° and 0.25°.
fn lone_box(error: TrackerError, radius: Radius) -> Design {
  var design = Design(Setup { ..bench, error_degrees: error }, radius)
  _ = design.add("box", usual_box, 0)
  design
}

test "the error that's tolerated is half of the narrowest gap" {
  expect F64(try tolerated_error(lone_box(3, 4))).is_near(0.875, 0.02)
  expect tolerated_error(lone_box(0, 2)) is none
}

test "a hundredth of a degree more is too much" (a: Sketch, b: Sketch, c: Sketch) {
  var design = sketched(bench, [a, b, c])
  if tolerated_error(design) is some(error) {
    design.setup.error_degrees = error
    expect layout.layouts(design).all(it => it.overlaps.is_empty())
    design.setup.error_degrees = error + 0.01
  }

  expect layout.layouts(design).any(it => not it.overlaps.is_empty())
}

test "a ring grows to clear the cross, or shrinks to fit the screen" {
  expect repaired(lone_box(1, 3)) == lone_box(1, 4.3)

  // The screen's top edge is atan(15 / 50) = 16.7° up.
  expect repaired(lone_box(1, 30)) == lone_box(1, 14.7)
  expect repaired(lone_box(10, 3)) is none
}

test "items in one place are spread out" {
  var design = lone_box(0.5, 8)
  _ = design.add("twin", usual_box, 0)
  spread = design
  design.move(2, Place { ring: 0, direction: 0 })
  expect repaired(design) == spread
}

test "a repair scales every ring, and spreads out the items on any of them" {
  var design = lone_box(1, 3)
  design.add_ring(9)
  for _ in 0..2 { _ = design.add("outer", usual_box, 1) }

  design.move(3, Place { ring: 1, direction: 0 })
  mended = try repaired(design)

  // The inner ring needs 4.3°, and 12.8 is the first radius whose third rounds to that.
  expect mended.rings.map(radius => F64(radius)) == [4.3, 12.8]
  expect mended.items_on(1).map(it => F64(it.place.direction)) == [0.0, 180.0]
}

test "a repair clears every rotation, and only moves things" (a: Sketch, b: Sketch, c: Sketch) {
  design = sketched(Setup {}, [a, b, c])
  mended = repaired(design) else return
  expect layout.layouts(mended).all(it => it.is_clear(design.setup))
  expect mended.setup == design.setup
  expect mended.items.map(it => (it.name, it.shape)) == design.items.map(it => (it.name, it.shape))
}

test "the advice covers every set, and not the layout's own names" {
  expect tolerated_error(four_words()) == 0.61
  expect tolerated_error(study()) == 0.06
  mended = try repaired(study())
  expect mended.rings[0] == 6.7 and mended.sets == study().sets and tolerated_error(mended) == 0.54

  short = with_table(four_words(), "set,target,cohort,rhyme,unrelated\na,w,x,y,z")
  expect (try tolerated_error(short)) > 0.61
}

type Width = Int where 100 <= it <= 900

fn with_widths(widths: [Width]) -> Design {
  var text = "set,target,target width\n"
  for index, width in widths { text.add("s{index},word,{width}\n") }

  with_table(four_words(), text)
}

test "a study tolerates what its worst set does, wherever that is in the table" (
  widths: [Width; 4],
) {
  design = with_widths(widths)
  alone = variants_of(design).map(variant => tolerated_error(variant))
  worst = if alone.has(none) { none } else { alone.filter_map(it => it).min().map(it => it) }
  expect tolerated_error(design) == worst
}

test "a study needs the rings that its widest word does" (widths: [Width; 4]) {
  widest = with_widths([try widths.max()])
  mended = try repaired(with_widths(widths))
  expect mended.rings == (try repaired(widest)).rings
  expect variants_of(mended).flat_map(layout.layouts).all(it => it.is_clear(Setup {}))
}

test "the advice is about the equal regions, while they're on" {
  (off, on) = (beaker_to_ox(5.5), with_equal_regions(beaker_to_ox(5.5)))
  expect tolerated_error(off) == 0.52 and tolerated_error(on) == 0.4
  expect repaired(off) == off and repaired(on) == with_equal_regions(beaker_to_ox(5.7))
  expect overlaps_at(with_equal_regions(beaker_to_ox(5.6)), 50)

  mended = try repaired(with_equal_regions(study()))
  expect mended.equal_regions and mended.rings[0] > 6.7
  expect variants_of(mended).flat_map(layout.layouts).all(it => it.is_clear(Setup {}))
}

fn overlaps_at(take design: Design, hundredths: Int) -> Bool {
  design.setup.error_degrees = TrackerError.units(hundredths)
  variants_of(design).flat_map(layout.layouts).any(it => not it.overlaps.is_empty())
}

// Tries every error in turn.
fn last_before_an_overlap(design: Design) -> TrackerError? {
  var last: TrackerError? = none
  for hundredths in 0..=1000 {
    if overlaps_at(copy design, hundredths) { break }
    last = TrackerError.units(hundredths)
  }

  last
}

test "equal regions that overlap at one error aren't said to tolerate the next" {
  (radius, first): (Radius, Int) = each((8.4, 151), (9.5, 189))
  design = with_equal_regions(beaker_to_ox(radius))
  expect overlaps_at(copy design, first) and not overlaps_at(copy design, first + 1)
  expect tolerated_error(design) == TrackerError.units(first - 1)
}

test "a set whose regions overlap below another set's limit lowers the study's" {
  // The narrower word tolerates 0.32°. The wider overlaps at 0.31°, and is clear again at 0.32°.
  table = "set,speaker,speaker width\na,wider,504\nb,narrower,502"
  design = with_table(with_equal_regions(beaker_to_ox(6.1)), table)
  expect tolerated_error(variant_of(design, 1)) == 0.32 and not overlaps_at(copy design, 32)
  expect tolerated_error(design) == 0.3
}

test "every error up to the tolerated one is safe" (
  setup: Setup,
  start: Start,
  outer: Radius,
  sketches: [Sketch; 3],
) {
  set_time_limit(2m)
  var design = sketched(each(setup, Setup {}), sketches)
  design.start = start
  design.set_radius(1, outer)
  design.equal_regions = each(false, true)
  expect tolerated_error(design) == last_before_an_overlap(design)
}
