import ./helpers { Sketch, beaker_to_ox, bench, sketched, with_equal_regions }
import ./design { Radius, Start }
import ./item { usual_box }

// The box's lower edge is 1° above the top of the cross, which is 35 pixels.
fn box_above_cross(setup: Setup) -> Layout {
  var design = Design(setup, 3)
  _ = design.add("box", :box(:degrees(3.5), :degrees(3.5)), 0)
  layouts(design)[0]
}

fn causes(layout: Layout) -> List<Cause> {
  layout.overlaps.map(((a, b)) => cause(layout.targets[a], layout.targets[b]))
}

test "a gap has to hold the margins on both sides of it" {
  expect causes(box_above_cross(Setup { ..bench, error_degrees: 0.45 })).is_empty()
  expect causes(box_above_cross(Setup { ..bench, error_degrees: 0.55 })) == [:tracker_error]
  shifting = Setup { ..bench, error_degrees: 0.45, sideways_cm: 0.1 }
  expect causes(box_above_cross(shifting)) == [:head_shift]
}

test "equal regions are blamed only for an overlap that the margins don't have" {
  expect causes(layouts(with_equal_regions(beaker_to_ox(5.5)))[0])
    == [:equal_regions, :equal_regions]

  // The two longest words' margins now meet, and each word's meets that of the cross.
  tight = layouts(with_equal_regions(beaker_to_ox(5)))[0]
  expect tight.overlaps[3..] == [(2, 3), (0, 4), (1, 4)]
  expect causes(tight)[3..] == [:head_shift, :head_shift, :equal_regions]
}

test "a long word is clear above the cross, but covers it from the side" {
  var design = Design(bench, 4)
  _ = design.add("hippopotamus", :word(:degrees(1.5)), 0)
  for _ in 0..3 { _ = design.add("ox", :word(:degrees(1.5)), 0) }

  all = layouts(design)
  expect all.map(layout => layout.is_clear(bench)) == [true, false, true, false]
  expect all[1].overlaps == [(0, 2)] and causes(all[1]) == [:collision]
  expect all[1].label(2) == "hippopotamus" and all[1].label(1) == "ox #4"
}

test "an item is cut off at the top of a ring that fits at the side" {
  var design = Design(bench, 16)
  for _ in 0..3 { _ = design.add("box", usual_box, 0) }

  expect layouts(design)[0].cut_off(bench) == [1, 3]
}

test "any design can be laid out" (
  setup: Setup,
  start: Start,
  radius: Radius,
  shape: Shape,
  sketch: Sketch,
) {
  var design = sketched(setup, [sketch])
  design.start = start
  design.set_radius(0, radius)
  _ = design.add("any", shape, 0)
  for layout in layouts(design) {
    expect layout.targets.all(target => target.region.covers(target.still))
  }
}

test "rounding doesn't put the margin for a still head outside the region" {
  screen = Setup { ..bench, width_px: 100, height_px: 7483, width_cm: 862.9, height_cm: 3 }
  var design = Design(Setup { ..screen, distance_cm: 356.5, lean_cm: 0.1, follows_head: true }, 2.9)
  for _ in 0..2 { _ = design.add("any", :word(:degrees(51.82)), 0) }

  expect layouts(design)[0].targets.all(target => target.region.covers(target.still))
}
