// Searches that say how much room a design has to spare, and how to mend one that has none.
import ./design { Design, radius_near }
import ./layout
import ./rotation
import ./setup { TrackerError }

// Returns the largest tracker error at which no regions overlap, in any rotation. Returns none if
// some overlap even with a perfect tracker.
pub fn tolerated_error(design: Design) -> TrackerError? {
  claim match result {
    some(error) =>
      stay_apart(design, error) and (error == 10 or not stay_apart(design, error + 0.01))
    none => not stay_apart(design, 0)
  }

  if not tolerates(design, 0) { return none }

  // Regions only grow with the error, so the answer can be found by halves, in hundredths.
  var safe = 0, too_much = 1001
  while too_much - safe > 1 {
    invariant 0 <= safe < too_much <= 1001 and stay_apart(design, TrackerError.units(safe))
    invariant too_much == 1001 or not stay_apart(design, TrackerError.units(too_much))

    middle = (safe + too_much) / 2
    if tolerates(copy design, TrackerError.units(middle)) {
      safe = middle
    } else {
      too_much = middle
    }
  }

  TrackerError.units(safe)
}

spec fn stay_apart(design: Design, error: TrackerError) -> Bool {
  var tried = design
  tried.setup.error_degrees = error
  every items in rotation.rotations(tried) { layout.lay_out(tried, items).overlaps.is_empty() }
}

fn tolerates(take design: Design, error: TrackerError) -> Bool {
  design.setup.error_degrees = error
  rotation.rotations(design).all(items => layout.lay_out(design, items).overlaps.is_empty())
}

// Looks for the smallest resizing of all the rings that clears every rotation. If there's none, it
// tries again with each ring's items spaced evenly.
pub fn repaired(design: Design) -> Design? {
  // A design that's said to fit really does, and on the same equipment.
  claim if result is some(mended) {
    mended.setup == design.setup and every items in rotation.rotations(mended) {
      layout.lay_out(mended, items).is_clear(design.setup)
    }
  }

  // It doesn't get there by dropping or shrinking an item.
  claim if result is some(mended) { is_rearranged(mended, design) }

  resized(design) else resized(evenly_spaced(design))
}

// Only the rings' radii and the items' places differ.
spec fn is_rearranged(after: Design, before: Design) -> Bool {
  after.start == before.start
    and after.rings.size == before.rings.size
    and after.items.size == before.items.size
    and every index, item in before.items { rotation.is_moved(after.items[index], item) }
}

fn resized(design: Design) -> Design? {
  // Each step moves the widest ring by a tenth of a degree, and the others in proportion.
  widest = F64(design.rings.max() else panic("a design has a ring"))
  for step in 0..450 {
    for radius in [widest + F64(step) / 10.0, widest - F64(step) / 10.0] {
      if not (0.5 <= radius <= 45.0) { continue }
      candidate = scaled(design, radius / widest)
      if is_clear(candidate) { return candidate }
    }
  }

  none
}

fn is_clear(design: Design) -> Bool {
  rotation.rotations(design).all(items => layout.lay_out(design, items).is_clear(design.setup))
}

fn scaled(take design: Design, factor: F64) -> Design {
  for ring in 0..design.rings.size {
    design.set_radius(ring, radius_near(F64(design.rings[ring]) * factor))
  }

  design
}

fn evenly_spaced(take design: Design) -> Design {
  for ring in 0..design.rings.size { design.space_evenly(ring) }

  design
}
