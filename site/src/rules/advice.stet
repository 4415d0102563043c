// Searches that say how much room a design has to spare, and how to mend one that has none.
import ./design { Design, radius_near }
import ./layout { Layout }
import ./pixels
import ./rotation
import ./setup { TrackerError }
import ./variants { variant_count, variant_of }

// Returns the largest tracker error up to which no regions overlap, in any rotation of any set.
// Returns none if some overlap even with a perfect tracker.
pub fn tolerated_error(design: Design) -> TrackerError? {
  claim match result {
    some(error) =>
      all_stay_apart(design, error) and (error == 10 or not all_stay_apart(design, error + 0.01))
    none => not all_stay_apart(design, 0)
  }

  // This goes around the sets until all have passed in a row. Only one that fails needs a search.
  // A sorted table has its tightest set at one end, so the last and the first are tried first.
  count = variant_count(design)
  var error: TrackerError = 10, index: Size = count - 1, passed = 0
  spec var tightest = 0
  while passed < count {
    invariant index < count and 0 <= passed <= count
    invariant 0 <= tightest < count
    invariant error == 10 or not stay_apart(variant_of(design, tightest), error + 0.01)
    invariant every done in 0..count {
      if index - passed <= done < index or index - passed + count <= done {
        stay_apart(variant_of(design, done), error)
      }
    }

    variant = variant_of(design, index)
    if error_with_overlap(variant, 0, error) is some(limit) {
      error = try tolerated_below(variant, limit)
      passed = 0
      spec tightest = index
    }

    passed += 1
    index = if index + 1 < count { index + 1 } else { 0 }
  }

  error
}

spec fn all_stay_apart(design: Design, error: TrackerError) -> Bool {
  every index in 0..variant_count(design) { stay_apart(variant_of(design, index), error) }
}

fn tolerated_below(design: Design, limit: TrackerError) -> TrackerError? {
  proved require not stay_apart(design, limit)
  claim match result {
    some(error) =>
      error < limit and stay_apart(design, error) and not stay_apart(design, error + 0.01)
    none => not stay_apart(design, 0)
  }

  if spacing_at(design, 0) == :overlapping { return none }

  // Margins only grow with the error, so the answer can be found by halves, in hundredths.
  var safe = 0, too_much = Int(limit.units)
  while too_much - safe > 1 {
    invariant 0 <= safe < too_much <= limit.units and stay_apart(design, TrackerError.units(safe))
    invariant not stay_apart(design, TrackerError.units(too_much))

    middle = (safe + too_much) / 2
    match error_with_overlap(design, TrackerError.units(safe + 1), TrackerError.units(middle)) {
      some(error) => too_much = Int(error.units)
      none => safe = middle
    }
  }

  TrackerError.units(safe)
}

spec fn stay_apart(design: Design, error: TrackerError) -> Bool {
  opaque
  var tried = design
  tried.setup.error_degrees = error
  every items in rotation.rotations(tried) { layout.lay_out(tried, items).overlaps.is_empty() }
}

// Returns an error from `low` to `high` at which some regions overlap. It's usually enough to try
// `high`. But an equal region is centered on a margin of whole pixels, so two that only just miss
// each other may overlap at a smaller error.
fn error_with_overlap(design: Design, low: TrackerError, high: TrackerError) -> TrackerError? {
  proved require low <= high
  claim match result {
    some(error) => low <= error <= high and not stay_apart(design, error)
    none => stay_apart(design, high)
  }

  for units in reverse Int(low.units)..=Int(high.units) {
    match spacing_at(copy design, TrackerError.units(units)) {
      :overlapping => return TrackerError.units(units)
      :within_wobble => continue
      :apart => break
    }
  }

  none
}

type Spacing = overlapping | within_wobble | apart

fn spacing_at(take design: Design, error: TrackerError) -> Spacing {
  claim (result != :overlapping) == stay_apart(old design, error)

  design.setup.error_degrees = error
  var spacing = Spacing.apart
  for items in rotation.rotations(design) {
    shown = layout.lay_out(design, items)
    if not shown.overlaps.is_empty() { return :overlapping }
    if design.equal_regions and could_wobble_together(shown) { spacing = :within_wobble }
  }

  spacing
}

// At a smaller error, rounding may move an item's equal region by a pixel. The cross's only
// shrinks.
fn could_wobble_together(shown: Layout) -> Bool {
  reaches = shown.targets.map(target => {
    region = target.region
    if target.item is none { return region }
    region.grown_to(region.width() + 2, region.height() + 2)
  })

  not pixels.overlapping_pairs(reaches).is_empty()
}

// Looks for the smallest resizing of all the rings that clears every rotation of every set. If
// there's none, it tries again with each ring's items spaced evenly.
pub fn repaired(design: Design) -> Design? {
  // A design that's said to fit really does, and on the same equipment.
  claim if result is some(mended) {
    mended.setup == design.setup
      and every index in 0..variant_count(mended) { fits(variant_of(mended, index)) }
  }

  // It doesn't get there by dropping or shrinking an item, or by dropping a set.
  claim if result is some(mended) { is_rearranged(mended, design) }

  resized(design) else resized(evenly_spaced(design))
}

spec fn fits(design: Design) -> Bool {
  opaque
  every items in rotation.rotations(design) { layout.lay_out(design, items).is_clear(design.setup) }
}

// Only the rings' radii and the items' places differ.
spec fn is_rearranged(after: Design, before: Design) -> Bool {
  after.start == before.start
    and after.sets == before.sets
    and after.equal_regions == before.equal_regions
    and after.rings.size == before.rings.size
    and after.items.size == before.items.size
    and every index, item in before.items { rotation.is_moved(after.items[index], item) }
}

fn resized(design: Design) -> Design? {
  claim if result is some(mended) {
    every index in 0..variant_count(mended) { fits(variant_of(mended, index)) }
  }

  claim if result is some(mended) {
    mended.setup == design.setup and is_rearranged(mended, design)
  }

  // Each step moves the widest ring by a tenth of a degree, and the others in proportion.
  widest = F64(design.rings.max() else panic("a design has a ring"))
  var suspect: Size = 0
  for step in 0..450 {
    for radius in [widest + F64(step) / 10.0, widest - F64(step) / 10.0] {
      if not (0.5 <= radius <= 45.0) { continue }
      candidate = scaled(design, radius / widest)
      suspect = faulty_variant(candidate, suspect) else return candidate
    }
  }

  none
}

// A set that spoiled one size will probably spoil the next, so the search starts at `suspect`.
fn faulty_variant(design: Design, suspect: Size) -> Size? {
  claim (result is none)
    == every index in 0..variant_count(design) { fits(variant_of(design, index)) }

  for index in suspect..variant_count(design) {
    if not is_clear(variant_of(design, index)) { return index }
  }

  for index in 0..min(suspect, variant_count(design)) {
    if not is_clear(variant_of(design, index)) { return index }
  }

  none
}

fn is_clear(design: Design) -> Bool {
  claim result == fits(design)

  rotation.rotations(design).all(items => layout.lay_out(design, items).is_clear(design.setup))
}

fn scaled(take design: Design, factor: F64) -> Design {
  for ring in 0..design.rings.size {
    design.set_radius(ring, radius_near(F64(design.rings[ring]) * factor))
  }

  design
}

fn evenly_spaced(take design: Design) -> Design {
  for ring in 0..design.rings.size { design.space_evenly(ring) }

  design
}
