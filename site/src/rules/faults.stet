// What's wrong with a rotation or a set, in brief, for the verdict and the warnings.
import ./design { Design }
import ./layout { Layout, Target }
import ./setup { Setup }
import ./variants { variant_count, variant_of }

pub data Faults { overlaps: Int, is_cut_off: Bool }

pub fn Faults.is_clear(self) -> Bool { @overlaps == 0 and not @is_cut_off }

pub fn faults_in(layouts: [Layout], setup: Setup) -> Faults {
  claim (result.overlaps > 0) == any shown in layouts { not shown.overlaps.is_empty() }
  claim result.is_clear() == every shown in layouts { shown.is_clear(setup) }

  Faults {
    overlaps: layouts.sum(shown => shown.overlaps.size),
    is_cut_off: layouts.any(shown => not shown.cut_off(setup).is_empty()),
  }
}

pub fn faults_by_set(design: Design) -> List<Faults> {
  claim result.size == variant_count(design)
  claim every set, faults in result {
    faults == faults_in(layout.layouts(variant_of(design, set)), design.setup)
  }

  // The harm to rule out is a set that passes, though one gaze sample could count for two targets.
  claim every set, faults in result {
    every shown in layout.layouts(variant_of(design, set)) {
      faults.overlaps > 0 or are_apart(shown.targets)
    }
  }

  List.filled_by(
    variant_count(design),
    set => faults_in(layout.layouts(variant_of(design, set)), design.setup),
  )
}

spec fn are_apart(targets: [Target]) -> Bool {
  every b in 0..targets.size {
    every a in 0..b { not targets[a].region.overlaps(targets[b].region) }
  }
}
