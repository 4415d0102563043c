// What regions.json holds: the setup, and the same rows as regions.csv.
import json { Json }
import ./design { Design }
import ./measurement { Measurement }
import ./roles { rows_in_set }
import ./setup { Setup }
import ./variants { variant_count }

// The file has `rotations` or `sets`, and leaves out the other.
pub data Report is Json {
  setup: Setup,
  rotations: List<ReportedRotation>?,
  sets: List<ReportedSet>?,
}

pub data ReportedSet { set: Text, rotations: List<ReportedRotation> }
pub data ReportedRotation { rotation: Int, targets: List<Measurement> }

pub fn report(design: Design) -> Report {
  claim result.setup == design.setup
  claim if design.sets is none {
    result.sets is none and result.rotations is some(all) and are_reported(all, design, 0)
  }

  claim if design.sets is some(sets) {
    result.rotations is none
      and result.sets is some(all)
      and all.size == sets.names.size
      and every set, reported in all {
        reported.set == sets.names[set] and are_reported(reported.rotations, design, set)
      }
  }

  setup = design.setup
  sets = design.sets else return Report { setup, rotations: rotations_in(design, 0), sets: none }
  reported = List.filled_by(sets.names.size, set => ReportedSet {
    set: sets.names[set],
    rotations: rotations_in(design, set),
  })

  Report { setup, rotations: none, sets: reported }
}

fn rotations_in(design: Design, set: Size) -> List<ReportedRotation> {
  proved require set < variant_count(design)
  claim are_reported(result, design, set)

  rows = rows_in_set(design, set)
  List.filled_by(rows.size, index => ReportedRotation { rotation: index + 1, targets: rows[index] })
}

// Each of the set's rotations is there, with its number and all of its rows.
spec fn are_reported(rotations: [ReportedRotation], design: Design, set: Size) -> Bool {
  rotations.size == design.items.size and every index, reported in rotations {
    reported.rotation == index + 1 and reported.targets == rows_in_set(design, set)[index]
  }
}
