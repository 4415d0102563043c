// Which rotation each group of participants sees each set in. All of these count from 0.

// With `count` items there are that many lists, and each gives a rotation to every set in turn.
pub fn rotation_lists(count: Size, set_count: Size) -> List<List<Int>> {
  claim result.size == count and every list in result { list.size == set_count }
  claim every first, list in result {
    every set, rotation in list { rotation == (first + set) % count }
  }

  // Across the lists, each set is shown in each rotation exactly once.
  claim every set in 0..set_count {
    every rotation in 0..count { result.count(list => list.get(set) == rotation) == 1 }
  }

  claim every list in result { is_balanced(list, count) }

  List.filled_by(count, first => rotations_from(first, count, set_count))
}

// No rotation is used more than once more than another.
pub spec fn is_balanced(list: [Int], count: Int) -> Bool {
  every a in 0..count {
    every b in 0..count { list.count(it => it == a) <= list.count(it => it == b) + 1 }
  }
}

fn rotations_from(first: Size, count: Size, set_count: Size) -> List<Int> {
  require first < count

  List.filled_by(set_count, set => (first + set) % count)
}
