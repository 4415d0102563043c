// Which rotation each group of participants sees each set in. All of these count from 0.

// With `count` items there are that many lists, and each gives a rotation to every set in turn.
pub fn rotation_lists(count: Size, set_count: Size) -> List<List<Int>> {
  claim result.size == count and every list in result { list.size == set_count }
  claim every first, list in result {
    every set, rotation in list { rotation == (first + set) % count }
  }

  // Across the lists, each set is shown in each rotation exactly once.
  claim every set in 0..set_count {
    every rotation in 0..count { result.count(list => list.get(set) == rotation) == 1 }
  }

  claim every list in result { is_balanced(list, count) }

  lists = List.filled_by(count, first => rotations_from(first, count, set_count))
  prove every set in 0..set_count {
    every rotation in 0..count { lists.count(list => list.get(set) == rotation) == 1 }
  } by {
    shown_once(lists, set, rotation)
  }

  lists
}

// No rotation is used more than once more than another.
pub spec fn is_balanced(list: [Int], count: Int) -> Bool {
  every a in 0..count {
    every b in 0..count { list.count(it => it == a) <= list.count(it => it == b) + 1 }
  }
}

fn rotations_from(first: Size, count: Size, set_count: Size) -> List<Int> {
  require first < count
  claim result.size == set_count
  claim every set, rotation in result { rotation == (first + set) % count }
  claim is_balanced(result, count)

  var list = List<Int>(), next = first
  spec var laps = 0
  for set in 0..set_count {
    // Each time around uses every rotation once, but the first began late and this one isn't over.
    invariant 0 <= next < count and first + set == laps * count + next
    invariant every rotation in 0..count {
      list.count(it => it == rotation) == laps + Int(rotation < next) - Int(rotation < first)
    }

    list.push(next)
    next += 1
    if next == count {
      next = 0
      spec laps += 1
    }
  }

  list
}

// Only one list starts the right number of rotations before this one.
proof fn shown_once(lists: [List<Int>], set: Int, rotation: Int) {
  require 0 <= rotation < lists.size, set >= 0
  require every first, list in lists { list.get(set) == (first + set) % lists.size }
  claim lists.count(list => list.get(set) == rotation) == 1

  offset = set % lists.size
  only = if rotation >= offset { rotation - offset } else { rotation - offset + lists.size }

  count_differs_at(lists, only, list => list.get(set) == rotation, _ => false)
}
