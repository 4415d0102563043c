fn square(left: Int, top: Int) -> Rect { Rect { left, top, right: left + 10, bottom: top + 10 } }

test "rectangles that only touch don't overlap, but one shared pixel is enough" {
  expect overlapping_pairs([square(0, 0), square(10, 0), square(0, 10)]).is_empty()
  expect overlapping_pairs([square(0, 0), square(50, 0), square(9, 9)]) == [(0, 2)]
  expect square(0, 0).shared_with(square(9, 9)) == Rect { left: 9, top: 9, right: 10, bottom: 10 }
}

test "two bars that cross overlap, though neither has a corner in the other" {
  across = Rect { left: 0, top: 4, right: 10, bottom: 6 }
  down = Rect { left: 4, top: 0, right: 6, bottom: 10 }
  expect overlapping_pairs([across, down]) == [(0, 1)]
  expect across.joined(down) == square(0, 0)
}

test "each pair in a pile is listed once" {
  expect overlapping_pairs([square(0, 0), square(0, 0), square(-1, -1)]) == [(0, 1), (0, 2), (1, 2)]
}
