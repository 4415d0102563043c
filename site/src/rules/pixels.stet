// Rectangles of whole pixels, and the search for those that overlap.

// Pixels count from the screen's top left corner. The column `right` and the row `bottom` are just
// outside the rectangle, so two that only touch have no pixel in common.
pub data Rect { left: Int, top: Int, right: Int, bottom: Int } where left < right and top < bottom

pub fn Rect.width(self) -> Int { @right - @left }

pub fn Rect.height(self) -> Int { @bottom - @top }

pub fn Rect.center(self) -> (F64, F64) { (F64(@left + @right) / 2.0, F64(@top + @bottom) / 2.0) }

pub fn Rect.has(self, x: Int, y: Int) -> Bool { @left <= x < @right and @top <= y < @bottom }

pub fn Rect.covers(self, other: Rect) -> Bool {
  // It has the other's first pixel and its last, and so all of them.
  claim result == (@has(other.left, other.top) and @has(other.right - 1, other.bottom - 1))

  @left <= other.left and other.right <= @right and @top <= other.top and other.bottom <= @bottom
}

pub fn Rect.overlaps(self, other: Rect) -> Bool {
  // No shared pixel is missed, and there's no overlap without one.
  claim every x: Int {
    every y: Int {
      if @has(x, y) and other.has(x, y) { result }
    }
  }

  spec corner = (max(@left, other.left), max(@top, other.top))
  claim if result { @has(corner.0, corner.1) and other.has(corner.0, corner.1) }

  @left < other.right and other.left < @right and @top < other.bottom and other.top < @bottom
}

// Returns the smallest rectangle that covers both.
pub fn Rect.joined(self, other: Rect) -> Rect {
  claim result.covers(self) and result.covers(other)

  Rect {
    left: min(@left, other.left),
    top: min(@top, other.top),
    right: max(@right, other.right),
    bottom: max(@bottom, other.bottom),
  }
}

// Grows by the same amount on opposite sides. An odd pixel goes to the right, or below.
pub fn Rect.grown_to(self, width: Int, height: Int) -> Rect {
  require width >= @width(), height >= @height()
  claim result.right - result.left == width and result.bottom - result.top == height
  claim is_padded(result, self)

  (left, top) = (@left - (width - @width()) / 2, @top - (height - @height()) / 2)
  Rect { left, top, right: left + width, bottom: top + height }
}

pub spec fn is_padded(outer: Rect, inner: Rect) -> Bool {
  (left, top) = (inner.left - outer.left, inner.top - outer.top)
  0 <= left <= outer.right - inner.right <= left + 1
    and 0 <= top <= outer.bottom - inner.bottom <= top + 1
}

// Returns the pixels that are in both.
pub fn Rect.shared_with(self, other: Rect) -> Rect? {
  if not @overlaps(other) { return none }
  Rect {
    left: max(@left, other.left),
    top: max(@top, other.top),
    right: min(@right, other.right),
    bottom: min(@bottom, other.bottom),
  }
}

// Returns the indexes of each two rectangles that overlap, with the lower index first.
pub fn overlapping_pairs(rects: [Rect]) -> List<(Int, Int)> {
  claim every b in 0..rects.size {
    every a in 0..b {
      if rects[a].overlaps(rects[b]) { result.has((a, b)) }
    }
  }

  claim every (a, b) in result { 0 <= a < b < rects.size and rects[a].overlaps(rects[b]) }

  // None is listed twice, so the list's size is the number of overlaps.
  claim every later in 0..result.size {
    every earlier in 0..later { result[earlier] != result[later] }
  }

  var pairs = List<(Int, Int)>()
  for second in 0..rects.size {
    for first in 0..second {
      invariant every (a, b) in pairs { b < second or (b == second and a < first) }
      invariant every a in 0..first {
        if rects[a].overlaps(rects[second]) { pairs.has((a, second)) }
      }

      if rects[first].overlaps(rects[second]) { pairs.push((first, second)) }
    }
  }

  pairs
}
