// Finds the pixels that are on range rings, with no rounding error.
//
// Distances run from the antenna to a pixel's center. They're in half pixels, which makes their
// squares whole numbers.

import ./area { Rect }
import ./geometry { Format, View }

// How many bins apart the rings are.
pub type Spacing = Int where 1 <= it <= 65_536

// The square of a distance that's within range, or -1 to come before them all.
type Square = Int where -1 <= it <= 1 << 62

// The pixels whose distance squared is more than inner, and at most outer.
pub data Ring { inner: Square, outer: Square }

// Each pixel of a box has a distance squared from near to far.
data Extent { near: i128, far: i128 }

// The rings that may cross a box, from the inside out.
pub fn crossing(format: Format, view: View, spacing: Spacing, box: Rect) -> List<Ring> {
  count = format.bins / spacing
  if count == 0 { return [] }

  // Rings that are at most a pixel apart leave no gaps, so one wide ring does for them all.
  if spacing * view.radius <= format.bins {
    inner = ring_at(format, view, spacing).inner
    return [Ring { inner, outer: ring_at(format, view, count * spacing).outer }]
  }

  // A ring is two half pixels thick, and the root may be nearly one too small.
  Extent { near, far } = extent_of(view, box)
  first = max((root(near) * format.bins).ceil_div(2 * spacing * view.radius), 1)
  last = min((root(far) + 3) * format.bins / (2 * spacing * view.radius), count)
  List.filled_by(max(last + 1 - first, 0), i => ring_at(format, view, (first + i) * spacing))
}

// Sets marks[x] to whether the pixel is on one of the rings, for each pixel of a box one row high.
pub fn mark(rings: [Ring], view: View, row: Rect, edit marks: [Bool]) {
  require row.left < row.right <= marks.size

  marks[row.left..row.right].fill(false)
  Extent { near, far } = extent_of(view, row)
  south = south_of(view, row.top)
  for ring in rings[rings.partition_point(ring => ring.outer < near)..] {
    if ring.inner >= far { break }
    (inner, outer) = (reach(ring.inner, south), reach(ring.outer, south))
    mark_between(view, row, -outer, -inner, edit marks)
    mark_between(view, row, inner + 1, outer + 1, edit marks)
  }
}

// Marks the row's pixels that are from..to east of the antenna.
inline fn mark_between(view: View, row: Rect, from: Int, to: Int, edit marks: [Bool]) {
  for x in max(column_from(view, from), Int(row.left))..min(column_from(view, to), Int(row.right)) {
    marks[x] = true
  }
}

// The ring that's this many bins from the antenna.
fn ring_at(format: Format, view: View, bins: Int) -> Ring {
  require 0 <= bins <= format.bins

  radius = bins * view.radius
  Ring { inner: square_of(format, radius - format.bins), outer: square_of(format, radius) }
}

// The greatest distance squared that's within radius / format.bins pixels.
fn square_of(format: Format, radius: Int) -> Square {
  require radius <= format.bins << 30

  if radius < 0 { -1 } else { Int(4 * i128(radius) * radius / (format.bins * format.bins)) }
}

// How far east and west a row stays within a distance squared, or -1 if it's nowhere within it.
fn reach(square: Square, south: Int) -> Int {
  if square < south * south { -1 } else { (square - south * south).isqrt() }
}

// No ring is farther out than 2^31, so any greater root counts as that.
fn root(square: i128) -> Int { Int(min(square, 1 << 62)).isqrt() }

inline fn extent_of(view: View, box: Rect) -> Extent {
  (left, right) = (east_of(view, box.left), east_of(view, box.right) - 2)
  (top, bottom) = (south_of(view, box.top), south_of(view, box.bottom) - 2)
  Extent {
    near: sum_of_squares(max(max(left, -right), 0), max(max(top, -bottom), 0)),
    far: sum_of_squares(max(-left, right), max(-top, bottom)),
  }
}

fn sum_of_squares(east: Int, south: Int) -> i128 { i128(east) * east + i128(south) * south }

fn east_of(view: View, x: u16) -> Int { 2 * (x - view.offset_x) + 1 - view.size }
fn south_of(view: View, y: u16) -> Int { 2 * (y - view.offset_y) + 1 - view.size }

// The first column that's at least this far east of the antenna.
fn column_from(view: View, east: Int) -> Int { (east - east_of(view, 0) + 1) >> 1 }
