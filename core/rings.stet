// Finds the pixels that are on range rings, with no rounding error.
//
// Distances run from the antenna to a pixel's center. They're in half pixels, which makes their
// squares whole numbers.

import ./area { Rect }
import ./geometry { Format, View }

part rings_proofs

// How many bins apart the rings are.
pub type Spacing = Int where 1 <= it <= 65_536

// How far a pixel is east or south of the antenna.
type Length = Int where -(1 << 31) - (1 << 18) <= it <= (1 << 31) + (1 << 18)

// The square of a distance that's within range, or -1 to come before them all.
type Square = Int where -1 <= it <= 1 << 62

// The pixels whose distance squared is more than inner, and at most outer.
pub data Ring { inner: Square, outer: Square }

// Each pixel of a box has a distance squared from near to far.
data Extent { near: i128, far: i128 }

// The rings that may cross a box, from the inside out.
pub fn crossing(format: Format, view: View, spacing: Spacing, box: Rect) -> List<Ring> {
  claim are_in_order(result)
  claim every x: Int, y: Int {
    if box.has(x, y) {
      have(result, view, x, y) == is_on_a_ring(format, view, spacing, x, y)
    }
  }

  count = format.bins / spacing
  if count == 0 { return [] }

  // Rings that are at most a pixel apart leave no gaps, so one wide ring does for them all.
  if spacing * view.radius <= format.bins {
    wide = Ring {
      ..ring_at(format, view, spacing),
      outer: ring_at(format, view, count * spacing).outer,
    }

    prove every x: Int, y: Int {
      wide.has(square_at(view, x, y)) == is_on_a_ring(format, view, spacing, x, y)
    } by {
      close_rings_join(format, view, spacing, count, x, y)
    }

    return [wide]
  }

  // A ring is two half pixels thick, and the root may be nearly one too small.
  Extent { near, far } = extent_of(view, box)
  first = max((root(near) * format.bins).ceil_div(2 * spacing * view.radius), 1)
  last = min((root(far) + 3) * format.bins / (2 * spacing * view.radius), count)
  prove every x: Int, y: Int, k: Int {
    if 1 <= k <= count and box.has(x, y) and is_on_ring(format, view, k * spacing, x, y) {
      first <= k <= last
    }
  } by {
    if 1 <= k <= count and box.has(x, y) and is_on_ring(format, view, k * spacing, x, y) {
      ring_is_near(format, view, k * spacing, x, y, root(near), root(far))
    }
  }

  rings_numbered(format, view, spacing, first, last)
}

// The rings first..=last, where the innermost is number 1.
fn rings_numbered(
  format: Format,
  view: View,
  spacing: Spacing,
  first: Int,
  last: Int,
) -> List<Ring> {
  require 1 <= first, 0 <= last <= format.bins / spacing
  claim are_in_order(result)
  claim every x: Int, y: Int {
    have(result, view, x, y)
      == any k in first..last + 1 { is_on_ring(format, view, k * spacing, x, y) }
  }

  var rings = List<Ring>()
  for number in first..last + 1 {
    invariant every ring in rings {
      ring.inner <= inner_edge(format, view, number * spacing)
        and ring.outer <= outer_edge(format, view, number * spacing)
    }

    invariant every x: Int, y: Int {
      have(rings, view, x, y)
        == any k in first..number { is_on_ring(format, view, k * spacing, x, y) }
    }

    rings.push(ring_at(format, view, number * spacing))
    proof rings_grow(format, view, spacing, number, number + 1)
  }

  rings
}

// Sets marks[x] to whether the pixel is on one of the rings, for each pixel of a box one row high.
pub fn mark(rings: [Ring], view: View, row: Rect, edit marks: [Bool]) {
  require row.left < row.right <= marks.size
  proved require are_in_order(rings) and row.bottom == row.top + 1
  claim every x in Int(row.left)..row.right { marks[x] == have(rings, view, x, row.top) }

  marks[row.left..row.right].fill(false)
  Extent { near, far } = extent_of(view, row)
  south = south_of(view, row.top)
  for index in rings.partition_point(ring => ring.outer < near)..rings.size {
    invariant every x in Int(row.left)..row.right {
      marks[x] == have(rings[..index], view, x, row.top)
    }

    ring = rings[index]
    if ring.inner >= far { break }
    (inner, outer) = (reach(ring.inner, south), reach(ring.outer, south))
    mark_between(view, row, -outer, -inner, edit marks)
    mark_between(view, row, inner + 1, outer + 1, edit marks)
  }
}

// Marks the row's pixels that are from..to east of the antenna.
inline fn mark_between(view: View, row: Rect, from: Length, to: Length, edit marks: [Bool]) {
  claim every x in 0..marks.size {
    marks[x] == ((old marks)[x] or (row.left <= x < row.right and from <= east_at(view, x) < to))
  }

  for x in max(column_from(view, from), Int(row.left))..min(column_from(view, to), Int(row.right)) {
    marks[x] = true
  }
}

// The ring that's this many bins from the antenna.
fn ring_at(format: Format, view: View, bins: Int) -> Ring {
  require 0 <= bins <= format.bins
  claim result.inner == inner_edge(format, view, bins)
  claim result.outer == outer_edge(format, view, bins)
  claim every x: Int, y: Int {
    result.has(square_at(view, x, y)) == is_on_ring(format, view, bins, x, y)
  }

  radius = bins * view.radius
  Ring { inner: square_of(format, radius - format.bins), outer: square_of(format, radius) }
}

// The greatest distance squared that's within radius / format.bins pixels.
fn square_of(format: Format, radius: Int) -> Square {
  require radius <= format.bins << 30

  if radius < 0 { -1 } else { Int(4 * i128(radius) * radius / (format.bins * format.bins)) }
}

// How far east and west a row stays within a distance squared, or -1 if it's nowhere within it.
fn reach(square: Square, south: Length) -> Int {
  claim -1 <= result <= 1 << 31
  claim every east: Int {
    (-result <= east <= result) == (east * east + south * south <= square)
  }

  if square < south * south { -1 } else { (square - south * south).isqrt() }
}

// No ring is farther out than 2^31, so any greater root counts as that.
fn root(square: i128) -> Int {
  require square >= 0

  Int(min(square, 1 << 62)).isqrt()
}

inline fn extent_of(view: View, box: Rect) -> Extent {
  claim 0 <= result.near and 0 <= result.far
  claim every x: Int, y: Int {
    if box.has(x, y) { result.near <= square_at(view, x, y) <= result.far }
  }

  (left, right) = (east_of(view, box.left), east_of(view, box.right) - 2)
  (top, bottom) = (south_of(view, box.top), south_of(view, box.bottom) - 2)
  (near_east, near_south) = (max(max(left, -right), 0), max(max(top, -bottom), 0))
  (far_east, far_south) = (max(-left, right), max(-top, bottom))
  extent = Extent {
    near: sum_of_squares(near_east, near_south),
    far: sum_of_squares(far_east, far_south),
  }

  prove every x: Int, y: Int {
    if box.has(x, y) { extent.near <= square_at(view, x, y) <= extent.far }
  } by {
    if box.has(x, y) {
      // Across the box, and then down it.
      square_is_between(near_east, east_at(view, x), far_east)
      square_is_between(near_south, south_at(view, y), far_south)
    }
  }

  extent
}

fn sum_of_squares(east: Length, south: Length) -> i128 { i128(east) * east + i128(south) * south }

fn east_of(view: View, x: u16) -> Int { 2 * (x - view.offset_x) + 1 - view.size }
fn south_of(view: View, y: u16) -> Int { 2 * (y - view.offset_y) + 1 - view.size }

// The first column that's at least this far east of the antenna.
fn column_from(view: View, east: Length) -> Int { (east - east_of(view, 0) + 1) >> 1 }
