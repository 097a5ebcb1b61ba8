// Slow, obvious geometry for the tests. It tries every spoke against every pixel.
import math { tau }
import ../core/geometry { Format, Link, View }

pub type Few = Int where 1 <= it <= 24
pub type Shift = Int where -14 <= it <= 14

// A radar and a view that are small enough to check in full. The antenna may be off the picture.
pub data Small { bearings: Few, bins: Few, size: Few, radius: Few, right: Shift, down: Shift }

pub fn Small.format(self) -> Format { Format { bearings: @bearings, bins: @bins } }

pub fn Small.view(self) -> View {
  View { size: @size, radius: @radius, offset_x: @right, offset_y: @down }
}

pub fn antenna(view: View) -> (F64, F64) {
  (F64(view.size + 2 * view.offset_x) / 2.0, F64(view.size + 2 * view.offset_y) / 2.0)
}

// How far east and north of the antenna a pixel's center is.
pub fn center(view: View, x: Int, y: Int) -> (F64, F64) {
  (antenna_x, antenna_y) = antenna(view)
  (F64(x) + 0.5 - antenna_x, antenna_y - (F64(y) + 0.5))
}

pub fn is_within_range(view: View, x: Int, y: Int) -> Bool {
  (east, north) = center(view, x, y)
  (east * east + north * north).sqrt() <= F64(view.radius)
}

// Where the middle of a reading is in the picture.
pub fn position(format: Format, view: View, bearing: Int, bin: Int) -> (F64, F64) {
  (antenna_x, antenna_y) = antenna(view)
  angle = tau * F64(bearing) / F64(format.bearings)
  distance = (F64(bin) + 0.5) * F64(view.radius) / F64(format.bins)
  (antenna_x + distance * angle.sin(), antenna_y - distance * angle.cos())
}

// A smaller slope is 0 with a rounding error.
const least_slope = 0.000_000_001

// The bins of one bearing that belong to a pixel.
pub fn bins(format: Format, view: View, bearing: Int, x: Int, y: Int) -> List<Int> {
  (antenna_x, antenna_y) = antenna(view)
  angle = tau * F64(bearing) / F64(format.bearings)
  var near = 0.0, far = F64(view.radius)
  for (cell, start, slope) in [(x, antenna_x, angle.sin()), (y, antenna_y, -angle.cos())] {
    (low, high) = (F64(cell) - start, F64(cell + 1) - start)
    if slope > least_slope {
      (near, far) = (max(near, low / slope), min(far, high / slope))
    } else if slope < -least_slope {
      (near, far) = (max(near, high / slope), min(far, low / slope))
    } else if not (low <= 0.0 <= high) {
      far = 0.0
    }
  }

  (east, north) = center(view, x, y)
  nearest = (east.atan2(north) / tau * F64(format.bearings) + 0.5).floor()
  is_nearest = [-1, 0, 1].any(turns => F64(bearing + turns * format.bearings) == nearest)
  if is_nearest and is_within_range(view, x, y) {
    distance = (east * east + north * north).sqrt()
    if near >= far { (near, far) = (distance, distance) }
    (near, far) = (min(near, distance - 0.5), max(far, distance + 0.5))
  }

  if near >= far { return [] }
  scale = F64(format.bins) / F64(view.radius)
  from = (near * scale - 2.0).to_int_clamped(0, format.bins)
  to = (far * scale + 2.0).to_int_clamped(from, format.bins)
  overlapping = List
    .filled_by(to - from, index => from + index)
    .filter(bin => { near * scale < F64(bin + 1) and F64(bin) < far * scale })

  // A line that only grazes a corner can round to no length at all.
  if overlapping.is_empty() {
    [(near * scale).to_int_clamped(0, format.bins - 1)]
  } else {
    overlapping
  }
}

// One bearing's links, row by row.
pub fn links(format: Format, view: View, bearing: Int) -> List<Link> {
  var found = List<Link>()
  for y in 0..view.size {
    for x in 0..view.size {
      all = bins(format, view, bearing, x, y)
      if all.is_empty() { continue }
      found.push(Link {
        x: u16(x),
        y: u16(y),
        first_bin: u16(all[0]),
        last_bin: u16(all[all.size - 1]),
      })
    }
  }

  found
}

// Tries every range ring. It compares squares, since floats would round a tie either way.
pub fn is_on_a_ring(format: Format, view: View, spacing: Int, x: Int, y: Int) -> Bool {
  // A pixel is this many units, so that each length is a whole number of them.
  pixel = 2 * format.bins
  east = i128(x) * pixel + pixel / 2 - (view.size * pixel / 2 + view.offset_x * pixel)
  south = i128(y) * pixel + pixel / 2 - (view.size * pixel / 2 + view.offset_y * pixel)
  square = east * east + south * south
  var bins = spacing
  while bins <= format.bins {
    radius = i128(bins) * view.radius * pixel / format.bins
    less_one = radius - pixel
    if square <= radius * radius and (less_one < 0 or square > less_one * less_one) { return true }
    bins += spacing
  }

  false
}
