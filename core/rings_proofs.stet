// What it means for a pixel to be on a ring, and why rings.stet finds just those pixels.
part of rings

// The pixel's center is at most the ring's radius from the antenna, and more than that less a
// pixel. The ring is this many bins out. Lengths are multiplied by format.bins, so that nothing is
// rounded.
spec fn is_on_ring(format: Format, view: View, bins: Int, x: Int, y: Int) -> Bool {
  square = square_at(view, x, y) * format.bins * format.bins
  radius = 2 * bins * view.radius
  less_one = radius - 2 * format.bins
  square <= radius * radius and (less_one < 0 or square > less_one * less_one)
}

// There's a ring at each multiple of the spacing, up to and including the number of bins.
pub spec fn is_on_a_ring(format: Format, view: View, spacing: Spacing, x: Int, y: Int) -> Bool {
  any k in 1..format.bins / spacing + 1 { is_on_ring(format, view, k * spacing, x, y) }
}

spec fn east_at(view: View, x: Int) -> Int { (2 * x + 1) - (view.size + 2 * view.offset_x) }
spec fn south_at(view: View, y: Int) -> Int { (2 * y + 1) - (view.size + 2 * view.offset_y) }

// A pixel's distance squared.
spec fn square_at(view: View, x: Int, y: Int) -> Int {
  east_at(view, x) * east_at(view, x) + south_at(view, y) * south_at(view, y)
}

spec fn Ring.has(self, square: Int) -> Bool { @inner < square <= @outer }

pub spec fn have(rings: [Ring], view: View, x: Int, y: Int) -> Bool {
  any ring in rings { ring.has(square_at(view, x, y)) }
}

pub spec fn are_in_order(rings: [Ring]) -> Bool {
  every j in 0..rings.size, i in 0..j {
    rings[i].inner <= rings[j].inner and rings[i].outer <= rings[j].outer
  }
}

// The greatest distance squared that's within radius / format.bins pixels.
spec fn edge(format: Format, radius: Int) -> Int {
  if radius < 0 { -1 } else { 4 * radius * radius / (format.bins * format.bins) }
}

spec fn inner_edge(format: Format, view: View, bins: Int) -> Int {
  edge(format, bins * view.radius - format.bins)
}

spec fn outer_edge(format: Format, view: View, bins: Int) -> Int {
  edge(format, bins * view.radius)
}

proof fn edges_are_exact(format: Format, view: View, bins: Int, x: Int, y: Int) {
  require bins >= 0
  claim is_on_ring(format, view, bins, x, y)
    == (inner_edge(format, view, bins) < square_at(view, x, y) <= outer_edge(format, view, bins))
}

proof fn edge_grows(format: Format, less: Int, more: Int) {
  require less <= more
  claim edge(format, less) <= edge(format, more)
}

proof fn rings_grow(format: Format, view: View, spacing: Spacing, j: Int, k: Int) {
  require j <= k
  claim inner_edge(format, view, j * spacing) <= inner_edge(format, view, k * spacing)
  claim outer_edge(format, view, j * spacing) <= outer_edge(format, view, k * spacing)

  edge_grows(format, j * spacing * view.radius, k * spacing * view.radius)
  edge_grows(
    format,
    j * spacing * view.radius - format.bins,
    k * spacing * view.radius - format.bins,
  )
}

// If rings are at most a pixel apart, the first count of them make one wide ring.
proof fn close_rings_join(
  format: Format,
  view: View,
  spacing: Spacing,
  count: Int,
  x: Int,
  y: Int,
) {
  require spacing * view.radius <= format.bins, count >= 1

  spec square = square_at(view, x, y)

  claim (any k in 1..count + 1 { is_on_ring(format, view, k * spacing, x, y) })
    == (inner_edge(format, view, spacing) < square <= outer_edge(format, view, count * spacing))

  edges_are_exact(format, view, count * spacing, x, y)
  if count > 1 {
    close_rings_join(format, view, spacing, count - 1, x, y)
    rings_grow(format, view, spacing, count - 1, count)
    edge_grows(
      format,
      count * spacing * view.radius - format.bins,
      (count - 1) * spacing * view.radius,
    )
  }
}

proof fn squares_grow(less: Int, more: Int) {
  require -more <= less <= more
  claim less * less <= more * more
}

// A ring that has a pixel is about as far out as the pixel.
proof fn ring_is_near(format: Format, view: View, bins: Int, x: Int, y: Int, low: Int, high: Int) {
  require 0 <= bins <= format.bins, is_on_ring(format, view, bins, x, y), low >= 0, high >= 0
  require low * low <= square_at(view, x, y)
  require min(square_at(view, x, y), 1 << 62) < (high + 1) * (high + 1)
  claim low * format.bins <= 2 * bins * view.radius <= (high + 3) * format.bins

  spec square = square_at(view, x, y) * format.bins * format.bins
  spec radius = 2 * bins * view.radius
  squares_grow(radius, format.bins * (1 << 31))
  prove square_at(view, x, y) <= 1 << 62
  prove (low * format.bins) * (low * format.bins) <= square
  prove square <= ((high + 1) * format.bins) * ((high + 1) * format.bins)
}

proof fn square_is_between(low: Int, length: Int, high: Int) {
  require 0 <= low <= length.abs() <= high
  claim low * low <= length * length <= high * high
}

// Even the last ring lies within range, so no ring has a pixel that reads as outside.
pub proof fn rings_are_in_range(format: Format, view: View, spacing: Spacing, x: Int, y: Int) {
  require 0 <= x < view.size, 0 <= y < view.size, is_on_a_ring(format, view, spacing, x, y)
  claim view.has_in_range(x, y)

  prove every k in 1..format.bins / spacing + 1 {
    if is_on_ring(format, view, k * spacing, x, y) { view.has_in_range(x, y) }
  } by {
    squares_grow(2 * k * spacing * view.radius, 2 * format.bins * view.radius)
  }
}
