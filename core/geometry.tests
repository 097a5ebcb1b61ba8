import random
import ../tests/plain { Small }

// This allows for rounding, where a reading lies on the edge between two pixels.
const hair = 0.000_001

fn pixels_with(links: [Link], bin: Int) -> List<(Int, Int)> {
  links
    .filter(link => link.first_bin <= bin <= link.last_bin)
    .map(link => (Int(link.x), Int(link.y)))
}

// The rows or columns of the picture that a coordinate is in or on the edge of.
fn cells_at(coordinate: F64, size: Side) -> List<Int> {
  List
    .filled_by(size, cell => cell)
    .filter(cell => (F64(cell) + 0.5 - coordinate).abs() <= 0.5 + hair)
}

// The bin that's as far from the antenna as a pixel's center.
fn bin_at(small: Small, x: Int, y: Int) -> Int {
  (east, north) = plain.center(small.view(), x, y)
  (east.hypot(north) * F64(small.bins) / F64(small.radius)).to_int_clamped(0, small.bins - 1)
}

// No other bearing is nearer to the point than this one.
fn is_in_sector(east: F64, north: F64, bearing: Int, bearings: Int) -> Bool {
  angle = tau * F64(bearing) / F64(bearings)
  ahead = east * angle.sin() + north * angle.cos()
  aside = east * angle.cos() - north * angle.sin()
  aside.atan2(ahead).abs() <= tau / F64(2 * bearings) + hair
}

test "bearings start at the top and go clockwise" {
  links = links_by_bearing(Format { bearings: 360, bins: 10 }, View { size: 21, radius: 10 })
  expect pixels_with(links[0], 9).sorted() == [(10, 0), (10, 1)]
  expect pixels_with(links[90], 9).sorted() == [(19, 10), (20, 10)]
  expect pixels_with(links[180], 9).sorted() == [(10, 19), (10, 20)]
  expect pixels_with(links[270], 9).sorted() == [(0, 10), (1, 10)]
}

test "an offset moves the antenna right and down" {
  view = View { size: 21, radius: 10, offset_x: 4, offset_y: -7 }
  links = links_by_bearing(Format { bearings: 360, bins: 100 }, view)
  expect links.all(spoke => pixels_with(spoke, 0) == [(14, 3)])
}

test "the links are those that trying every pixel finds" (small: Small) {
  for bearing, links in links_by_bearing(small.format(), small.view()) {
    expect links.sorted_by(link => (link.y, link.x))
      == plain.links(small.format(), small.view(), bearing)
  }
}

test "every pixel within range has a reading" (small: Small) {
  links = links_by_bearing(small.format(), small.view())
  linked = Set.of(links.flat_map(spoke => spoke.map(link => (Int(link.x), Int(link.y)))))
  for y in 0..small.size {
    for x in 0..small.size {
      if plain.is_within_range(small.view(), x, y) { expect linked.has((x, y)) }
    }
  }
}

test "every reading belongs to the pixel under it, and on an edge to both" (small: Small) {
  for bearing, links in links_by_bearing(small.format(), small.view()) {
    for bin in 0..small.bins {
      (x, y) = plain.position(small.format(), small.view(), bearing, bin)
      for left in cells_at(x, small.size) {
        for top in cells_at(y, small.size) { expect pixels_with(links, bin).has((left, top)) }
      }
    }
  }
}

test "every pixel within range has the reading whose patch of sea covers its center" (
  small: Small,
) {
  links = links_by_bearing(small.format(), small.view())
  for y in 0..small.size {
    for x in 0..small.size {
      if not plain.is_within_range(small.view(), x, y) { continue }
      (east, north) = plain.center(small.view(), x, y)
      bin = bin_at(small, x, y)
      expect any bearing in 0..small.bearings {
        is_in_sector(east, north, bearing, small.bearings)
          and pixels_with(links[bearing], bin).has((x, y))
      }
    }
  }
}

// Otherwise a ring of echoes could pass between two pixels, and light neither.
test "pixels side by side share out every bin between their centers" (small: Small) {
  (right, down) = each((1, 0), (0, 1))
  var linked = Set<(Int, Int, Int)>()
  for spoke in links_by_bearing(small.format(), small.view()) {
    for link in spoke {
      for bin in Int(link.first_bin)..=Int(link.last_bin) { linked.add((link.x, link.y, bin)) }
    }
  }

  for y in 0..small.size - down {
    for x in 0..small.size - right {
      if not plain.is_within_range(small.view(), x, y) { continue }
      if not plain.is_within_range(small.view(), x + right, y + down) { continue }
      (here, there) = (bin_at(small, x, y), bin_at(small, x + right, y + down))
      for bin in min(here, there)..=max(here, there) {
        expect linked.has((x, y, bin)) or linked.has((x + right, y + down, bin))
      }
    }
  }
}

test "no reading belongs to a pixel that its patch of sea doesn't touch" (small: Small) {
  half_diagonal = 0.5.sqrt() + hair
  bin_length = F64(small.radius) / F64(small.bins)
  for bearing, links in links_by_bearing(small.format(), small.view()) {
    angle = tau * F64(bearing) / F64(small.bearings)
    for link in links {
      (east, north) = plain.center(small.view(), link.x, link.y)
      distance = (east * east + north * north).sqrt()
      expect F64(link.first_bin + 1) * bin_length >= distance - half_diagonal
      expect F64(link.last_bin) * bin_length <= distance + half_diagonal

      ahead = east * angle.sin() + north * angle.cos()
      aside = east * angle.cos() - north * angle.sin()
      is_on_line = aside.abs() <= half_diagonal and ahead >= -half_diagonal
      expect is_on_line or is_in_sector(east, north, bearing, small.bearings)
    }
  }
}

test "the farthest view still has no holes" {
  far = 1 << 30
  view = View { size: 8, radius: far, offset_x: each(0, 100 - far), offset_y: each(0, 100) }
  format = Format { bearings: 12, bins: 50 }
  links = links_by_bearing(format, view)
  expect Set.of(links.flat_map(spoke => spoke.map(link => (link.x, link.y)))).size == 64
}

test "a view that's zoomed far in has the plain links around a reading's near end" (seed: u32) {
  var rng = random.new(seed)
  format = Format { bearings: 1 + rng.below(24), bins: 1 + rng.below(65_536) }
  radius = (1 << 30) >> rng.below(16)
  angle = tau * F64(rng.below(format.bearings)) / F64(format.bearings)
  distance = F64(rng.below(format.bins)) * F64(radius) / F64(format.bins)
  view = View {
    size: 4 + rng.below(6),
    radius,
    offset_x: (-distance * angle.sin()).to_int_clamped(-radius, radius),
    offset_y: (distance * angle.cos()).to_int_clamped(-radius, radius),
  }

  for bearing, links in links_by_bearing(format, view) {
    expect links.sorted_by(link => (link.y, link.x)) == plain.links(format, view, bearing)
  }
}
