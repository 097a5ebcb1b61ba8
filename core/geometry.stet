// Decides which readings belong to which pixels.
//
// A spoke is a line from the antenna, divided into bins of equal length. A pixel gets every bin
// that passes through it, so no reading is lost where the spokes crowd together. If the spoke
// nearest to its center misses it, it also gets that spoke's bins at its own distance, so there's
// no hole where they spread apart.

import math { tau }

// These limits let a bin or a coordinate be kept in 16 bits.
pub type BearingCount = Int where 1 <= it <= 65_536
pub type BinCount = Int where 1 <= it <= 65_536
pub type Side = Int where 1 <= it <= 16_384
type Coordinate = Int where 0 <= it <= 65_535

// Within these limits, a float places a point to far less than a pixel.
pub type Radius = Int where 1 <= it <= 1 << 30
pub type Offset = Int where -(1 << 30) <= it <= 1 << 30

// What the antenna sends. Bearing 0 points up, and they go clockwise. Bin 0 is the nearest.
pub data Format { bearings: BearingCount, bins: BinCount }

// A picture of size by size pixels. The last bin ends radius pixels from the antenna, which is
// offset_x pixels to the right of the picture's center and offset_y below it.
pub data View { size: Side, radius: Radius, offset_x: Offset = 0, offset_y: Offset = 0 }

// A pixel, and the bins of one spoke that belong to it.
pub data Link { x: u16, y: u16, first_bin: u16, last_bin: u16 }

pub spec fn Link.fits(self, size: Int, bins: Int) -> Bool {
  @x < size and @y < size and @first_bin <= @last_bin < bins
}

// Each link is inside the picture and the spoke, and no two are for the same pixel.
pub spec fn are_valid(links: [Link], format: Format, view: View) -> Bool {
  (every link in links { link.fits(view.size, format.bins) }) and every j in 0..links.size {
    every i in 0..j { links[i].x != links[j].x or links[i].y != links[j].y }
  }
}

pub spec fn has_pixel(links: [Link], x: Int, y: Int) -> Bool {
  any link in links { link.x == x and link.y == y }
}

pub spec fn has_bin(links: [Link], x: Int, y: Int, bin: Int) -> Bool {
  any link in links {
    link.x == x and link.y == y and link.first_bin <= bin <= link.last_bin
  }
}

pub spec fn is_linked(links: [List<Link>], x: Int, y: Int) -> Bool {
  any bearing in 0..links.size { has_pixel(links[bearing], x, y) }
}

// The pixel is in the picture, and its center is at most a radius from the antenna.
pub spec fn View.has_in_range(self, x: Int, y: Int) -> Bool {
  // These are in half pixels.
  east = (2 * x + 1) - (@size + 2 * @offset_x)
  south = (2 * y + 1) - (@size + 2 * @offset_y)
  0 <= x < @size and 0 <= y < @size and east * east + south * south <= 4 * @radius * @radius
}

// Some distances from the antenna, in pixels.
data Stretch { near: F64, far: F64 }

// One coordinate of a spoke's line: where it starts, and what it gains for each pixel of distance.
data Axis { start: F64, slope: F64 }

data Line { x: Axis, y: Axis }

// The reading at this bearing and bin is one of the pixel's.
pub spec fn belongs(format: Format, view: View, bearing: Int, bin: Int, x: Int, y: Int) -> Bool {
  links_by_bearing(format, view).get(bearing) is some(links) and has_bin(links, x, y, bin)
}

// The pixel has a reading on this bearing.
pub spec fn sees(format: Format, view: View, bearing: Int, x: Int, y: Int) -> Bool {
  any bin in 0..format.bins { belongs(format, view, bearing, bin, x, y) }
}

// The pixel has a reading on this bearing or a later one.
pub spec fn sees_from(format: Format, view: View, first: Int, x: Int, y: Int) -> Bool {
  any bearing in first..format.bearings { sees(format, view, bearing, x, y) }
}

// Returns each bearing's links, in no particular order.
pub fn links_by_bearing(format: Format, view: View) -> List<List<Link>> {
  claim result.size == format.bearings
  claim every spoke in result { are_valid(spoke, format, view) }
  claim every x: Int, y: Int {
    if view.has_in_range(x, y) { is_linked(result, x, y) }
  }

  lines = List.filled_by(format.bearings, bearing => line_of(format, view, bearing))
  var links = lines.map(line => links_along(line, format, view))
  is_crossed = linked_pixels(links, view.size)
  for y in 0..view.size {
    invariant is_filled_before(links, lines, is_crossed, format, view, 0, y)

    north = view.antenna_y() - (F64(y) + 0.5)
    for x in 0..view.size {
      invariant is_filled_before(links, lines, is_crossed, format, view, x, y)

      if not view.reaches(x, y) { continue }
      east = F64(x) + 0.5 - view.antenna_x()
      bearing = format.nearest_bearing(east, north)

      // The first test rules out a hole however the floats round.
      if not is_crossed[y][x] or not lines[bearing].crosses(x, y, view) {
        distance = (east * east + north * north).sqrt()
        around = Stretch { near: distance - 0.5, far: distance + 0.5 }
        add_link(edit links, bearing, link(x, y, around, format, view))
      }
    }
  }

  links
}

inline fn add_link(edit links: [List<Link>], bearing: Int, link: Link) {
  require 0 <= bearing < links.size
  claim links == (old links).with_item_at(bearing, (old links)[bearing] + [link])
  claim every x: Int, y: Int {
    if is_linked(old links, x, y) or (x == link.x and y == link.y) { is_linked(links, x, y) }
  }

  links[bearing].push(link)
}

// Says of each pixel, by row and then column, whether it has a link.
fn linked_pixels(links: [List<Link>], size: Side) -> List<List<Bool>> {
  proved require every spoke in links {
    every link in spoke { link.x < size and link.y < size }
  }

  claim result.size == size and every row in result { row.size == size }
  claim every y in 0..size, x in 0..size { result[y][x] == is_linked(links, x, y) }

  var rows = List.filled_by(size, _ => List.filled(size, false))
  for bearing, spoke in links {
    for at, link in spoke {
      invariant every y in 0..size, x in 0..size {
        rows[y][x]
          == (has_pixel(spoke[..at], x, y)
            or any done in 0..bearing { has_pixel(links[done], x, y) })
      }

      rows[link.y][link.x] = true
    }
  }

  rows
}

fn View.reaches(self, x: Coordinate, y: Coordinate) -> Bool {
  claim if x < @size and y < @size { result == @has_in_range(x, y) }

  east = 2 * (x - @offset_x) + 1 - @size
  south = 2 * (y - @offset_y) + 1 - @size
  east * east <= 4 * @radius * @radius - south * south
}

pub fn Format.angle(self, bearing: Int) -> F64 { tau * F64(bearing) / F64(@bearings) }

pub fn Format.nearest_bearing(self, east: F64, north: F64) -> Int {
  claim 0 <= result < @bearings

  floor(east.atan2(north) / tau * F64(@bearings) + 0.5).floor_mod(@bearings)
}

fn View.antenna_x(self) -> F64 { F64(@size) / 2.0 + F64(@offset_x) }
fn View.antenna_y(self) -> F64 { F64(@size) / 2.0 + F64(@offset_y) }

fn line_of(format: Format, view: View, bearing: Int) -> Line {
  angle = format.angle(bearing)
  Line {
    x: Axis { start: view.antenna_x(), slope: angle.sin() },
    y: Axis { start: view.antenna_y(), slope: -angle.cos() },
  }
}

// Returns a link for each pixel that the line passes through.
fn links_along(line: Line, format: Format, view: View) -> List<Link> {
  claim are_valid(result, format, view)
  claim every link in result { line.crosses(link.x, link.y, view) }

  var links = List<Link>()
  radius = F64(view.radius)
  is_sideways = line.is_sideways()
  (major, minor) = if is_sideways { (line.x, line.y) } else { (line.y, line.x) }
  for along in 0..view.size {
    invariant are_valid(links, format, view)

    strip = major.inside(along).overlap(Stretch { near: 0.0, far: radius })
    if strip.is_empty() { continue }

    // The line strays at most half a pixel from where it is halfway through this row or column.
    middle = floor(minor.start + minor.slope * (strip.near + strip.far) / 2.0)
    for across in max(middle - 1, 0)..min(middle + 2, view.size) {
      invariant every link in links {
        (if is_sideways { (Int(link.x), Int(link.y)) } else { (Int(link.y), Int(link.x)) })
          < (along, across)
      }

      stretch = strip.overlap(minor.inside(across))
      if stretch.is_empty() { continue }
      (x, y) = if is_sideways { (along, across) } else { (across, along) }
      links.push(link(x, y, stretch, format, view))
    }
  }

  links
}

// Links a pixel to each bin that overlaps the stretch, which may reach past the spoke's ends.
fn link(x: Coordinate, y: Coordinate, stretch: Stretch, format: Format, view: View) -> Link {
  claim result.x == x and result.y == y and result.first_bin <= result.last_bin < format.bins

  bins_per_pixel = F64(format.bins) / F64(view.radius)
  first = floor(stretch.near * bins_per_pixel).clamp(0, format.bins - 1)
  last = (-floor(-stretch.far * bins_per_pixel) - 1).clamp(first, format.bins - 1)
  Link { x: u16(x), y: u16(y), first_bin: u16(first), last_bin: u16(last) }
}

fn Line.is_sideways(self) -> Bool { @x.slope.abs() > @y.slope.abs() }

fn Line.crosses(self, x: Coordinate, y: Coordinate, view: View) -> Bool {
  not @inside(x, y, F64(view.radius)).is_empty()
}

// The part of the line that's both in a pixel and within range. It's worked out in the same order
// as in links_along, so that the two provably agree.
fn Line.inside(self, x: Coordinate, y: Coordinate, radius: F64) -> Stretch {
  (major, minor) = if @is_sideways() {
    (@x.inside(x), @y.inside(y))
  } else {
    (@y.inside(y), @x.inside(x))
  }

  major.overlap(Stretch { near: 0.0, far: radius }).overlap(minor)
}

// The part of the line that's in one row or column. Neighbors work out the edge that they share in
// the same way, so rounding can't open a gap between them.
fn Axis.inside(self, cell: Coordinate) -> Stretch {
  if @slope == 0.0 {
    return Stretch {
      near: 0.0,
      far: if @start.floor() == F64(cell) { F64.infinity() } else { 0.0 },
    }
  }

  low = (F64(cell) - @start) / @slope
  high = (F64(cell + 1) - @start) / @slope
  Stretch { near: min(low, high), far: max(low, high) }
}

fn Stretch.overlap(self, other: Stretch) -> Stretch {
  Stretch { near: max(@near, other.near), far: min(@far, other.far) }
}

fn Stretch.is_empty(self) -> Bool { @near >= @far }

fn floor(x: F64) -> Int {
  claim result.abs() <= 1 << 53

  x.floor().to_int(-(1 << 53), 1 << 53) else panic("a view's limits keep its numbers small")
}

// How far links_by_bearing has got. Going row by row, there's no hole before this pixel, and from
// here on the only links are where the lines cross.
spec fn is_filled_before(
  links: [List<Link>],
  lines: [Line],
  is_crossed: [List<Bool>],
  format: Format,
  view: View,
  x: Int,
  y: Int,
) -> Bool {
  require is_crossed.size == view.size, every row in is_crossed { row.size == view.size }

  if links.size != lines.size { return false }
  if any spoke in links { not are_valid(spoke, format, view) } { return false }
  has_no_hole = every row in 0..view.size, column in 0..view.size {
    if is_crossed[row][column] or ((row, column) < (y, x) and view.has_in_range(column, row)) {
      is_linked(links, column, row)
    }
  }

  has_no_hole and every bearing in 0..links.size, link in links[bearing] {
    (Int(link.y), Int(link.x)) < (y, x)
      or (is_crossed[link.y][link.x] and lines[bearing].crosses(link.x, link.y, view))
  }
}
