// Decides which readings belong to which pixels.
//
// A spoke is a line from the antenna, divided into bins of equal length. A pixel gets every bin
// that passes through it, so no reading is lost where the spokes crowd together. It also gets the
// bins at its own distance from the spoke nearest to its center, so there's no hole where they
// spread apart.

import math { tau }

// These limits let a bin or a coordinate be kept in 16 bits.
pub type BearingCount = Int where 1 <= it <= 65_536
pub type BinCount = Int where 1 <= it <= 65_536
pub type Side = Int where 1 <= it <= 16_384
type Coordinate = Int where 0 <= it <= 65_535

// Within these limits, a float places a point to far less than a pixel.
pub type Radius = Int where 1 <= it <= 1 << 30
pub type Offset = Int where -(1 << 30) <= it <= 1 << 30

// What the antenna sends. Bearing 0 points up, and they go clockwise. Bin 0 is the nearest.
pub data Format { bearings: BearingCount, bins: BinCount }

// A picture of size by size pixels. The last bin ends radius pixels from the antenna, which is
// offset_x pixels to the right of the picture's center and offset_y below it.
pub data View { size: Side, radius: Radius, offset_x: Offset = 0, offset_y: Offset = 0 }

// A pixel, and the bins of one spoke that belong to it.
pub data Link { x: u16, y: u16, first_bin: u16, last_bin: u16 }

pub spec fn Link.fits(self, size: Int, bins: Int) -> Bool {
  @x < size and @y < size and @first_bin <= @last_bin < bins
}

// Each link is inside the picture and the spoke, and no two are for the same pixel.
pub spec fn are_valid(links: [Link], format: Format, view: View) -> Bool {
  (every link in links { link.fits(view.size, format.bins) }) and every j in 0..links.size {
    every i in 0..j { links[i].x != links[j].x or links[i].y != links[j].y }
  }
}

pub spec fn has_pixel(links: [Link], x: Int, y: Int) -> Bool {
  any link in links { link.x == x and link.y == y }
}

pub spec fn has_bin(links: [Link], x: Int, y: Int, bin: Int) -> Bool {
  any link in links {
    link.x == x and link.y == y and link.first_bin <= bin <= link.last_bin
  }
}

pub spec fn is_linked(links: [List<Link>], x: Int, y: Int) -> Bool {
  any bearing in 0..links.size { has_pixel(links[bearing], x, y) }
}

// The pixel is in the picture, and its center is at most a radius from the antenna.
pub spec fn View.has_in_range(self, x: Int, y: Int) -> Bool {
  // These are in half pixels.
  east = (2 * x + 1) - (@size + 2 * @offset_x)
  south = (2 * y + 1) - (@size + 2 * @offset_y)
  0 <= x < @size and 0 <= y < @size and east * east + south * south <= 4 * @radius * @radius
}

// Some distances from the antenna, in pixels.
data Stretch { near: F64, far: F64 }

// One coordinate of a spoke's line: where it starts, and what it gains for each pixel of distance.
data Axis { start: F64, slope: F64 }

data Line { x: Axis, y: Axis }

// For each pixel within range, by row and then column, the bearing that's nearest to its center.
type Sectors { view: View, rows: List<List<u16>> }
  claim @rows.size == @view.size and every row in @rows { row.size == @view.size }

// The reading at this bearing and bin is one of the pixel's.
pub spec fn belongs(format: Format, view: View, bearing: Int, bin: Int, x: Int, y: Int) -> Bool {
  links_by_bearing(format, view).get(bearing) is some(links) and has_bin(links, x, y, bin)
}

// The pixel has a reading on this bearing.
pub spec fn sees(format: Format, view: View, bearing: Int, x: Int, y: Int) -> Bool {
  any bin in 0..format.bins { belongs(format, view, bearing, bin, x, y) }
}

// The pixel has a reading on this bearing or a later one.
pub spec fn sees_from(format: Format, view: View, first: Int, x: Int, y: Int) -> Bool {
  any bearing in first..format.bearings { sees(format, view, bearing, x, y) }
}

// Returns each bearing's links, in no particular order.
pub fn links_by_bearing(format: Format, view: View) -> List<List<Link>> {
  claim result.size == format.bearings
  claim every spoke in result { are_valid(spoke, format, view) }
  claim every x: Int, y: Int {
    if view.has_in_range(x, y) { is_linked(result, x, y) }
  }

  lines = List.filled_by(format.bearings, bearing => line_of(format, view, bearing))
  sectors = Sectors(format, view)
  var links =
    List.filled_by(format.bearings, each => links_along(lines[each], each, format, sectors))
  for y in 0..view.size {
    for x in 0..view.size {
      invariant is_filled_before(links, format, sectors, x, y)

      bearing = sectors.bearing_at(x, y) else continue
      (east, north) = view.center(x, y)
      distance = (east * east + north * north).sqrt()
      around = Stretch { near: distance - 0.5, far: distance + 0.5 }
      stretch = around.joined(lines[bearing].inside(x, y, F64(view.radius)))
      add_link(edit links, bearing, link(x, y, stretch, format, view))
    }
  }

  links
}

inline fn add_link(edit links: [List<Link>], bearing: Int, link: Link) {
  require 0 <= bearing < links.size
  claim links == (old links).with_item_at(bearing, (old links)[bearing] + [link])
  claim every x: Int, y: Int {
    if is_linked(old links, x, y) or (x == link.x and y == link.y) { is_linked(links, x, y) }
  }

  links[bearing].push(link)
}

fn Sectors.new(format: Format, view: View) -> Sectors {
  claim result.view == view
  claim every row in result.rows, bearing in row { bearing < format.bearings }

  rows = List.filled_by(view.size, y => List.filled_by(view.size, x => {
    (east, north) = view.center(x, y)
    if view.reaches(x, y) { u16(nearest_bearing(format, east, north)) } else { u16(0) }
  }))

  Sectors { view, rows }
}

// The bearing whose sector has the pixel's center, or none if that's out of range.
fn Sectors.bearing_at(self, x: Coordinate, y: Coordinate) -> Int? {
  require x < @view.size, y < @view.size

  if @view.reaches(x, y) { Int(@rows[y][x]) } else { none }
}

fn View.reaches(self, x: Coordinate, y: Coordinate) -> Bool {
  claim if x < @size and y < @size { result == @has_in_range(x, y) }

  east = 2 * (x - @offset_x) + 1 - @size
  south = 2 * (y - @offset_y) + 1 - @size
  east * east <= 4 * @radius * @radius - south * south
}

pub fn angle_of(format: Format, bearing: Int) -> F64 { tau * F64(bearing) / F64(format.bearings) }

pub fn nearest_bearing(format: Format, east: F64, north: F64) -> Int {
  claim 0 <= result < format.bearings

  floor(east.atan2(north) / tau * F64(format.bearings) + 0.5).floor_mod(format.bearings)
}

fn View.antenna_x(self) -> F64 { F64(@size) / 2.0 + F64(@offset_x) }
fn View.antenna_y(self) -> F64 { F64(@size) / 2.0 + F64(@offset_y) }

// How far east and north of the antenna a pixel's center is.
fn View.center(self, x: Int, y: Int) -> (F64, F64) {
  (F64(x) + 0.5 - @antenna_x(), @antenna_y() - (F64(y) + 0.5))
}

fn line_of(format: Format, view: View, bearing: Int) -> Line {
  require 0 <= bearing < format.bearings

  angle = angle_of(format, bearing)
  var east = angle.sin(), north = angle.cos()

  // A line along the edge between two rows or columns mustn't be rounded into just one of them.
  if 4 * bearing % format.bearings == 0 { (east, north) = (east.round(), north.round()) }
  Line {
    x: Axis { start: view.antenna_x(), slope: east },
    y: Axis { start: view.antenna_y(), slope: -north },
  }
}

// Returns a link for each pixel that a bearing's line passes through, apart from those in its own
// sector.
fn links_along(line: Line, bearing: Int, format: Format, sectors: Sectors) -> List<Link> {
  claim are_valid(result, format, sectors.view)
  claim every link in result { sectors.bearing_at(link.x, link.y) != bearing }

  view = sectors.view
  var links = List<Link>()
  radius = F64(view.radius)
  is_sideways = line.x.slope.abs() > line.y.slope.abs()
  (major, minor) = if is_sideways { (line.x, line.y) } else { (line.y, line.x) }
  for along in 0..view.size {
    strip = major.inside(along).overlap(Stretch { near: 0.0, far: radius })
    if strip.is_empty() { continue }

    // The line strays at most half a pixel from where it is halfway through this row or column.
    middle = floor(minor.start + minor.slope * (strip.near + strip.far) / 2.0)
    for across in max(middle - 1, 0)..min(middle + 2, view.size) {
      invariant every link in links {
        (if is_sideways { (Int(link.x), Int(link.y)) } else { (Int(link.y), Int(link.x)) })
          < (along, across)
      }

      stretch = strip.overlap(minor.inside(across))
      if stretch.is_empty() { continue }
      (x, y) = if is_sideways { (along, across) } else { (across, along) }
      if sectors.bearing_at(x, y) != bearing { links.push(link(x, y, stretch, format, view)) }
    }
  }

  links
}

// Links a pixel to each bin that overlaps the stretch, which may reach past the spoke's ends.
fn link(x: Coordinate, y: Coordinate, stretch: Stretch, format: Format, view: View) -> Link {
  claim result.x == x and result.y == y and result.first_bin <= result.last_bin < format.bins

  bins_per_pixel = F64(format.bins) / F64(view.radius)
  first = floor(stretch.near * bins_per_pixel).clamp(0, format.bins - 1)
  last = (-floor(-stretch.far * bins_per_pixel) - 1).clamp(first, format.bins - 1)
  Link { x: u16(x), y: u16(y), first_bin: u16(first), last_bin: u16(last) }
}

// The part of the line that's both in a pixel and within range.
fn Line.inside(self, x: Coordinate, y: Coordinate, radius: F64) -> Stretch {
  @x.inside(x).overlap(@y.inside(y)).overlap(Stretch { near: 0.0, far: radius })
}

// The part of the line that's in one row or column, or along its edge. Neighbors work out the edge
// that they share in the same way, so rounding can't open a gap between them.
fn Axis.inside(self, cell: Coordinate) -> Stretch {
  if @slope == 0.0 {
    return Stretch {
      near: 0.0,
      far: if F64(cell) <= @start <= F64(cell + 1) { F64.infinity() } else { 0.0 },
    }
  }

  low = (F64(cell) - @start) / @slope
  high = (F64(cell + 1) - @start) / @slope
  Stretch { near: min(low, high), far: max(low, high) }
}

fn Stretch.overlap(self, other: Stretch) -> Stretch {
  Stretch { near: max(@near, other.near), far: min(@far, other.far) }
}

// It's lengthened to take in the other, unless that's empty.
fn Stretch.joined(self, other: Stretch) -> Stretch {
  if other.is_empty() { return self }
  Stretch { near: min(@near, other.near), far: max(@far, other.far) }
}

fn Stretch.is_empty(self) -> Bool { @near >= @far }

fn floor(x: F64) -> Int {
  claim result.abs() <= 1 << 53

  x.floor().to_int(-(1 << 53), 1 << 53) else panic("a view's limits keep its numbers small")
}

// How far links_by_bearing has got. Going row by row, there's no hole before this pixel, and from
// here on no pixel has a link to its own sector's bearing.
spec fn is_filled_before(
  links: [List<Link>],
  format: Format,
  sectors: Sectors,
  x: Int,
  y: Int,
) -> Bool {
  view = sectors.view
  if links.size != format.bearings { return false }
  if any spoke in links { not are_valid(spoke, format, view) } { return false }
  has_no_hole = every row in 0..view.size, column in 0..view.size {
    if (row, column) < (y, x) and view.has_in_range(column, row) { is_linked(links, column, row) }
  }

  has_no_hole and every bearing in 0..links.size, link in links[bearing] {
    (Int(link.y), Int(link.x)) < (y, x) or sectors.bearing_at(link.x, link.y) != bearing
  }
}
