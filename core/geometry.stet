// Decides which readings belong to which pixels.
//
// A spoke is a line from the antenna, divided into bins of equal length. A pixel gets every bin
// that passes through it, so no reading is lost where the spokes crowd together. If the spoke
// nearest to its center misses it, it also gets that spoke's bins at its own distance, so there's
// no hole where they spread apart.
import math { tau }

// These limits let a bin or a coordinate be kept in 16 bits.
pub type BearingCount = Int where 1 <= it <= 65_536
pub type BinCount = Int where 1 <= it <= 65_536
pub type Side = Int where 1 <= it <= 16_384

// Within these limits, a float places a point to far less than a pixel.
pub type Radius = Int where 1 <= it <= 1 << 30
pub type Offset = Int where -(1 << 30) <= it <= 1 << 30

// What the antenna sends. Bearing 0 points up, and they go clockwise. Bin 0 is the nearest.
pub data Format { bearings: BearingCount, bins: BinCount }

// A picture of size by size pixels. The last bin ends radius pixels from the antenna, which is
// offset_x pixels to the right of the picture's center and offset_y below it.
pub data View { size: Side, radius: Radius, offset_x: Offset = 0, offset_y: Offset = 0 }

// A pixel, and the bins of one spoke that belong to it.
pub data Link { x: u16, y: u16, first_bin: u16, last_bin: u16 }

// Some distances from the antenna, in pixels.
data Stretch { near: F64, far: F64 }

// One coordinate of a spoke's line: where it starts, and what it gains for each pixel of distance.
data Axis { start: F64, slope: F64 }

data Line { x: Axis, y: Axis }

// Returns each bearing's links, in no particular order. A bearing has at most one for a pixel.
pub fn links_by_bearing(format: Format, view: View) -> List<List<Link>> {
  lines = List.filled_by(format.bearings, bearing => line_of(format, view, bearing))
  var links = lines.map(line => links_along(line, format, view))
  radius = F64(view.radius)
  for y in 0..view.size {
    north = view.antenna_y() - (F64(y) + 0.5)
    for x in 0..view.size {
      east = F64(x) + 0.5 - view.antenna_x()
      distance = (east * east + north * north).sqrt()
      if distance > radius { continue }
      bearing = format.nearest_bearing(east, north)
      if lines[bearing].inside(x, y, radius).is_empty() {
        around = Stretch { near: distance - 0.5, far: distance + 0.5 }
        links[bearing].push(link(x, y, around, format, view))
      }
    }
  }

  links
}

pub fn Format.angle(self, bearing: Int) -> F64 { tau * F64(bearing) / F64(@bearings) }

pub fn Format.nearest_bearing(self, east: F64, north: F64) -> Int {
  floor(east.atan2(north) / tau * F64(@bearings) + 0.5).floor_mod(@bearings)
}

fn View.antenna_x(self) -> F64 { F64(@size) / 2.0 + F64(@offset_x) }
fn View.antenna_y(self) -> F64 { F64(@size) / 2.0 + F64(@offset_y) }

fn line_of(format: Format, view: View, bearing: Int) -> Line {
  angle = format.angle(bearing)
  Line {
    x: Axis { start: view.antenna_x(), slope: angle.sin() },
    y: Axis { start: view.antenna_y(), slope: -angle.cos() },
  }
}

// Returns a link for each pixel that the line passes through.
fn links_along(line: Line, format: Format, view: View) -> List<Link> {
  var links = List<Link>()
  radius = F64(view.radius)
  is_sideways = line.x.slope.abs() > line.y.slope.abs()
  (major, minor) = if is_sideways { (line.x, line.y) } else { (line.y, line.x) }
  for along in 0..view.size {
    strip = major.inside(along).overlap(Stretch { near: 0.0, far: radius })
    if strip.is_empty() { continue }

    // The line strays at most half a pixel from where it is halfway through this row or column.
    middle = floor(minor.start + minor.slope * (strip.near + strip.far) / 2.0)
    for across in max(middle - 1, 0)..min(middle + 2, view.size) {
      stretch = strip.overlap(minor.inside(across))
      if stretch.is_empty() { continue }
      (x, y) = if is_sideways { (along, across) } else { (across, along) }
      links.push(link(x, y, stretch, format, view))
    }
  }

  links
}

// Links a pixel to each bin that overlaps the stretch, which may reach past the spoke's ends.
fn link(x: Int, y: Int, stretch: Stretch, format: Format, view: View) -> Link {
  bins_per_pixel = F64(format.bins) / F64(view.radius)
  first = floor(stretch.near * bins_per_pixel).clamp(0, format.bins - 1)
  last = (-floor(-stretch.far * bins_per_pixel) - 1).clamp(first, format.bins - 1)
  Link { x: u16(x), y: u16(y), first_bin: u16(first), last_bin: u16(last) }
}

// The part of the line that's both in a pixel and within range.
fn Line.inside(self, x: Int, y: Int, radius: F64) -> Stretch {
  @x.inside(x).overlap(@y.inside(y)).overlap(Stretch { near: 0.0, far: radius })
}

// The part of the line that's in one row or column. Neighbors work out the edge that they share in
// the same way, so rounding can't open a gap between them.
fn Axis.inside(self, cell: Int) -> Stretch {
  if @slope == 0.0 {
    return Stretch { near: 0.0, far: if floor(@start) == cell { F64.infinity() } else { 0.0 } }
  }

  low = (F64(cell) - @start) / @slope
  high = (F64(cell + 1) - @start) / @slope
  Stretch { near: min(low, high), far: max(low, high) }
}

fn Stretch.overlap(self, other: Stretch) -> Stretch {
  Stretch { near: max(@near, other.near), far: min(@far, other.far) }
}

fn Stretch.is_empty(self) -> Bool { @near >= @far }

fn floor(x: F64) -> Int {
  x.floor().to_int() else panic("a view's limits keep its numbers small")
}
