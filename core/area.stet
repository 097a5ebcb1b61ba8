// Says which part of the picture has to be redrawn.
//
// One box around a diagonal spoke would cover an eighth of the picture. So an area is a chain of
// small boxes, one for each band of distance from the antenna.

pub const band_count = 16

pub type Band = Int where 0 <= it < band_count

// The pixels in the columns left..right and the rows top..bottom. The right and bottom edges
// aren't included.
pub data Rect { left: u16, top: u16, right: u16, bottom: u16 }

// It's inside out, so that a union with any other box gives that box.
const nowhere = Rect { left: 0xffff, top: 0xffff, right: 0, bottom: 0 }

pub fn Rect.has(self, x: Int, y: Int) -> Bool { @left <= x < @right and @top <= y < @bottom }

pub fn Rect.is_empty(self) -> Bool { @left >= @right or @top >= @bottom }

// None of its edges is outside the other's.
spec fn Rect.is_within(self, other: Rect) -> Bool {
  other.left <= @left and other.top <= @top and @right <= other.right and @bottom <= other.bottom
}

// This is for boxes that aren't empty.
fn Rect.overlaps(self, other: Rect) -> Bool {
  @left < other.right and other.left < @right and @top < other.bottom and other.top < @bottom
}

fn Rect.union(self, other: Rect) -> Rect {
  Rect {
    left: min(@left, other.left),
    top: min(@top, other.top),
    right: max(@right, other.right),
    bottom: max(@bottom, other.bottom),
  }
}

pub type Area { bands: [Rect; band_count] }

pub fn Area.empty() -> Area {
  claim every x: Int, y: Int { not result.has(x, y) }

  Area { bands: [nowhere; band_count] }
}

pub fn Area.of(rect: Rect) -> Area {
  claim every x: Int, y: Int { result.has(x, y) == rect.has(x, y) }

  var area = Area.empty()
  area.include(0, rect)
  area
}

// Grows a band's box to take in the rectangle.
internal fn Area.include(edit self, band: Band, rect: Rect) {
  claim every x: Int, y: Int {
    if (old self).has(x, y) or rect.has(x, y) { @has(x, y) }
  }

  @bands[band] = @bands[band].union(rect)
}

// Grows to cover another area too, as when several spokes arrive between two frames. The wider the
// sector, the more its boxes overlap.
pub fn Area.add(edit self, other: Area) {
  claim every x: Int, y: Int {
    if (old self).has(x, y) or other.has(x, y) { @has(x, y) }
  }

  // Each band's box is the smallest that holds both of those that it joins.
  claim every band in 0..band_count {
    every box: Rect {
      @bands[band].is_within(box)
        == ((old @bands)[band].is_within(box) and other.bands[band].is_within(box))
    }
  }

  for band in 0..band_count { @bands[band] = @bands[band].union(other.bands[band]) }
}

pub fn Area.has(self, x: Int, y: Int) -> Bool { @bands.any(rect => rect.has(x, y)) }

pub fn Area.is_empty(self) -> Bool { @bands.all(rect => rect.is_empty()) }

// The boxes to redraw. They may overlap, and none is empty.
pub fn Area.rects(self) -> List<Rect> {
  claim every x: Int, y: Int { result.any(rect => rect.has(x, y)) == @has(x, y) }
  claim result.size <= band_count and result.all(rect => not rect.is_empty())
  claim result.is_empty() == @is_empty()

  @bands.filter(rect => not rect.is_empty())
}

// One box around the whole area, or none if the area is empty.
pub fn Area.bounds(self) -> Rect? {
  claim every x: Int, y: Int {
    if @has(x, y) { result is some(rect) and rect.has(x, y) }
  }

  var all = nowhere
  for rect in @bands { all = all.union(rect) }
  if all.is_empty() { none } else { all }
}

// Cuts an area into boxes that don't overlap. This isn't a method, since users can call those.
pub fn pieces_of(area: Area) -> List<Rect> {
  claim every x: Int, y: Int {
    layers(result, x, y) == if area.has(x, y) { 1 } else { 0 }
  }

  // Later bands are farther out, and so larger. Those are the boxes to keep whole.
  var pieces = List<Rect>()
  pieces.reserve(2 * band_count)
  for band, rect in area.bands {
    invariant every x: Int, y: Int {
      layers(pieces, x, y) == if area.bands[..band].any(done => done.has(x, y)) { 1 } else { 0 }
    }

    if rect.is_empty() { continue }
    cut_out(edit pieces, rect)
    pieces.push(rect)
  }

  pieces
}

// How many of the boxes have the pixel.
pub spec fn layers(rects: [Rect], x: Int, y: Int) -> Int { rects.count(rect => rect.has(x, y)) }

// Replaces each piece that the hole overlaps with what's left above, below and beside the hole.
fn cut_out(edit pieces: List<Rect>, hole: Rect) {
  proved require not hole.is_empty()
  claim every x: Int, y: Int {
    layers(pieces, x, y) == if hole.has(x, y) { 0 } else { layers(old pieces, x, y) }
  }

  for index in reverse 0..pieces.size {
    invariant index <= pieces.size
    invariant every done in index..pieces.size { not pieces[done].overlaps(hole) }
    invariant every x: Int, y: Int {
      hole.has(x, y) or layers(pieces, x, y) == layers(old pieces, x, y)
    }

    if not pieces[index].overlaps(hole) { continue }
    piece = pieces.swap_remove(index)
    (top, bottom) = (max(piece.top, hole.top), min(piece.bottom, hole.bottom))
    if piece.top < top { pieces.push(Rect { ..piece, bottom: top }) }
    if piece.left < hole.left { pieces.push(Rect { ..piece, top, bottom, right: hole.left }) }
    if hole.right < piece.right { pieces.push(Rect { ..piece, top, bottom, left: hole.right }) }
    if bottom < piece.bottom { pieces.push(Rect { ..piece, top: bottom }) }
  }
}
