// Reads a painter's picture, a pixel or an area at a time.
part of radar

// Covers the whole picture, for drawing it the first time.
pub fn Painter.whole_area(self) -> Area {
  claim every x: Int, y: Int {
    result.has(x, y) == (0 <= x < @view.size and 0 <= y < @view.size)
  }

  Area.of(Rect { left: 0, top: 0, right: u16(@view.size), bottom: u16(@view.size) })
}

// x counts from the left, and y from the top.
pub fn Painter.pixel(self, x: Int, y: Int) -> Pixel {
  require 0 <= x < @view.size, 0 <= y < @view.size
  spec is_stale = result is :stale | :stale_echo(_)

  // There are no holes.
  claim if @view.has_in_range(x, y) { result is not :outside }
  claim (result is :outside) == not geometry.sees_from(@format, @view, 0, x, y)

  // It's stale just when one of its spokes is missing.
  claim is_stale == any bearing in 0..@format.bearings {
    @is_missing[bearing] and geometry.sees(@format, @view, bearing, x, y)
  }

  // It hides no echo, and is clear only if all of its readings arrived and have no trail.
  claim every bearing in 0..@format.bearings, bin in 0..@format.bins {
    if @belongs(bearing, bin, x, y) {
      result.strength() >= shades.strength_of(@spokes[bearing][bin])
        and (result is not :clear
          or (@spokes[bearing][bin] == shades.clear and not @is_missing[bearing]))
    }
  }

  // It makes nothing up.
  claim result is :outside or any shade: u16 {
    @may_show(shade, x, y) and result == shades.pixel(@style, shade, is_stale)
  }

  proof @canvas.has_no_hole(x, y)
  shade = @canvas.shade(x, y)
  prove shade == shades.nothing or @may_show(shade, x, y)
  shades.pixel(@style, shade, @canvas.is_stale(x, y))
}

// Calls visit(x, y, pixel) once for each pixel of the picture that's in the area, in no set order.
pub inline fn Painter.each_pixel(self, area: Area, visit: fn(Int, Int, Pixel)) {
  claim before show(x, y, pixel, _) { @has_pixel_in(area, x, y, pixel) }
  claim every y in 0..@view.size, x in 0..@view.size { is_shown_once_if(area.has(x, y), x, y) }

  pieces = pieces_of(area)
  for index, piece in pieces {
    invariant @has_shown(pieces[..index])

    @each_in_rect(piece, visit)
  }
}

inline fn Painter.each_in_rect(self, rect: Rect, visit: fn(Int, Int, Pixel)) {
  claim every y in 0..@view.size, x in 0..@view.size { is_shown_once_if(rect.has(x, y), x, y) }

  right = min(Int(rect.right), @view.size)
  for y in Int(rect.top)..min(Int(rect.bottom), @view.size) {
    invariant every line in 0..@view.size, column in 0..@view.size {
      is_shown_once_if(rect.has(column, line) and line < y, column, line)
    }

    row = @canvas.row(y, right)
    for x in Int(rect.left)..right {
      invariant every line in 0..@view.size, column in 0..@view.size {
        is_shown_once_if(rect.has(column, line) and (line, column) < (y, x), column, line)
      }

      show(x, y, shades.pixel(@style, row.cells[x].shown, row.missing_legs[x] > 0), visit)
    }
  }
}

// Like each_pixel, but it also tells visit whether the pixel is on a range ring. One loop for both
// would make drawing slower, with rings or without.
internal inline fn Painter.each_pixel_with_rings(
  self,
  area: Area,
  spacing: RingSpacing,
  visit: fn(Int, Int, Pixel, Bool),
) {
  claim before show_ringed(x, y, pixel, is_on_ring, _) {
    @has_pixel_in(area, x, y, pixel)
      and is_on_ring == rings.is_on_a_ring(@format, @view, spacing, x, y)
  }

  claim every y in 0..@view.size, x in 0..@view.size { is_shown_once_if(area.has(x, y), x, y) }

  var marks = List.filled(u16(@view.size), false)  // Without the u16, this measures slower.
  pieces = pieces_of(area)
  for index, piece in pieces {
    invariant marks.size == @view.size and @has_shown(pieces[..index])

    @each_in_rect_with_rings(piece, spacing, edit marks, visit)
  }
}

// marks is scratch space for one row.
inline fn Painter.each_in_rect_with_rings(
  self,
  rect: Rect,
  spacing: RingSpacing,
  edit marks: [Bool],
  visit: fn(Int, Int, Pixel, Bool),
) {
  proved require marks.size == @view.size
  claim every y in 0..@view.size, x in 0..@view.size { is_shown_once_if(rect.has(x, y), x, y) }

  size = u16(@view.size)
  box = Rect { ..rect, right: min(rect.right, size), bottom: min(rect.bottom, size) }
  if box.is_empty() { return }

  // Most of a spoke's boxes lie between two rings.
  crossing = rings.crossing(@format, @view, spacing, box)
  if crossing.is_empty() {
    return @each_in_rect(box, (x, y, pixel) => show_ringed(x, y, pixel, false, visit))
  }

  for top in box.top..box.bottom {
    invariant every y in 0..@view.size, x in 0..@view.size {
      is_shown_once_if(box.has(x, y) and y < top, x, y)
    }

    row = Rect { ..box, top, bottom: top + 1 }
    rings.mark(crossing, @view, row, edit marks)
    @each_in_rect(row, (x, y, pixel) => show_ringed(x, y, pixel, marks[x], visit))
  }
}

// A claim can't name a closure's calls, so it names these functions'. There's one for each kind of
// visit, so that the claims are about the very arguments that the caller gets.
inline fn show(x: Int, y: Int, pixel: Pixel, visit: fn(Int, Int, Pixel)) { visit(x, y, pixel) }

inline fn show_ringed(
  x: Int,
  y: Int,
  pixel: Pixel,
  is_on_ring: Bool,
  visit: fn(Int, Int, Pixel, Bool),
) {
  visit(x, y, pixel, is_on_ring)
}

// The place is in both the picture and the area, and this is what it shows.
spec fn Painter.has_pixel_in(self, area: Area, x: Int, y: Int, pixel: Pixel) -> Bool {
  0 <= x < @view.size and 0 <= y < @view.size and area.has(x, y) and pixel == @pixel(x, y)
}

// The pixel has been visited once if it's due, and otherwise never.
spec fn is_shown_once_if(is_due: Bool, x: Int, y: Int) -> Bool {
  show(x, y).calls.size == if is_due { 1 } else { 0 }
}

// Each pixel has been visited once for each of these boxes that has it.
spec fn Painter.has_shown(self, rects: [Rect]) -> Bool {
  every y in 0..@view.size, x in 0..@view.size { show(x, y).calls.size == layers(rects, x, y) }
}
