// Colors a painter's picture like a radar screen. For other colors or another pixel format, use
// Painter.each_pixel as draw does.

pub module

must only panic explicitly

import ./radar { Area, Painter, Pixel, RingSpacing }

pub data Color { red: u8, green: u8, blue: u8 }

pub const water: Color = Color { red: 6, green: 22, blue: 48 }
pub const ring: Color = Color { red: 120, green: 120, blue: 120 }

// Echoes run from green to yellow, and trails from light blue toward the water. Stale sectors are
// hatched in purple, so that they can be told from water without seeing color.
pub fn color(pixel: Pixel, x: Int, y: Int) -> Color {
  claim (result == water) == (pixel is :clear)

  match pixel {
    :outside => Color { red: 0, green: 0, blue: 0 }
    :clear => water
    :trail(level) => Color { red: 12 + level / 6, green: 40 + level / 2, blue: 80 + level / 2 }
    :echo(strength) => Color { red: strength, green: 150 + strength / 3, blue: 40 }
    :stale if (x +% y) & 7 < 2 => Color { red: 150, green: 90, blue: 160 }
    :stale => Color { red: 72, green: 40, blue: 84 }
    :stale_echo(strength) => Color { red: 255, green: 100 + strength / 4, blue: 150 }
  }
}

// Redraws an area of a frame, which has the picture's rows from the top, and four bytes for each
// pixel: red, green, blue and 255. With a spacing, there's a range ring at each multiple of that
// many bins. Redraw the whole picture when the spacing changes.
pub fn draw(painter: Painter, area: Area, edit frame: [u8], spacing: RingSpacing? = none) {
  require frame.size == 4 * painter.view.size * painter.view.size

  if spacing is some(bins) { return draw_with_rings(painter, area, edit frame, bins) }
  size = painter.view.size
  painter.each_pixel(area, (x, y, pixel) => {
    Color { red, green, blue } = color(pixel, x, y)
    rgba = u32(red) | u32(green) << 8 | u32(blue) << 16 | 0xff00_0000
    frame.store_le32(4 * (y * size + x), rgba)
  })
}

// Inside draw, this would slow down the loop that has no rings.
fn draw_with_rings(painter: Painter, area: Area, edit frame: [u8], spacing: RingSpacing) {
  require frame.size == 4 * painter.view.size * painter.view.size

  size = painter.view.size
  painter.each_pixel_with_rings(area, spacing, (x, y, pixel, is_on_ring) => {
    frame.store_le32(4 * (y * size + x), packed_with_ring(pixel, x, y, is_on_ring))
  })
}

// A ring covers only clear water. Otherwise it could hide a small boat or its trail, and water that
// the radar didn't see would look just like clear water.
inline fn packed_with_ring(pixel: Pixel, x: Int, y: Int, is_on_ring: Bool) -> u32 {
  claim result == packed(if is_on_ring and pixel is :clear { ring } else { color(pixel, x, y) })

  match pixel {
    // Most pixels are clear, and drawing is much faster if they have an arm to themselves.
    :clear => if is_on_ring { packed(ring) } else { packed(water) }
    else => packed(color(pixel, x, y))
  }
}

// draw has its own copy of this, since a call makes its loop slower.
fn packed(color: Color) -> u32 {
  u32(color.red) | u32(color.green) << 8 | u32(color.blue) << 16 | 0xff00_0000
}

// Wherever two pixels are, they only share a color if they're of the same kind. So a stale mark
// never hides an echo, and neither a stale echo nor a trail passes for a fresh one.
pub proof fn kinds_look_different(a: Pixel, a_x: Int, a_y: Int, b: Pixel, b_x: Int, b_y: Int) {
  require color(a, a_x, a_y) == color(b, b_x, b_y)
  claim match a {
    :outside | :clear | :stale | :echo(_) => b == a
    :trail(_) => b is :trail(_)
    :stale_echo(_) => b is :stale_echo(_)
  }
}

// Wherever the rings are, nothing else looks like a boat, its trail or water that the radar didn't
// see.
pub proof fn rings_hide_no_danger(
  a: Pixel,
  a_x: Int,
  a_y: Int,
  a_ring: Bool,
  b: Pixel,
  b_x: Int,
  b_y: Int,
  b_ring: Bool,
) {
  require packed_with_ring(a, a_x, a_y, a_ring) == packed_with_ring(b, b_x, b_y, b_ring)
  claim if a is :echo(_) | :stale { b == a }
  claim if a is :stale_echo(_) { b is :stale_echo(_) }
  claim if a is :trail(_) { b is :trail(_) }
}
