// Sets up and reads pictures of any size, for the tests and the scripts.
import radar { Format, Painter, Pixel, Style, Sweep, View }
import random

pub data ViewLimits { min_size: Int = 1, max_size: Int, max_radius: Int, max_offset: Int }

pub fn any_view(edit rng: random.Rng, limits: ViewLimits) -> View {
  ViewLimits { min_size, max_size, max_radius, max_offset } = limits
  View {
    size: min_size + rng.below(max_size + 1 - min_size),
    radius: 1 + rng.below(max_radius),
    offset_x: rng.below(2 * max_offset + 1) - max_offset,
    offset_y: rng.below(2 * max_offset + 1) - max_offset,
  }
}

// It has painted turn 0, and seen nothing but clear water.
pub fn after_a_quiet_turn(format: Format, view: View, style: Style = Style {}) -> Painter {
  var painter = Painter(format, view, style)
  quiet = List.filled(format.bins, u8(0))
  for bearing in 0..format.bearings { _ = painter.paint(Sweep { turn: 0, bearing }, quiet) }
  painter
}

// The whole picture, row by row.
pub fn pixels_of(painter: Painter) -> List<Pixel> {
  size = painter.view.size
  List.filled_by(size * size, index => painter.pixel(index % size, index / size))
}

pub fn is_stale(pixel: Pixel) -> Bool { pixel is :stale | :stale_echo(_) }

pub fn has_stale(painter: Painter) -> Bool { pixels_of(painter).any(is_stale) }
