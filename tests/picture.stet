// Reads a painter's picture for the tests and the scripts.
import radar { Painter, Pixel }

// The whole picture, row by row.
pub fn pixels_of(painter: Painter) -> List<Pixel> {
  size = painter.view.size
  List.filled_by(size * size, index => painter.pixel(index % size, index / size))
}

pub fn is_stale(pixel: Pixel) -> Bool { pixel is :stale | :stale_echo(_) }

pub fn has_stale(painter: Painter) -> Bool { pixels_of(painter).any(is_stale) }
