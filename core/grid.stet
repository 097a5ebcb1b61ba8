// Numbers a picture's pixels, row by row.

import ./geometry { Side }

pub type Stride = Int where 16 <= it <= 16_400

pub type Grid { pub readonly size: Side, pub readonly stride: Stride } where size <= stride

// Rows are an odd number of cache lines apart, or a column of them would compete for a few sets.
pub fn Grid.new(size: Side) -> Grid { Grid { size, stride: (size + 16).round_up(32) - 16 } }

// This counts the padding at the end of each row.
pub fn Grid.pixel_count(self) -> Size { @size * @stride }

pub fn Grid.index(self, x: Int, y: Int) -> Size {
  require 0 <= x < @size, 0 <= y < @size
  claim result < @pixel_count() and @column(result) == x and @row(result) == y

  y * @stride + x
}

pub spec fn Grid.column(self, pixel: Int) -> Int { pixel % @stride }
pub spec fn Grid.row(self, pixel: Int) -> Int { pixel / @stride }
