// The picture itself.
import ./area { Area }
import ./cells { Cell }
import ./geometry { Format, View }
import ./peaks { Peaks }
import ./routes { Routes }
import ./shades

pub type Canvas {
  routes: Routes,
  cells: List<Cell>,
  // For each pixel, how many of the steps that paint it belong to missing spokes.
  missing_steps: List<u32>,
  // Scratch space for one spoke.
  peaks: Peaks,
}

// Starts with no spoke marked missing.
pub fn Canvas.new(format: Format, view: View) -> Canvas {
  routes = Routes(format, view)
  cells = List.filled(view.size * routes.grid.stride, Cell {
    shown: shades.nothing,
    gathered: shades.nothing,
  })

  missing_steps = List.filled(cells.size, u32(0))
  peaks = Peaks(format.bins, routes.longest_run)
  Canvas { routes, cells, missing_steps, peaks }
}

// Paints the next spoke. Every bearing has to be swept in its turn, even if its spoke is missing.
pub fn Canvas.sweep(edit self, bearing: Int, spoke: [u16]) {
  cells.sweep(@routes.by_bearing[bearing], @routes.moves, spoke, edit @peaks, edit @cells)
}

// Paints a bearing that has already been swept, after its shades have risen. It counts toward what
// its pixels are gathering only if it's part of the turn that's under way.
pub fn Canvas.touch_up(edit self, bearing: Int, spoke: [u16], is_this_turn: Bool) {
  route = @routes.by_bearing[bearing]
  cells.touch_up(route, @routes.moves, spoke, is_this_turn, edit @peaks, edit @cells)
}

// Call this when a bearing's spoke goes missing, and again when it comes back.
pub fn Canvas.set_missing(edit self, bearing: Int, is_missing: Bool) {
  cells.count_steps(@routes.by_bearing[bearing], @routes.moves, is_missing, edit @missing_steps)
}

pub fn Canvas.shade(self, x: Int, y: Int) -> u16 { @cells[y * @routes.grid.stride + x].shown }

pub fn Canvas.is_stale(self, x: Int, y: Int) -> Bool {
  @missing_steps[y * @routes.grid.stride + x] > 0
}

// Calls visit(x, shade, is_stale) for the pixels left..right of a row.
pub inline fn Canvas.each_in_row(self, y: Int, left: Int, right: Int, visit: fn(Int, u16, Bool)) {
  start = y * @routes.grid.stride
  cells = @cells[start..start + right]
  missing_steps = @missing_steps[start..start + right]
  for x in left..right { visit(x, cells[x].shown, missing_steps[x] > 0) }
}

pub fn Canvas.area(self, bearing: Int) -> Area { @routes.areas[bearing] }

pub fn Canvas.table_bytes(self) -> Int { @routes.byte_count() }
