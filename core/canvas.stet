// The picture itself, and the loops that paint a spoke's shades into it.
import ./area { Area }
import ./geometry { Format, View }
import ./route { Visit }
import ./routes { Routes }
import ./shades

// gathered is the greatest shade that the pixel has been given in this turn. What's shown can only
// rise until the turn's last spoke through the pixel, and then falls to what was gathered. So a
// spoke never wipes out an echo that its neighbor has just painted, even across bearing 0.
data Cell { shown: u16, gathered: u16 }

pub type Canvas {
  routes: Routes,
  cells: List<Cell>,
  // For each pixel, how many of the steps that paint it belong to missing spokes.
  missing_steps: List<u32>,
  // Scratch space for one spoke. At run * bins + bin is the greatest shade in bin..bin + run.
  peaks: List<u16>,
}

// Starts with no spoke marked missing.
pub fn Canvas.new(format: Format, view: View) -> Canvas {
  routes = Routes(format, view)
  cells = List.filled(view.size * routes.grid.stride, Cell {
    shown: shades.nothing,
    gathered: shades.nothing,
  })

  missing_steps = List.filled(cells.size, u32(0))
  peaks = List.filled((routes.longest_run + 1) * format.bins, shades.nothing)
  Canvas { routes, cells, missing_steps, peaks }
}

// Paints the next spoke. Every bearing has to be swept in its turn, even if its spoke is missing.
pub fn Canvas.sweep(edit self, bearing: Int, spoke: [u16]) {
  find_peaks(spoke, edit @peaks, @routes.longest_run)
  sweep_cells(@routes, bearing, @peaks, spoke.size, edit @cells)
}

// Paints a bearing that has already been swept, after its shades have risen. It counts toward what
// its pixels are gathering only if it's part of the turn that's under way.
pub fn Canvas.touch_up(edit self, bearing: Int, spoke: [u16], is_this_turn: Bool) {
  find_peaks(spoke, edit @peaks, @routes.longest_run)
  @routes.by_bearing[bearing].walk(@routes.moves, (_, Visit { pixel, bin, run, .. }) => {
    peak = @peaks[run * spoke.size + bin]
    edit cell = @cells[pixel]
    cell.shown = max(cell.shown, peak)
    is_closed = cell.gathered == shades.nothing
    if is_this_turn and not is_closed { cell.gathered = max(cell.gathered, peak) }
  })
}

// Call this when a bearing's spoke goes missing, and again when it comes back.
pub fn Canvas.set_missing(edit self, bearing: Int, is_missing: Bool) {
  @routes.by_bearing[bearing].walk(@routes.moves, (_, Visit { pixel, run, .. }) => {
    if run == 0 { return }
    if is_missing { @missing_steps[pixel] += 1 } else { @missing_steps[pixel] -= 1 }
  })
}

pub fn Canvas.shade(self, x: Int, y: Int) -> u16 { @cells[y * @routes.grid.stride + x].shown }

pub fn Canvas.is_stale(self, x: Int, y: Int) -> Bool {
  @missing_steps[y * @routes.grid.stride + x] > 0
}

// Calls visit(x, shade, is_stale) for the pixels left..right of a row.
pub inline fn Canvas.each_in_row(self, y: Int, left: Int, right: Int, visit: fn(Int, u16, Bool)) {
  start = y * @routes.grid.stride
  cells = @cells[start..start + right]
  missing_steps = @missing_steps[start..start + right]
  for x in left..right { visit(x, cells[x].shown, missing_steps[x] > 0) }
}

pub fn Canvas.area(self, bearing: Int) -> Area { @routes.areas[bearing] }

pub fn Canvas.table_bytes(self) -> Int { @routes.byte_count() }

// With these worked out in vectors, a step takes one lookup however many bins it reads.
simd fn find_peaks(spoke: [u16], edit peaks: [u16], longest_run: Int) {
  bins = spoke.size
  for run in 1..=longest_run {
    row = run * bins
    extend_runs(peaks[row - bins..row], spoke[run - 1..], edit peaks[row..row + bins])
  }
}

inline fn extend_runs(shorter: [u16], next: [u16], edit longer: [u16]) {
  require next.size <= shorter.size, next.size <= longer.size

  for bin in 0..next.size { longer[bin] = max(shorter[bin], next[bin]) }
}

fn sweep_cells(routes: Routes, bearing: Int, peaks: [u16], bins: Int, edit cells: [Cell]) {
  routes.by_bearing[bearing].walk(routes.moves, (_, Visit { pixel, bin, run, closes }) => {
    cells[pixel] = cells[pixel].given(peaks[run * bins + bin], closes)
  })
}

fn Cell.given(self, shade: u16, closes: Bool) -> Cell {
  spec greatest = max(@gathered, shade)

  claim result.shown == if closes { greatest } else { max(@shown, greatest) }
  claim result.gathered == if closes { shades.nothing } else { greatest }

  // Whether a step closes its pixel is too irregular for a branch.
  kept = u16(closes) -% 1
  gathered = max(@gathered, shade)
  Cell { shown: max(@shown & kept, gathered), gathered: gathered & kept }
}
