// The picture itself. Its claims say what each pixel holds, given the spokes that were painted.

import ./area { Area }
import ./cells { Cell, greatest_given }
import ./geometry { Format, View, belongs, sees, sees_from }
import ./peaks { Peaks }
import ./route { Route, max_legs_in_pixel }
import ./routes { Routes, is_painted_from }
import ./shades

part canvas_proofs

// What has been painted, for the proofs. The lists have an item for each bearing.
pub spec data Painted {
  latest: List<List<u16>>,
  // What the bearing had before it was last swept.
  earlier: List<List<u16>>,
  is_missing: List<Bool>,
  next_bearing: Int,
}

pub type Canvas {
  pub readonly format: Format,
  pub readonly view: View,
  routes: Routes,
  cells: List<Cell>,
  // For each pixel, how many of the legs that paint it belong to missing spokes.
  missing_legs: List<u32>,
  // Scratch space for one spoke.
  peaks: Peaks,
  pub readonly painted: ProofOnly<Painted>,
}
  where routes.grid.size == view.size,
    cells.size == routes.grid.pixel_count(),
    missing_legs.size == cells.size
  claim @routes.format == @format and @routes.view == @view
  claim @peaks.bins == @format.bins and @peaks.longest_run == @routes.longest_run
  claim @painted.fits(@format)
  claim every pixel, cell in @cells {
    is_right(
      cell, pixel, @routes.by_bearing, @painted.latest, @painted.earlier, @painted.next_bearing,
    )
  }
  claim every pixel, count in @missing_legs {
    count == legs_missing(@routes.by_bearing, @painted.is_missing, pixel, @format.bearings)
  }

pub spec fn Painted.fits(self, format: Format) -> Bool {
  @latest.size == format.bearings
    and @earlier.size == format.bearings
    and @is_missing.size == format.bearings
    and 0 <= @next_bearing < format.bearings
    and (every bearing in 0..format.bearings {
      @latest[bearing].size == format.bins and @earlier[bearing].size == format.bins
    })
    and every bearing in 0..@next_bearing, shade in @latest[bearing] { shade != shades.nothing }
}

// Outside the area, the two look the same.
pub spec fn Canvas.differs_only_in(self, other: Canvas, area: Area) -> Bool {
  @format == other.format and @view == other.view and every y in 0..@view.size, x in 0..@view.size {
    area.has(x, y)
      or (@shade(x, y) == other.shade(x, y) and @is_stale(x, y) == other.is_stale(x, y))
  }
}

// No pixel has a lower shade than it has in the other.
pub spec fn Canvas.is_as_bright_as(self, other: Canvas) -> Bool {
  @view == other.view
    and every y in 0..@view.size, x in 0..@view.size { @shade(x, y) >= other.shade(x, y) }
}

// Starts with nothing painted, and no spoke marked missing.
pub fn Canvas.new(format: Format, view: View) -> Canvas {
  claim result.format == format and result.view == view and result.painted.next_bearing == 0
  claim every is_missing in result.painted.is_missing { not is_missing }
  claim every spoke in result.painted.latest, shade in spoke { shade == shades.nothing }

  routes = Routes(format, view)
  cells =
    List.filled(routes.grid.pixel_count(), Cell { shown: shades.nothing, gathered: shades.nothing })
  missing_legs = List.filled(cells.size, u32(0))
  peaks = Peaks(format.bins, routes.longest_run)
  spec bearings = range_list(0, format.bearings)
  spec blank = bearings.map(_ => range_list(0, format.bins).map(_ => shades.nothing))
  spec painted = Painted {
    latest: blank,
    earlier: blank,
    is_missing: bearings.map(_ => false),
    next_bearing: 0,
  }

  Canvas { format, view, routes, cells, missing_legs, peaks, painted: proof_only(painted) }
}

// Paints the next spoke. Every bearing has to be swept in its turn, even if its spoke is missing.
pub fn Canvas.sweep(edit self, bearing: Int, spoke: [u16]) {
  spec was = old @painted

  proved require bearing == was.next_bearing and spoke.size == @format.bins
  proved require every shade in spoke { shade != shades.nothing }
  claim @painted == was.swept(spoke)
  claim @differs_only_in(old self, @area(bearing))

  spec before = @cells
  cells.sweep(@routes.by_bearing[bearing], @routes.moves, spoke, edit @peaks, edit @cells)
  @painted = proof_only(was.swept(spoke))
  prove every pixel, cell in @cells {
    is_right(
      cell, pixel, @routes.by_bearing, @painted.latest, @painted.earlier, @painted.next_bearing,
    )
  } by {
    sweeping_keeps_it_right(before[pixel], cell, pixel, @routes, was, spoke)
  }
}

pub spec fn Painted.swept(self, spoke: [u16]) -> Painted {
  require 0 <= @next_bearing < @latest.size, @earlier.size == @latest.size

  Painted {
    ..self,
    latest: @latest.with_item_at(@next_bearing, spoke),
    earlier: @earlier.with_item_at(@next_bearing, @latest[@next_bearing]),
    next_bearing: if @next_bearing + 1 < @latest.size { @next_bearing + 1 } else { 0 },
  }
}

// Paints a bearing that has already been swept, after its shades have risen.
pub fn Canvas.touch_up(edit self, bearing: Int, spoke: [u16], is_this_turn: Bool) {
  spec was = old @painted

  proved require 0 <= bearing < @format.bearings and spoke.size == @format.bins
  proved require is_this_turn == (bearing < was.next_bearing)
  proved require every bin, shade in spoke { shade >= was.latest[bearing][bin] }
  claim @painted == Painted { ..was, latest: was.latest.with_item_at(bearing, spoke) }
  claim @differs_only_in(old self, @area(bearing))
  claim @is_as_bright_as(old self)

  spec before = @cells
  route = @routes.by_bearing[bearing]
  cells.touch_up(route, @routes.moves, spoke, is_this_turn, edit @peaks, edit @cells)
  @painted = proof_only(Painted { ..was, latest: was.latest.with_item_at(bearing, spoke) })
  prove every pixel, cell in @cells {
    is_right(
      cell, pixel, @routes.by_bearing, @painted.latest, @painted.earlier, @painted.next_bearing,
    )
  } by {
    touching_up_keeps_it_right(before[pixel], cell, pixel, @routes, was, bearing, spoke)
  }
}

// Call this when a bearing's spoke goes missing, and again when it comes back.
pub fn Canvas.set_missing(edit self, bearing: Int, is_missing: Bool) {
  spec was = old @painted

  proved require 0 <= bearing < @format.bearings and was.is_missing[bearing] != is_missing
  claim @painted == Painted { ..was, is_missing: was.is_missing.with_item_at(bearing, is_missing) }
  claim @differs_only_in(old self, @area(bearing))
  claim @is_as_bright_as(old self)

  route = @routes.by_bearing[bearing]
  spec marks = was.is_missing.with_item_at(bearing, is_missing)
  prove every pixel, count in @missing_legs {
    cells.moved(count, route.legs_in(pixel), is_missing)
      == legs_missing(@routes.by_bearing, marks, pixel, @format.bearings)
  } by {
    one_mark_moves_the_count(@routes.by_bearing, was.is_missing, bearing, pixel, @format.bearings)
  }

  cells.count_legs(route, @routes.moves, is_missing, edit @missing_legs)
  @painted = proof_only(Painted { ..was, is_missing: marks })
}

pub fn Canvas.shade(self, x: Int, y: Int) -> u16 {
  require 0 <= x < @view.size, 0 <= y < @view.size
  spec is_unfinished = sees_from(@format, @view, @painted.next_bearing, x, y)

  claim every bearing in 0..@format.bearings, bin in 0..@format.bins {
    if belongs(@format, @view, bearing, bin, x, y) { result >= @painted.latest[bearing][bin] }
  }

  claim result == shades.nothing or any bearing in 0..@format.bearings, bin in 0..@format.bins {
    belongs(@format, @view, bearing, bin, x, y)
      and (result == @painted.latest[bearing][bin]
        or (result == @painted.earlier[bearing][bin]
          and bearing < @painted.next_bearing
          and is_unfinished))
  }

  proof @routes.paints_what_it_sees(x, y)
  @cells[@routes.grid.index(x, y)].shown
}

pub fn Canvas.is_stale(self, x: Int, y: Int) -> Bool {
  require 0 <= x < @view.size, 0 <= y < @view.size
  claim result == any bearing in 0..@format.bearings {
    @painted.is_missing[bearing] and sees(@format, @view, bearing, x, y)
  }

  proof @routes.paints_what_it_sees(x, y)
  @missing_legs[@routes.grid.index(x, y)] > 0
}

// One row's pixels, for reading many of them quickly.
pub data Row { cells: [Cell], missing_legs: [u32] }

pub inline fn Canvas.row(self, y: Int, width: Int) -> Row {
  require 0 <= y < @view.size, 0 <= width <= @view.size
  claim result.cells.size == width and result.missing_legs.size == width
  claim every x in 0..width {
    result.cells[x].shown == @shade(x, y) and (result.missing_legs[x] > 0) == @is_stale(x, y)
  }

  start = @routes.grid.index(0, y)
  Row { cells: @cells[start..start + width], missing_legs: @missing_legs[start..start + width] }
}

// Covers every pixel that the bearing paints.
pub fn Canvas.area(self, bearing: Int) -> Area {
  require 0 <= bearing < @format.bearings

  @routes.areas[bearing]
}

pub fn Canvas.table_bytes(self) -> Int { @routes.byte_count() }

pub proof fn Canvas.has_no_hole(self, x: Int, y: Int) {
  require 0 <= x < @view.size, 0 <= y < @view.size
  claim if @view.has_in_range(x, y) { sees_from(@format, @view, 0, x, y) }

  @routes.paints_what_it_sees(x, y)
}
