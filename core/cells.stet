// The loops that follow one route through the picture's pixels.

import ./peaks { Peaks, greatest_in }
import ./route { Moves, Route, Visit }
import ./shades

// gathered is the greatest shade that the pixel has been given in this turn. What's shown can only
// rise until the turn's last spoke through the pixel, and then falls to what was gathered. So a
// spoke never wipes out an echo that its neighbor has just painted, even across bearing 0.
pub data Cell { shown: u16, gathered: u16 }

// The greatest of the spoke's shades that the route gives to the pixel.
pub spec fn greatest_given(route: Route, spoke: [u16], pixel: Int) -> Int {
  opaque

  claim 0 <= result <= 0xffff
  claim every bin in 0..spoke.size {
    if route.gives(pixel, bin) { spoke[bin] <= result }
  }

  claim result == 0 or any bin in 0..spoke.size { route.gives(pixel, bin) and spoke[bin] == result }

  greatest_so_far(route.visits, route.visits.size, spoke, pixel)
}

spec fn greatest_so_far(visits: [Visit], count: Int, spoke: [u16], pixel: Int) -> Int {
  require 0 <= count <= visits.size
  claim 0 <= result <= 0xffff
  claim every i in 0..count {
    if visits[i].pixel == pixel { greatest_in(spoke, visits[i].bin, visits[i].run) <= result }
  }

  claim result == 0 or any i in 0..count {
    visits[i].pixel == pixel and greatest_in(spoke, visits[i].bin, visits[i].run) == result
  }

  if count == 0 { return shades.nothing }
  (earlier, visit) = (greatest_so_far(visits, count - 1, spoke, pixel), visits[count - 1])
  if visit.pixel == pixel {
    max(earlier, greatest_in(spoke, visit.bin, visit.run))
  } else {
    earlier
  }
}

// The route was made for these tables, and for a picture of this many pixels.
pub spec fn can_follow(route: Route, moves: Moves, peaks: Peaks, pixel_count: Int) -> Bool {
  route.grid == moves.grid
    and route.grid.pixel_count() == pixel_count
    and route.bins == peaks.bins
    and route.longest_run <= peaks.longest_run <= peaks.bins
}

// Paints a spoke as the antenna passes it.
pub fn sweep(route: Route, moves: Moves, spoke: [u16], edit peaks: Peaks, edit cells: [Cell]) {
  proved require can_follow(route, moves, peaks, cells.size) and spoke.size == route.bins
  proved require every cell in cells { cell.gathered <= cell.shown }
  claim every pixel, cell in cells {
    cell.is_swept((old cells)[pixel], greatest_given(route, spoke, pixel), route.closes(pixel))
  }

  peaks.find(spoke)
  var visit = route.start
  for done, leg in route.legs {
    invariant visit == route.visit_before(done)
    invariant every pixel, cell in cells {
      cell.is_swept(
        (old cells)[pixel],
        greatest_so_far(route.visits, done, spoke, pixel),
        any i in 0..done { route.visits[i].pixel == pixel and route.visits[i].closes },
      )
    }

    visit = visit.next(leg, moves)
    prove visit == route.visits[done]
    cells[visit.pixel] = cells[visit.pixel].given(peaks.get(visit.bin, visit.run), visit.closes)
  }
}

pub spec fn Cell.is_swept(self, was: Cell, shade: Int, closes: Bool) -> Bool {
  if closes {
    @shown == max(Int(was.gathered), shade) and @gathered == shades.nothing
  } else {
    @is_raised(was, shade, true)
  }
}

// Paints a spoke that the antenna has already passed. It counts toward what its pixels are
// gathering only if it's part of the turn that's under way.
pub fn touch_up(
  route: Route,
  moves: Moves,
  spoke: [u16],
  is_this_turn: Bool,
  edit peaks: Peaks,
  edit cells: [Cell],
) {
  proved require can_follow(route, moves, peaks, cells.size) and spoke.size == route.bins
  claim every pixel, was in old cells {
    cells[pixel].is_raised(
      was,
      greatest_given(route, spoke, pixel),
      is_this_turn and was.gathered != shades.nothing,
    )
  }

  peaks.find(spoke)
  var visit = route.start
  for done, leg in route.legs {
    invariant visit == route.visit_before(done)
    invariant every pixel, was in old cells {
      cells[pixel].is_raised(
        was,
        greatest_so_far(route.visits, done, spoke, pixel),
        is_this_turn and was.gathered != shades.nothing,
      )
    }

    visit = visit.next(leg, moves)
    prove visit == route.visits[done]
    peak = peaks.get(visit.bin, visit.run)
    edit cell = cells[visit.pixel]
    cell.shown = max(cell.shown, peak)
    is_closed = cell.gathered == shades.nothing
    if is_this_turn and not is_closed { cell.gathered = max(cell.gathered, peak) }
  }
}

pub spec fn Cell.is_raised(self, was: Cell, shade: Int, gathers: Bool) -> Bool {
  @shown == max(Int(was.shown), shade)
    and @gathered == if gathers { max(Int(was.gathered), shade) } else { was.gathered }
}

// Adds the legs that paint each pixel to its count, or takes them away again.
pub fn count_legs(route: Route, moves: Moves, adds: Bool, edit counts: [u32]) {
  proved require route.grid == moves.grid and route.grid.pixel_count() == counts.size
  proved require every pixel, count in counts {
    0 <= moved(count, route.legs_in(pixel), adds) <= 0xffff_ffff
  }

  claim every pixel, count in counts {
    count == moved((old counts)[pixel], route.legs_in(pixel), adds)
  }

  var visit = route.start
  for done, leg in route.legs {
    invariant visit == route.visit_before(done)
    invariant every pixel, count in counts {
      count
        == moved((old counts)[pixel], route.visits[..done].count(each => each.paints(pixel)), adds)
    }

    visit = visit.next(leg, moves)
    if visit.run == 0 { continue }
    if adds { counts[visit.pixel] += 1 } else { counts[visit.pixel] -= 1 }
  }
}

pub spec fn moved(count: Int, legs: Int, adds: Bool) -> Int {
  if adds { count + legs } else { count - legs }
}

fn Cell.given(self, shade: u16, closes: Bool) -> Cell {
  spec greatest = max(@gathered, shade)

  claim result.shown == if closes { greatest } else { max(@shown, greatest) }
  claim result.gathered == if closes { shades.nothing } else { greatest }

  // Whether a leg closes its pixel is too irregular for a branch.
  kept = u16(closes) -% 1
  gathered = max(@gathered, shade)
  Cell { shown: max(@shown & kept, gathered), gathered: gathered & kept }
}
