// The tables that say which pixels a spoke paints, and from which bins. Each bearing has a route
// that winds outward through its pixels, and an area that covers them.

import ./area { Area, Rect, band_count }
import ./geometry { Format, Link, View }
import ./grid { Grid }
import ./route { Moves, Route, Run, max_legs_in_pixel }

pub type Routes {
  pub readonly format: Format,
  pub readonly view: View,
  pub readonly grid: Grid,
  // The longest run of any leg.
  pub readonly longest_run: Run,
  pub readonly moves: Moves,
  pub readonly by_bearing: List<Route>,
  pub readonly areas: List<Area>,
} where grid.size == view.size, by_bearing.size == format.bearings, areas.size == format.bearings
  claim @moves.grid == @grid and @longest_run <= @format.bins
  claim every bearing, route in @by_bearing {
    route.longest_run <= @longest_run and is_sound(route, @areas[bearing], @format, @grid)
  }
  // A pixel is closed by the last bearing that paints it.
  claim every bearing in 0..@by_bearing.size { closes_last(@by_bearing, bearing) }
  // Each pixel gets just the readings that geometry linked it to.
  claim every bearing in 0..@by_bearing.size, y in 0..@grid.size, x in 0..@grid.size, bin in 0..@format.bins {
    @by_bearing[bearing].gives(@grid.index(x, y), bin)
      == geometry.belongs(@format, @view, bearing, bin, x, y)
  }
  // There are no holes.
  claim every x: Int, y: Int {
    if @view.has_in_range(x, y) { is_painted_from(@by_bearing, 0, @grid.index(x, y)) }
  }

// This bearing or a later one paints the pixel.
pub spec fn is_painted_from(routes: [Route], first: Int, pixel: Int) -> Bool {
  any bearing in 0..routes.size { bearing >= first and routes[bearing].paints(pixel) }
}

spec fn closes_last(routes: [Route], bearing: Int) -> Bool {
  require 0 <= bearing < routes.size

  every pixel: Int {
    routes[bearing].closes(pixel)
      == (routes[bearing].paints(pixel) and not is_painted_from(routes, bearing + 1, pixel))
  }
}

spec fn is_sound(route: Route, area: Area, format: Format, grid: Grid) -> Bool {
  route.grid == grid
    and route.bins == format.bins
    and (every pixel: Int { route.legs_in(pixel) <= max_legs_in_pixel })
    and every pixel: Int {
      if route.paints(pixel) { area.has(grid.column(pixel), grid.row(pixel)) }
    }
}

// The route gives each pixel its link's bins, and nothing else.
spec fn follows(route: Route, links: [Link], grid: Grid) -> Bool {
  (every pixel in 0..grid.pixel_count() {
    route.paints(pixel) == geometry.has_pixel(links, grid.column(pixel), grid.row(pixel))
  })
    and every pixel in 0..grid.pixel_count(), bin in 0..route.bins {
      route.gives(pixel, bin) == geometry.has_bin(links, grid.column(pixel), grid.row(pixel), bin)
    }
}

pub fn Routes.new(format: Format, view: View) -> Routes {
  claim result.format == format and result.view == view

  grid = Grid(view.size)
  var links = geometry.links_by_bearing(format, view)
  spec all_links = links
  var by_bearing = List.filled_by(format.bearings, _ => Route(grid, format.bins, []))
  var areas = List.filled(format.bearings, Area.empty())
  var longest_run: Run = 0

  // Going backward through the turn, the first bearing to reach a pixel is the one that closes it.
  var is_closed = List.filled(grid.pixel_count(), false)
  for bearing in reverse 0..format.bearings {
    invariant links.size == format.bearings
      and every left in 0..bearing { links[left] == all_links[left] }
    invariant every done in bearing..format.bearings {
      by_bearing[done].longest_run <= longest_run
        and is_sound(by_bearing[done], areas[done], format, grid)
        and follows(by_bearing[done], all_links[done], grid)
    }

    invariant every done in bearing..format.bearings { closes_last(by_bearing, done) }
    invariant every pixel in 0..is_closed.size {
      is_closed[pixel] == is_painted_from(by_bearing, bearing, pixel)
    }

    var spoke = replace(edit links[bearing], [])
    sort_outward(edit spoke, format, view, bearing)
    (route, area) = route_through(spoke, format, view, grid, edit is_closed)
    longest_run = max(longest_run, route.longest_run)
    by_bearing[bearing] = route
    areas[bearing] = area
  }

  Routes { format, view, grid, longest_run, moves: Moves(grid), by_bearing, areas }
}

// The bytes in the legs, and in each route's start and area.
pub fn Routes.byte_count(self) -> Int {
  var total: Size = 0
  for route in @by_bearing {
    total = Size.of(total + 2 * route.legs.size + 3 * 8 + band_count * 8)
      else panic("the tables fit in memory")
  }

  total
}

// Orders the links by rows or columns, away from the antenna, and to and fro within each.
fn sort_outward(edit links: [Link], format: Format, view: View, bearing: Int) {
  require 0 <= bearing < format.bearings
  claim if geometry.are_valid(old links, format, view) { geometry.are_valid(links, format, view) }
  claim every x: Int, y: Int {
    geometry.has_pixel(links, x, y) == geometry.has_pixel(old links, x, y)
  }

  claim every x: Int, y: Int, bin: Int {
    geometry.has_bin(links, x, y, bin) == geometry.has_bin(old links, x, y, bin)
  }

  nearest_quarter = (8 * bearing / format.bearings + 1) / 2 % 4
  links.sort_by_int(link => {
    (x, y) = (Int(link.x), Int(link.y))
    (along, across) = match nearest_quarter {
      0 => (-y, x)
      1 => (x, y)
      2 => (y, x)
      else => (-x, y)
    }

    along * 65_536 + if along % 2 == 0 { across } else { -across }
  })
}

fn route_through(
  links: [Link],
  format: Format,
  view: View,
  grid: Grid,
  edit is_closed: [Bool],
) -> (Route, Area) {
  require is_closed.size == grid.pixel_count(), grid.size == view.size
  proved require geometry.are_valid(links, format, view)
  claim is_sound(result.0, result.1, format, grid) and follows(result.0, links, grid)
  claim closes_the_rest(result.0, old is_closed, is_closed)

  var route = Route(grid, format.bins, links), area = Area.empty()
  for index, link in links {
    invariant is_sound(route, area, format, grid) and follows(route, links[..index], grid)

    // No pixel comes twice, so the route never finds one that it closed itself.
    invariant closes_the_rest(route, old is_closed, is_closed)

    route.add(link, not replace(edit is_closed[grid.index(link.x, link.y)], true))
    pixel = Rect { left: link.x, top: link.y, right: link.x + 1, bottom: link.y + 1 }
    area.include(index * band_count / links.size, pixel)
  }

  (route, area)
}

// The route closes those of its pixels that weren't closed already.
spec fn closes_the_rest(route: Route, was_closed: [Bool], is_closed: [Bool]) -> Bool {
  was_closed.size == is_closed.size and every pixel in 0..is_closed.size {
    route.closes(pixel) == (route.paints(pixel) and not was_closed[pixel])
      and is_closed[pixel] == (route.paints(pixel) or was_closed[pixel])
  }
}

pub proof fn Routes.paints_what_it_sees(self, x: Int, y: Int) {
  require 0 <= x < @grid.size, 0 <= y < @grid.size
  claim every bearing, route in @by_bearing {
    route.paints(@grid.index(x, y)) == geometry.sees(@format, @view, bearing, x, y)
  } by {
    route.paints_what_it_gives(@grid.index(x, y))
  }
}
