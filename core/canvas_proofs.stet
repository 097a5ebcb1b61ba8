// What ties a canvas's cells to its spokes, and why each change keeps that true.
part of canvas

// The cell shows the greatest shade of its latest spokes, or of the turn before if this turn hasn't
// finished with it. Until then it gathers this turn's.
spec fn is_right(
  cell: Cell,
  pixel: Int,
  routes: [Route],
  latest: [List<u16>],
  earlier: [List<u16>],
  next: Int,
) -> Bool {
  require latest.size == routes.size, earlier.size == routes.size, 0 <= next <= routes.size

  gathering = if is_painted_from(routes, next, pixel) { next } else { 0 }
  is_at_least(cell.shown, pixel, routes, latest, routes.size)
    and is_at_least(cell.gathered, pixel, routes, latest, gathering)
    and is_from(cell.gathered, pixel, routes, latest, gathering)
    and (is_from(cell.shown, pixel, routes, latest, routes.size)
      or is_from(cell.shown, pixel, routes, earlier, gathering))
}

// None of the first count spokes gives the pixel a greater shade.
spec fn is_at_least(
  shade: Int,
  pixel: Int,
  routes: [Route],
  spokes: [List<u16>],
  count: Int,
) -> Bool {
  require count <= routes.size, count <= spokes.size

  every bearing in 0..count {
    greatest_given(routes[bearing], spokes[bearing], pixel) <= shade
  }
}

// The shade is nothing, or one of the first count spokes gives it to the pixel.
spec fn is_from(shade: Int, pixel: Int, routes: [Route], spokes: [List<u16>], count: Int) -> Bool {
  require count <= routes.size, count <= spokes.size

  shade == shades.nothing or any bearing in 0..count {
    greatest_given(routes[bearing], spokes[bearing], pixel) == shade
  }
}

// How many legs paint the pixel for those of the first count spokes that are missing.
spec fn legs_missing(routes: [Route], is_missing: [Bool], pixel: Int, count: Int) -> Int {
  require 0 <= count <= routes.size, count <= is_missing.size
  claim result >= 0
  claim (result > 0)
    == any bearing in 0..count { is_missing[bearing] and routes[bearing].paints(pixel) }
  claim if every route in routes { route.legs_in(pixel) <= max_legs_in_pixel } {
    result <= count * max_legs_in_pixel
  }

  if count == 0 { return 0 }
  last = if is_missing[count - 1] { routes[count - 1].legs_in(pixel) } else { 0 }
  legs_missing(routes, is_missing, pixel, count - 1) + last
}

proof fn sweeping_keeps_it_right(
  before: Cell,
  after: Cell,
  pixel: Int,
  routes: Routes,
  was: Painted,
  spoke: [u16],
) {
  require was.fits(routes.format)

  spec route = routes.by_bearing[was.next_bearing]
  spec now = was.swept(spoke)

  require is_right(before, pixel, routes.by_bearing, was.latest, was.earlier, was.next_bearing)
  require after.is_swept(before, greatest_given(route, spoke, pixel), route.closes(pixel))

  claim is_right(after, pixel, routes.by_bearing, now.latest, now.earlier, now.next_bearing)

  cases route.paints(pixel), route.closes(pixel)
}

proof fn touching_up_keeps_it_right(
  before: Cell,
  after: Cell,
  pixel: Int,
  routes: Routes,
  was: Painted,
  bearing: Int,
  spoke: [u16],
) {
  require was.fits(routes.format),
    0 <= bearing < routes.format.bearings,
    spoke.size == routes.format.bins

  spec route = routes.by_bearing[bearing]

  require every bin, shade in spoke { shade >= was.latest[bearing][bin] }
  require is_right(before, pixel, routes.by_bearing, was.latest, was.earlier, was.next_bearing)
  require after.is_raised(
    before,
    greatest_given(route, spoke, pixel),
    bearing < was.next_bearing and before.gathered != shades.nothing,
  )

  claim is_right(
    after,
    pixel,
    routes.by_bearing,
    was.latest.with_item_at(bearing, spoke),
    was.earlier,
    was.next_bearing,
  )
}

proof fn one_mark_moves_the_count(
  routes: [Route],
  marks: [Bool],
  bearing: Int,
  pixel: Int,
  count: Int,
) {
  require 0 <= count <= routes.size, marks.size == routes.size, 0 <= bearing < routes.size

  spec before = legs_missing(routes, marks, pixel, count)
  spec legs = if bearing < count { routes[bearing].legs_in(pixel) } else { 0 }

  claim legs_missing(routes, marks.with_item_at(bearing, not marks[bearing]), pixel, count)
    == cells.moved(before, legs, not marks[bearing])
}
