import ./route { Visit }
import ../tests/plain { Small }

// Walks every route, and expects each pixel to get exactly its plain bins and be closed just once,
// by the last leg that gives it any.
fn expect_plain_routes(format: Format, view: View) {
  routes = Routes(format, view)
  var is_closed = Map<(Int, Int), Bool>()
  for bearing in 0..format.bearings {
    var walked = List<(Int, Int, Int)>(), expected = List<(Int, Int, Int)>()
    var visit = routes.by_bearing[bearing].start
    for leg in routes.by_bearing[bearing].legs {
      visit = visit.next(leg, routes.moves)
      Visit { pixel, bin, run, closes } = visit
      (x, y) = (pixel % routes.grid.stride, pixel / routes.grid.stride)
      expect 0 <= x < view.size and 0 <= y < view.size and 0 <= bin < format.bins
      expect run <= routes.longest_run and (run > 0 or not closes)
      if run == 0 { continue }
      expect routes.areas[bearing].has(x, y)
      expect is_closed.get((x, y)) != true
      is_closed[(x, y)] = closes
      for each in bin..bin + run { walked.push((y, x, each)) }
    }

    for link in plain.links(format, view, bearing) {
      for bin in Int(link.first_bin)..=Int(link.last_bin) { expected.push((link.y, link.x, bin)) }
    }

    expect walked.sorted() == expected
  }

  expect is_closed.all((_, closed) => closed)
}

test "the routes give each pixel its bins" (small: Small) {
  expect_plain_routes(small.format(), small.view())
}

test "wide sectors and long runs of bins take extra legs" {
  format = Format { bearings: each(1, 3, 8), bins: each(1, 700) }
  expect_plain_routes(format, View { size: 40, radius: each(3, 30), offset_x: each(0, -19) })
}

test "a usual radar's tables take under two bytes for each reading" {
  routes = Routes(Format { bearings: 512, bins: 256 }, View { size: 256, radius: 128 })
  expect routes.byte_count() < 512 * 256 * 2
}

test "a spoke's area is a small part of the picture, even on a diagonal" {
  routes = Routes(Format { bearings: 512, bins: 256 }, View { size: 256, radius: 128 })
  for bearing in 0..512 {
    rects = routes.areas[bearing].rects()
    pixels = rects.sum(rect => Int(rect.right - rect.left) * Int(rect.bottom - rect.top))
    expect pixels < 256 * 256 / 75
  }
}

// At worst a spoke goes from corner to corner, in 16 boxes of 16 pixels by 16 and its own width.
test "a spoke's area is small in a view that's zoomed in or off center too" {
  view = each(
    View { size: 256, radius: 300, offset_x: -75, offset_y: 85 },
    View { size: 256, radius: 200, offset_y: 128 },
    View { size: 256, radius: 2000, offset_x: -450, offset_y: 350 },
  )

  for area in Routes(Format { bearings: 1024, bins: 256 }, view).areas {
    pixels = area.rects().sum(rect => Int(rect.right - rect.left) * Int(rect.bottom - rect.top))
    expect pixels <= 16 * 16 * (16 + 8)
  }
}
