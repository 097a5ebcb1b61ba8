// Reading an area visits each of its pixels once, however its boxes overlap.
import radar { Area, Format, Painter, Sweep, View }

// How often each_pixel visits each pixel, row by row.
fn visits_of(painter: Painter, area: Area) -> List<Int> {
  size = painter.view.size
  var visits = List.filled(size * size, 0)
  painter.each_pixel(area, (x, y, _) => { visits[y * size + x] += 1 })
  visits
}

fn after_a_turn(view: View) -> Painter {
  var painter = Painter(Format { bearings: 2048, bins: 1024 }, view)
  quiet = List.filled(1024, u8(0))
  for bearing in 0..2048 { _ = painter.paint(Sweep { turn: 0, bearing }, quiet) }
  painter
}

test "a lost turn is read as one picture" {
  set_time_limit(120s)
  var painter = after_a_turn(View { size: 1024, radius: 512 })
  area = painter.advance(Sweep { turn: 1, bearing: 2047 })
  visits = visits_of(painter, area)
  expect visits.sum() == 1_048_576 and visits.max() == 1
}

test "one frame of a view that's zoomed far in repeats no pixel" {
  set_time_limit(120s)
  var painter = after_a_turn(View { size: 1024, radius: 20_000, offset_y: 15_000 })
  area = painter.advance(Sweep { turn: 1, bearing: 13 })
  expect area.rects().sum(box => Int(box.right - box.left) * (box.bottom - box.top)) == 2_076_975
  visits = visits_of(painter, area)
  expect visits.sum() == 548_860 and visits.max() == 1
}
