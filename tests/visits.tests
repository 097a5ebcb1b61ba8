// Reading an area visits each of its pixels once, however its boxes overlap.
import radar { Area, Format, Painter, Rect, Sweep, View }
import random
import ./picture { ViewLimits, after_a_quiet_turn, any_view }
import ./real_radar

const views = ViewLimits { max_size: 40, max_radius: 60, max_offset: 20 }

// How often each_pixel visits each pixel, row by row.
fn visits_of(painter: Painter, area: Area) -> List<Int> {
  size = painter.view.size
  var visits = List.filled(size * size, 0)
  painter.each_pixel(area, (x, y, _) => { visits[y * size + x] += 1 })
  visits
}

test "a lost turn is read as one picture" {
  set_time_limit(120s)
  var painter = after_a_quiet_turn(real_radar.format, real_radar.view)
  area = painter.advance(Sweep { turn: 1, bearing: 2047 })
  visits = visits_of(painter, area)
  expect visits.sum() == 1_048_576 and visits.max() == 1
}

test "one frame of a view that's zoomed far in repeats no pixel" {
  set_time_limit(120s)
  var painter =
    after_a_quiet_turn(real_radar.format, View { size: 1024, radius: 20_000, offset_y: 15_000 })
  area = painter.advance(Sweep { turn: 1, bearing: 13 })
  expect area.rects().sum(box => Int(box.right - box.left) * (box.bottom - box.top)) == 2_076_975
  visits = visits_of(painter, area)
  expect visits.sum() == 548_860 and visits.max() == 1
}

test "any sum of areas has each of its pixels visited once, and no other" (seed: u32) {
  var rng = random.new(seed)
  format = Format { bearings: 1 + rng.below(60), bins: 4 }
  var painter = Painter(format, any_view(edit rng, views)), area = Area.empty(), number = 0
  for _ in 0..12 {
    match rng.below(8) {
      // The area may now stick out of the picture.
      0 => painter.set_view(any_view(edit rng, views))
      1 => area.add(Area.of(any_rect(edit rng)))
      2 => area = Area.empty()
      else => {
        number += 1 + rng.below(1 + format.bearings / 4)
        to = Sweep { turn: u32(number / format.bearings), bearing: number % format.bearings }
        area.add(painter.advance(to))
      }
    }

    size = painter.view.size
    for index, count in visits_of(painter, area) {
      expect count == if area.has(index % size, index / size) { 1 } else { 0 }
    }
  }
}

// It may be inside out, or reach as far as a box can.
fn any_rect(edit rng: random.Rng) -> Rect {
  edges = List.filled_by(4, _ => if rng.below(8) == 0 { 0xffff } else { u16(rng.below(45)) })
  Rect { left: edges[0], top: edges[1], right: edges[2], bottom: edges[3] }
}
