// Reading an area visits each of its pixels once, however its boxes overlap.
import radar { Area, Format, Painter, Rect, Sweep, View }
import random

// How often each_pixel visits each pixel, row by row.
fn visits_of(painter: Painter, area: Area) -> List<Int> {
  size = painter.view.size
  var visits = List.filled(size * size, 0)
  painter.each_pixel(area, (x, y, _) => { visits[y * size + x] += 1 })
  visits
}

fn after_a_turn(view: View) -> Painter {
  var painter = Painter(Format { bearings: 2048, bins: 1024 }, view)
  quiet = List.filled(1024, u8(0))
  for bearing in 0..2048 { _ = painter.paint(Sweep { turn: 0, bearing }, quiet) }
  painter
}

test "a lost turn is read as one picture" {
  set_time_limit(120s)
  var painter = after_a_turn(View { size: 1024, radius: 512 })
  area = painter.advance(Sweep { turn: 1, bearing: 2047 })
  visits = visits_of(painter, area)
  expect visits.sum() == 1_048_576 and visits.max() == 1
}

test "one frame of a view that's zoomed far in repeats no pixel" {
  set_time_limit(120s)
  var painter = after_a_turn(View { size: 1024, radius: 20_000, offset_y: 15_000 })
  area = painter.advance(Sweep { turn: 1, bearing: 13 })
  expect area.rects().sum(box => Int(box.right - box.left) * (box.bottom - box.top)) == 2_076_975
  visits = visits_of(painter, area)
  expect visits.sum() == 548_860 and visits.max() == 1
}

test "any sum of areas has each of its pixels visited once, and no other" (seed: u32) {
  var rng = random.new(seed)
  format = Format { bearings: 1 + rng.below(60), bins: 4 }
  var painter = Painter(format, any_view(edit rng)), area = Area.empty(), number = 0
  for _ in 0..12 {
    match rng.below(8) {
      0 => painter.set_view(any_view(edit rng))  // The area may now stick out of the picture.
      1 => area.add(Area.of(any_rect(edit rng)))
      2 => area = Area.empty()
      else => {
        number += 1 + rng.below(1 + format.bearings / 4)
        to = Sweep { turn: u32(number / format.bearings), bearing: number % format.bearings }
        area.add(painter.advance(to))
      }
    }

    size = painter.view.size
    for index, count in visits_of(painter, area) {
      expect count == if area.has(index % size, index / size) { 1 } else { 0 }
    }
  }
}

fn any_view(edit rng: random.Rng) -> View {
  View {
    size: 1 + rng.below(40),
    radius: 1 + rng.below(60),
    offset_x: rng.below(41) - 20,
    offset_y: rng.below(41) - 20,
  }
}

// It may be inside out, or reach as far as a box can.
fn any_rect(edit rng: random.Rng) -> Rect {
  edges = List.filled_by(4, _ => if rng.below(8) == 0 { 0xffff } else { u16(rng.below(45)) })
  Rect { left: edges[0], top: edges[1], right: edges[2], bottom: edges[3] }
}
