import math { tau }
import random
import ../tests/plain { Few, Small }

// The columns of a box's row that are on a ring. The marks start out as an earlier row's might.
fn marked(format: Format, view: View, spacing: Spacing, box: Rect, y: u16) -> List<Int> {
  var marks = List.filled(view.size, true)
  mark(
    crossing(format, view, spacing, box),
    view,
    Rect { ..box, top: y, bottom: y + 1 },
    edit marks,
  )
  columns_of(box).filter(x => marks[x])
}

fn columns_of(box: Rect) -> List<Int> { List.filled_by(box.right - box.left, i => box.left + i) }

fn whole(view: View) -> Rect {
  Rect { left: 0, top: 0, right: u16(view.size), bottom: u16(view.size) }
}

fn any_box(view: View, edit rng: random.Rng) -> Rect {
  (left, top) = (rng.below(view.size), rng.below(view.size))
  (right, bottom) = (left + 1 + rng.below(view.size - left), top + 1 + rng.below(view.size - top))
  Rect { left: u16(left), top: u16(top), right: u16(right), bottom: u16(bottom) }
}

fn expect_plain(format: Format, view: View, spacing: Spacing, box: Rect) {
  for y in box.top..box.bottom {
    expected = columns_of(box).filter(x => plain.is_on_a_ring(format, view, spacing, x, y))
    expect marked(format, view, spacing, box, y) == expected
  }
}

test "any box has the plain rings" (small: Small, spacing: Few, seed: u32) {
  var rng = random.new(seed)
  box = each(whole(small.view()), any_box(small.view(), edit rng))
  expect_plain(small.format(), small.view(), each(spacing, 1 + spacing % 3), box)
}

test "a ring is in its place however far the view is zoomed and panned" (seed: u32) {
  var rng = random.new(seed)
  format = Format { bearings: 1, bins: 1 + rng.below(1 << rng.below(17)) }
  radius = 1 + rng.below(1 << rng.below(31))
  spacing = 1 + rng.below(format.bins) / (1 + rng.below(20))

  // The picture's center is within a pixel of one of the rings.
  distance = F64(spacing * (1 + rng.below(format.bins / spacing)) * radius) / F64(format.bins)
  angle = tau * rng.float()
  offset_x = (distance * angle.sin()).to_int_clamped()
  offset_y = (distance * angle.cos()).to_int_clamped()
  view = View { size: 6 + rng.below(2), radius, offset_x, offset_y }
  expect_plain(format, view, spacing, each(whole(view), any_box(view, edit rng)))
}

test "at the limits, a ring has the pixel on its outer edge and not the one on its inner edge" {
  format = Format { bearings: 1, bins: 65_536 }
  view = View { size: 5, radius: 1 << 30, offset_x: -(1 << 30) }
  spacing = each(1, 65_536)
  expect marked(format, view, spacing, whole(view), 2) == [2]

  // A row away, each pixel is farther by less than a billionth, which a float can't hold.
  expect marked(format, view, spacing, whole(view), 1) == [1]
}

test "the farthest view has no ring in it" {
  far = each(1 << 30, -(1 << 30))
  view = View { size: 16_384, radius: each(1, 1 << 30), offset_x: far, offset_y: far }
  format = Format { bearings: 1, bins: 65_536 }
  expect marked(format, view, 1, whole(view), each(u16(0), 16_383)).is_empty()
}

test "the antenna's own pixel is only on a ring whose radius is less than a pixel" {
  format = Format { bearings: 1, bins: 8 }
  view = View { size: 7, radius: 2 }
  expect marked(format, view, 3, whole(view), 3) == [2, 3, 4]
  expect marked(format, view, 4, whole(view), 3) == [1, 2, 4, 5]
}
