// What someone at the screen sees when the turn count starts over.
import ./little_radar { at, boat, paint_turn, painter_after_turn, quiet }
import ./picture { has_stale, pixels_of }

test "a restarted radar's old picture goes stale, and its new spokes are painted" {
  var painter = painter_after_turn(each(500, 4_294_967_295))
  expect painter.paint(at(0, 0), quiet) fails :too_late
  expect painter.pixel(13, 8) == :echo(80)

  changed = painter.advance(at(0, 0))
  expect painter.pixel(13, 8) == :stale and painter.pixel(3, 8) == :stale
  for index, pixel in pixels_of(painter) {
    expect pixel is not :clear
    expect pixel is :outside or changed.has(index % 17, index / 17)
  }

  for bearing in 1..8 {
    expect painter.paint(at(0, bearing), if bearing == 6 { boat(60) } else { quiet }) succeeds
  }

  expect painter.pixel(13, 8) == :trail(192) and painter.pixel(3, 8) == :echo(60)
  expect painter.pixel(8, 3) == :stale

  expect painter.paint(at(0, 0), quiet) succeeds
  expect painter.pixel(8, 3) == :clear
  expect not has_stale(painter)
}

test "the count starts over only when the timer is a whole turn behind" {
  var painter = painter_after_turn(500)
  before = pixels_of(painter)
  expect painter.advance(at(500, 0)).is_empty()
  expect painter.pixel(13, 8) == :echo(80)
  expect painter.advance(at(0, 8)) fails :no_such_bearing(8)
  expect pixels_of(painter) == before

  _ = painter.advance(at(499, 7))
  expect painter.pixel(13, 8) == :stale
  expect painter.paint(at(499, 2), quiet) succeeds
  expect painter.pixel(13, 8) == :trail(255)
  expect painter.paint(at(498, 7), quiet) fails :too_late
}

test "the timer brings the count back after a wild turn number" {
  var painter = painter_after_turn(500)
  expect painter.paint(at(70_000, 5), quiet) succeeds
  expect painter.paint(at(501, 6), boat(60)) fails :too_late
  _ = painter.advance(at(501, 5))
  expect painter.paint(at(501, 6), boat(60)) succeeds
  expect painter.pixel(3, 8) == :echo(60) and painter.pixel(13, 8) == :stale
}

// README.md gives this limit.
test "a wild turn number erases trails for good" {
  var painter = painter_after_turn(0)
  paint_turn(edit painter, 1, quiet)
  expect painter.pixel(13, 8) == :trail(255)
  is_wild = each(false, true)
  if is_wild {
    _ = painter.paint(at(70_000, 0), quiet)
    _ = painter.advance(at(2, 0))
  }

  paint_turn(edit painter, 2, quiet)
  expect painter.pixel(13, 8) == if is_wild { :clear } else { :trail(192) }
}

test "a trail ages each time that the count starts over" {
  var painter = painter_after_turn(500)
  _ = painter.advance(at(300, 7))
  _ = painter.advance(at(100, 7))
  expect painter.paint(at(100, 2), quiet) succeeds
  expect painter.pixel(13, 8) == :trail(192)
}
