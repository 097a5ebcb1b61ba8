// What someone at the screen sees when a painter's timer runs ahead of its spokes.
import ./little_radar { at, boat, painter_after_turn, quiet }
import ./picture { pixels_of }

test "a paused radar's refused spoke is painted once the timer is set back to it" {
  var painter = painter_after_turn(500)
  _ = painter.advance(at(503, 4))
  expect painter.paint(at(501, 6), boat(60)) fails :too_late
  _ = painter.advance(at(501, 6))
  expect painter.paint(at(501, 6), boat(60)) succeeds
  expect painter.pixel(3, 8) == :echo(60) and painter.pixel(13, 8) == :stale
}

// README.md gives this limit, its signs and this way to recover.
test "a timer that's ahead by under a turn hides boats with no refusal, until it's set back" {
  var painter = painter_after_turn(0), shown = 0
  ahead = each(1..8)
  for number in 8..40 {
    readings = if number % 8 == 2 { boat(80) } else { quiet }
    expect painter.paint(at(number / 8, number % 8), readings) succeeds
    timer = if number < 32 { number + ahead } else { number }
    _ = painter.advance(at(timer / 8, timer % 8))
    if 16 <= number < 24 and painter.pixel(13, 8) == :echo(80) { shown += 1 }
    if number < 32 { expect pixels_of(painter).has(:stale) }
  }

  expect shown == 8 - ahead
  expect painter.pixel(13, 8) == :echo(80) and not pixels_of(painter).has(:stale)
}
