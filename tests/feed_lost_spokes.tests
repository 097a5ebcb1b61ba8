// What someone at the screen sees when some of a feed's spokes never come.
import radar { FeedSettings, View }
import ./little_radar { boat, fine, new_feed, paint_turn, quiet, send_fine, view }
import ./picture { has_stale, pixels_of }

test "a lost spoke's bearing is stale until its step is seen, though other spokes cover it" {
  var feed = new_feed(fine)
  send_fine(edit feed, 0, 43, lost: [40])
  expect feed.painter.pixel(13, 8) == :stale
  expect feed.painter.pixel(12, 4) == :clear and feed.painter.pixel(12, 12) == :clear
  send_fine(edit feed, 44, 71)
  expect feed.painter.pixel(13, 8) == :stale
  send_fine(edit feed, 72, 72)
  expect not has_stale(feed.painter)
}

test "a lost spoke that's halfway between two bearings marks the clockwise one" {
  var feed = new_feed(fine)
  send_fine(edit feed, 0, 43, lost: [42])
  expect feed.painter.pixel(12, 12) == :stale and feed.painter.pixel(13, 8) == :clear
}

test "a boat beside lost spokes is a stale echo until all of them have come" {
  var feed = new_feed(fine)
  send_fine(edit feed, 0, 38)
  _ = feed.paint(9, 4100, boat(80))
  send_fine(edit feed, 42, 43)
  expect feed.painter.pixel(13, 8) == :stale_echo(80)
  _ = feed.paint(7, 4300, quiet)
  expect feed.painter.pixel(13, 8) == :stale_echo(80)
  _ = feed.paint(8, 4300, quiet)
  expect feed.painter.pixel(13, 8) == :echo(80) and not has_stale(feed.painter)
}

test "spokes that are lost on both sides of north keep it stale, in any view, until both come" {
  var feed = new_feed(fine)
  send_fine(edit feed, 0, 35, lost: [30, 33])
  expect feed.painter.pixel(8, 3) == :stale
  expect feed.painter.pixel(4, 4) == :clear and feed.painter.pixel(12, 4) == :clear
  feed.set_view(View { ..view, offset_x: -2 })
  expect feed.painter.pixel(6, 3) == :stale
  _ = feed.paint(30, 3500, quiet)
  expect feed.painter.pixel(6, 3) == :stale
  _ = feed.paint(1, 3500, quiet)
  expect feed.painter.pixel(6, 3) == :clear and not has_stale(feed.painter)
}

test "every other spoke is only enough if they're two steps wide" {
  var thin = new_feed(fine), wide = new_feed(FeedSettings { ..fine, width: 2 })
  for number in 0..=62 by 2 {
    send_fine(edit thin, number, number)
    send_fine(edit wide, number, number)
  }

  expect pixels_of(thin.painter).all(pixel => pixel is :stale | :outside)
  expect not has_stale(wide.painter)
}

// README.md gives this limit.
test "a lost spoke leaves no mark if its neighbors cover all of its steps" {
  var one_lost = new_feed(FeedSettings { ..fine, width: 2 })
  var two_lost = copy one_lost
  send_fine(edit one_lost, 0, 43, lost: [40])
  expect not has_stale(one_lost.painter)
  send_fine(edit two_lost, 0, 43, lost: [39, 40])
  expect two_lost.painter.pixel(13, 8) == :stale
}

test "a copy of a feed's painter knows nothing of its lost spokes" {
  var feed = new_feed(fine)
  send_fine(edit feed, 0, 43, lost: [40])
  var painter = copy feed.painter
  expect has_stale(painter)
  paint_turn(edit painter, 1 << 20, quiet)
  expect not has_stale(painter)
}
