// What someone at the screen sees when some of a feed's spokes never come.
import radar { FeedSettings, View }
import ./little_radar { fine, new_feed, paint_turn, quiet, send_fine, view }
import ./picture { has_stale }

test "spokes that are lost on both sides of north keep it stale, in any view, until both come" {
  var feed = new_feed(fine)
  send_fine(edit feed, 0, 35, lost: [30, 33])
  expect feed.painter.pixel(8, 3) == :stale
  expect feed.painter.pixel(4, 4) == :clear and feed.painter.pixel(12, 4) == :clear
  feed.set_view(View { ..view, offset_x: -2 })
  expect feed.painter.pixel(6, 3) == :stale
  _ = feed.paint(30, 3500, quiet)
  expect feed.painter.pixel(6, 3) == :stale
  _ = feed.paint(1, 3500, quiet)
  expect feed.painter.pixel(6, 3) == :clear and not has_stale(feed.painter)
}

// README.md gives this limit.
test "a lost spoke leaves no mark if its neighbors cover all of its steps" {
  var one_lost = new_feed(FeedSettings { ..fine, width: 2 })
  var two_lost = copy one_lost
  send_fine(edit one_lost, 0, 43, lost: [40])
  expect not has_stale(one_lost.painter)
  send_fine(edit two_lost, 0, 43, lost: [39, 40])
  expect two_lost.painter.pixel(13, 8) == :stale
}

test "a copy of a feed's painter knows nothing of its lost spokes" {
  var feed = new_feed(fine)
  send_fine(edit feed, 0, 43, lost: [40])
  var painter = copy feed.painter
  expect has_stale(painter)
  paint_turn(edit painter, 1 << 20, quiet)
  expect not has_stale(painter)
}
