// What a caller is told about a spoke that's refused, and that it changes nothing.
import radar { Feed, Painter, Sweep }
import ./little_radar { at, coarse, feed_after_one_turn, new_feed, painter_after_turn, quiet }
import ./picture { has_stale, pixels_of }

fn painters_refusal(take painter: Painter, sweep: Sweep, readings: [u8]) -> Text {
  _ = painter.paint(sweep, readings) catch refusal { return "{refusal}" }
  "none"
}

fn feeds_refusal(take feed: Feed, angle: Int, readings: [u8]) -> Text {
  _ = feed.paint(angle, 0, readings) catch refusal { return "{refusal}" }
  "none"
}

test "a spoke with a wrong angle or length is refused, and changes nothing" {
  var feed = feed_after_one_turn()
  expect feed.paint(360, 99_999, quiet) fails :no_such_angle(360)
  expect feed.paint(-1, 99_999, quiet) fails :no_such_angle(-1)
  expect feed.paint(0, 99_999, quiet[..7]) fails :wrong_bin_count(7)
  expect pixels_of(feed.painter) == pixels_of(feed_after_one_turn().painter)
  _ = feed.paint(0, 3600, quiet)
  expect not has_stale(feed.painter)
}

test "a painter's refusal says what was wrong" {
  painter = painter_after_turn(1)
  expect painters_refusal(painter, at(2, 8), quiet) == "the radar has no bearing 8"
  expect painters_refusal(painter, at(0, 0), quiet) == "the spoke is at least a turn late"
  expect painters_refusal(painter, at(2, 0), quiet[..7])
    == "a spoke needs one reading for each bin, and this has 7"
}

test "a feed's refusal says what was wrong, and a wrong angle comes first" {
  feed = new_feed(coarse)
  expect feeds_refusal(feed, 360, quiet[..each(8, 7)]) == "the radar has no angle 360"
  expect feeds_refusal(feed, 0, quiet[..7])
    == "a spoke needs one reading for each bin, and this has 7"
}
