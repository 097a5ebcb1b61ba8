// What someone at the screen sees when a feed's radar falls silent, jams or has its clock set back.
import radar { Feed, FeedSettings, Pixel, Style }
import ./little_radar {
  boat, coarse, feed_after_one_turn, format, new_feed, quiet, send_coarse_turn, view,
}
import ./picture { has_stale, pixels_of }

test "a tick before the first spoke does nothing" {
  var feed = new_feed(coarse)
  expect feed.tick(99_999).is_empty()
  expect pixels_of(feed.painter) == pixels_of(new_feed(coarse).painter)
  send_coarse_turn(edit feed, 100_000, boat(80))
  expect pixels_of(feed.painter) == pixels_of(feed_after_one_turn().painter)
}

test "a tick marks a spoke missing once its grace is over, and a late spoke fills the gap" {
  var feed = feed_after_one_turn()
  expect feed.tick(3799).is_empty()
  expect feed.tick(3800).has(8, 3)
  expect feed.painter.pixel(8, 3) == :stale and feed.painter.pixel(13, 8) == :echo(80)
  _ = feed.paint(0, 3810, quiet)
  expect not has_stale(feed.painter)
}

test "a silent radar's whole picture goes stale" {
  var feed = feed_after_one_turn()
  _ = feed.tick(6949)
  expect feed.painter.pixel(4, 4) == :clear
  _ = feed.tick(6950)
  expect pixels_of(feed.painter).all(pixel => pixel is :stale | :outside)
}

test "a jammed antenna can't keep the picture fresh" {
  var feed = feed_after_one_turn()
  for time in 3250..=4950 by 100 { _ = feed.paint(315, time, quiet) }
  expect feed.painter.pixel(13, 8) == :echo(80)
  _ = feed.paint(315, 5050, quiet)
  expect feed.painter.pixel(13, 8) == :stale and feed.painter.pixel(3, 8) == :stale
  expect feed.painter.pixel(4, 4) == :clear
}

test "a grace of many turns doesn't start the count over" {
  var feed = new_feed(FeedSettings { ..coarse, grace: 60_000 })
  send_coarse_turn(edit feed, 0, boat(80))
  expect feed.tick(3150).is_empty() and feed.tick(63_599).is_empty() and not has_stale(feed.painter)
  _ = feed.tick(63_600)
  expect feed.painter.pixel(8, 3) == :stale and feed.painter.pixel(13, 8) == :echo(80)
}

test "a clock that's set back runs on from there, and a refused spoke doesn't set it" {
  var feed = feed_after_one_turn()
  expect feed.paint(360, 99_999, quiet) fails :no_such_angle(360)
  expect feed.paint(0, 99_999, quiet[..7]) fails :wrong_bin_count(7)
  for time in [0, 649] {
    _ = feed.tick(time)
    expect pixels_of(feed.painter) == pixels_of(feed_after_one_turn().painter)
  }

  _ = feed.tick(650)
  expect feed.painter.pixel(8, 3) == :stale and feed.painter.pixel(13, 8) == :echo(80)
}

test "a silence of more turns than a painter can count leaves no trace" {
  var feed = feed_after_one_turn()
  _ = feed.tick(9_000_000_000_000_000)
  send_coarse_turn(edit feed, 9_000_000_000_000_000, quiet)
  expect pixels_of(feed.painter).all(pixel => pixel is :clear | :outside)
}

// The silences add up to more milliseconds than an Int holds.
test "the feed never runs out of turns or time" {
  var feed = feed_after_one_turn()
  has_spokes = each(false, true)
  for _ in 0..1100 {
    _ = feed.tick(0)
    _ = if has_spokes { feed.paint(0, 1 << 53, boat(60)) } else { feed.tick(1 << 53) }
    expect feed.painter.pixel(8, 3) == if has_spokes { :echo(60) } else { :stale }
  }

  send_coarse_turn(edit feed, 0, boat(80))
  expect not has_stale(feed.painter) and feed.painter.pixel(13, 8) == :echo(80)
}

test "the longest trail lasts exactly its turns through a silence" {
  (turns, expected) = each((65_000, Pixel.trail(1)), (65_001, Pixel.clear), (1 << 32, Pixel.clear))
  var feed = Feed(format, view, coarse, Style { trail_turns: 65_000 })
  send_coarse_turn(edit feed, 0, boat(80))
  if each(false, true) { _ = feed.tick(3600 * turns) }
  send_coarse_turn(edit feed, 3600 * turns, quiet)
  expect feed.painter.pixel(13, 8) == expected
}
