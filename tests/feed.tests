// What someone at the screen sees when a feed paints a real radar's spokes.
import radar { Feed, FeedSettings, Pixel, Style, View }
import ./little_radar {
  boat, coarse, feed_after_one_turn, fine, format, new_feed, quiet, send_coarse_turn, send_fine,
  view,
}
import ./picture { has_stale, pixels_of }
import ./real_radar { boat_strength }

test "a turn of spokes leaves nothing stale, and the next turn leaves a trail" {
  var feed = feed_after_one_turn()
  expect not has_stale(feed.painter) and feed.painter.pixel(13, 8) == :echo(80)
  for index in 0..3 { _ = feed.paint(45 * index, 3600 + 450 * index, quiet) }
  expect not has_stale(feed.painter) and feed.painter.pixel(13, 8) == :trail(255)
}

test "a spoke that's a little behind belongs to the same turn" {
  var feed = feed_after_one_turn()
  _ = feed.paint(270, 3160, boat(60))
  expect feed.painter.pixel(3, 8) == :echo(60) and feed.painter.pixel(13, 8) == :echo(80)
  expect not has_stale(feed.painter)
}

test "the same angle a turn later leaves a stale gap" {
  var feed = feed_after_one_turn()
  _ = feed.paint(270, 6300, boat(60))
  expect feed.painter.pixel(3, 8) == :echo(60) and feed.painter.pixel(13, 8) == :stale
}

test "a spoke is late up to half a turn, and at just half it's the next turn's" {
  // After one jump, another is believed.
  var late = feed_after_one_turn()
  _ = late.paint(90, 3150, quiet)
  var tied = copy late
  _ = late.paint(136, 3150, quiet)
  expect not has_stale(late.painter)
  _ = tied.paint(135, 3150, quiet)
  expect tied.painter.pixel(8, 3) == :stale and tied.painter.pixel(13, 8) == :stale
}

test "a wide spoke covers its clockwise edge, and not the other" {
  var feed = new_feed(FeedSettings { ..coarse, north: 90, width: 90 })
  _ = feed.paint(90, 0, boat(60))
  expect feed.painter.pixel(8, 3) == :echo(60) and feed.painter.pixel(12, 4) == :echo(60)
  expect feed.painter.pixel(4, 4) == :stale
}

test "the first spoke may lie across north" {
  var feed = new_feed(FeedSettings { ..coarse, north: 90, width: 90 })
  _ = feed.paint(80, 0, boat(60))
  expect feed.painter.pixel(4, 4) == :echo(60) and feed.painter.pixel(8, 3) == :echo(60)
  expect feed.painter.pixel(12, 4) == :stale
}

test "thin spokes share their nearest bearing, and the strongest wins" {
  var feed = new_feed(FeedSettings { ..coarse, width: 1 })
  _ = feed.paint(80, 0, boat(90))
  _ = feed.paint(100, 200, boat(60))
  expect feed.painter.pixel(13, 8) == :stale_echo(90) and feed.painter.pixel(12, 4) == :stale
}

test "a jammed antenna can't keep the picture fresh" {
  var feed = feed_after_one_turn()
  for time in 3250..=4950 by 100 { _ = feed.paint(315, time, quiet) }
  expect feed.painter.pixel(13, 8) == :echo(80)
  _ = feed.paint(315, 5050, quiet)
  expect feed.painter.pixel(13, 8) == :stale and feed.painter.pixel(3, 8) == :stale
  expect feed.painter.pixel(4, 4) == :clear
}

test "a spoke with a wrong angle or length is refused, and changes nothing" {
  var feed = feed_after_one_turn()
  expect feed.paint(360, 99_999, quiet) fails :no_such_angle(360)
  expect feed.paint(-1, 99_999, quiet) fails :no_such_angle(-1)
  expect feed.paint(0, 99_999, quiet[..7]) fails :wrong_bin_count(7)
  expect pixels_of(feed.painter) == pixels_of(feed_after_one_turn().painter)
  _ = feed.paint(0, 3600, quiet)
  expect not has_stale(feed.painter)
}

test "a new view keeps the picture, and the feed carries on" {
  var feed = feed_after_one_turn()
  feed.set_view(View { ..view, offset_x: -2 })
  expect feed.painter.pixel(11, 8) == :echo(80)
  send_coarse_turn(edit feed, 3600, quiet)
  expect not has_stale(feed.painter) and feed.painter.pixel(11, 8) == :trail(255)
}

test "a tick marks a spoke missing once its grace is over, and a late spoke fills the gap" {
  var feed = feed_after_one_turn()
  expect feed.tick(3799).is_empty()
  expect feed.tick(3800).has(8, 3)
  expect feed.painter.pixel(8, 3) == :stale and feed.painter.pixel(13, 8) == :echo(80)
  _ = feed.paint(0, 3810, quiet)
  expect not has_stale(feed.painter)
}

test "a silent radar's whole picture goes stale" {
  var feed = feed_after_one_turn()
  _ = feed.tick(6949)
  expect feed.painter.pixel(4, 4) == :clear
  _ = feed.tick(6950)
  expect pixels_of(feed.painter).all(pixel => pixel is :stale | :outside)
}

test "a tick before the first spoke does nothing" {
  var feed = new_feed(coarse)
  expect feed.tick(99_999).is_empty()
  expect pixels_of(feed.painter) == pixels_of(new_feed(coarse).painter)
  send_coarse_turn(edit feed, 100_000, boat(80))
  expect pixels_of(feed.painter) == pixels_of(feed_after_one_turn().painter)
}

test "a grace of many turns doesn't start the count over" {
  var feed = new_feed(FeedSettings { ..coarse, grace: 60_000 })
  send_coarse_turn(edit feed, 0, boat(80))
  expect feed.tick(3150).is_empty() and feed.tick(63_599).is_empty() and not has_stale(feed.painter)
  _ = feed.tick(63_600)
  expect feed.painter.pixel(8, 3) == :stale and feed.painter.pixel(13, 8) == :echo(80)
}

test "a clock that's set back runs on from there, and a refused spoke doesn't set it" {
  var feed = feed_after_one_turn()
  expect feed.paint(360, 99_999, quiet) fails :no_such_angle(360)
  expect feed.paint(0, 99_999, quiet[..7]) fails :wrong_bin_count(7)
  for time in [0, 649] {
    _ = feed.tick(time)
    expect pixels_of(feed.painter) == pixels_of(feed_after_one_turn().painter)
  }

  _ = feed.tick(650)
  expect feed.painter.pixel(8, 3) == :stale and feed.painter.pixel(13, 8) == :echo(80)
}

test "a silence of more turns than a painter can count leaves no trace" {
  var feed = feed_after_one_turn()
  _ = feed.tick(9_000_000_000_000_000)
  send_coarse_turn(edit feed, 9_000_000_000_000_000, quiet)
  expect pixels_of(feed.painter).all(pixel => pixel is :clear | :outside)
}

// The silences add up to more milliseconds than an Int holds.
test "the feed never runs out of turns or time" {
  var feed = feed_after_one_turn()
  has_spokes = each(false, true)
  for _ in 0..1100 {
    _ = feed.tick(0)
    _ = if has_spokes { feed.paint(0, 1 << 53, boat(60)) } else { feed.tick(1 << 53) }
    expect feed.painter.pixel(8, 3) == if has_spokes { :echo(60) } else { :stale }
  }

  send_coarse_turn(edit feed, 0, boat(80))
  expect not has_stale(feed.painter) and feed.painter.pixel(13, 8) == :echo(80)
}

test "the longest trail lasts exactly its turns through a silence" {
  (turns, expected) = each((65_000, Pixel.trail(1)), (65_001, Pixel.clear), (1 << 32, Pixel.clear))
  var feed = Feed(format, view, coarse, Style { trail_turns: 65_000 })
  send_coarse_turn(edit feed, 0, boat(80))
  if each(false, true) { _ = feed.tick(3600 * turns) }
  send_coarse_turn(edit feed, 3600 * turns, quiet)
  expect feed.painter.pixel(13, 8) == expected
}

test "a spoke that would be too late goes in the next turn" {
  var feed = new_feed(FeedSettings { ..coarse, width: 180, grace: 0 })
  _ = feed.paint(0, 0, quiet)
  _ = feed.tick(1800)
  _ = feed.paint(10, 1800, quiet)
  expect feed.painter.pixel(8, 13) == :stale and feed.painter.pixel(3, 8) == :stale
  _ = feed.paint(200, 1800, boat(60))
  expect feed.painter.pixel(8, 13) == :echo(60) and feed.painter.pixel(3, 8) == :echo(60)

  // Only steps 101 to 110 are unseen.
  expect feed.painter.pixel(13, 8) == :stale
  _ = feed.paint(110, 1800, quiet)
  expect not has_stale(feed.painter)
}

test "a lost spoke's bearing is stale until its step is seen, though other spokes cover it" {
  var feed = new_feed(fine)
  send_fine(edit feed, 0, 43, lost: [40])
  expect feed.painter.pixel(13, 8) == :stale
  expect feed.painter.pixel(12, 4) == :clear and feed.painter.pixel(12, 12) == :clear
  send_fine(edit feed, 44, 71)
  expect feed.painter.pixel(13, 8) == :stale
  send_fine(edit feed, 72, 72)
  expect not has_stale(feed.painter)
}

test "a lost spoke that's halfway between two bearings marks the clockwise one" {
  var feed = new_feed(fine)
  send_fine(edit feed, 0, 43, lost: [42])
  expect feed.painter.pixel(12, 12) == :stale and feed.painter.pixel(13, 8) == :clear
}

test "a boat beside lost spokes is a stale echo until all of them have come" {
  var feed = new_feed(fine)
  send_fine(edit feed, 0, 38)
  _ = feed.paint(9, 4100, boat(80))
  send_fine(edit feed, 42, 43)
  expect feed.painter.pixel(13, 8) == :stale_echo(80)
  _ = feed.paint(7, 4300, quiet)
  expect feed.painter.pixel(13, 8) == :stale_echo(80)
  _ = feed.paint(8, 4300, quiet)
  expect feed.painter.pixel(13, 8) == :echo(80) and not has_stale(feed.painter)
}

test "every other spoke is only enough if they're two steps wide" {
  var thin = new_feed(fine), wide = new_feed(FeedSettings { ..fine, width: 2 })
  for number in 0..=62 by 2 {
    send_fine(edit thin, number, number)
    send_fine(edit wide, number, number)
  }

  expect pixels_of(thin.painter).all(pixel => pixel is :stale | :outside)
  expect not has_stale(wide.painter)
}

test "a lone jump shows its echoes, and wipes nothing out" {
  var feed = feed_after_one_turn()
  _ = feed.paint(135, 3150, boat(60))
  expect feed.painter.pixel(12, 12) == :echo(60) and feed.painter.pixel(13, 8) == :echo(80)
  expect not has_stale(feed.painter)
  _ = feed.paint(0, 3600, quiet)
  _ = feed.paint(135, 3600, quiet)
  expect feed.painter.pixel(13, 8) == :echo(80) and not has_stale(feed.painter)
}

test "a spoke jumps only if it's ahead by more than the width and the grace" {
  var jumped = feed_after_one_turn(), believed = feed_after_one_turn()
  _ = jumped.paint(21, 3150, quiet)
  expect not has_stale(jumped.painter)
  _ = believed.paint(20, 3150, quiet)
  expect believed.painter.pixel(8, 3) == :stale
}

test "a second jump in a row is believed, whatever ticks and refused spokes come between" {
  var feed = feed_after_one_turn()
  _ = feed.paint(90, 3150, quiet)
  expect feed.painter.pixel(13, 8) == :echo(80)
  if each(false, true) {
    _ = feed.tick(3300)
    expect feed.paint(360, 3400, quiet) fails :no_such_angle(360)
    expect feed.paint(340, 3400, quiet[..7]) fails :wrong_bin_count(7)
  }

  _ = feed.paint(135, 3600, quiet)
  expect [(8, 3), (12, 4), (13, 8)].all(((x, y)) => feed.painter.pixel(x, y) == :stale)
  expect feed.painter.pixel(12, 12) == :clear

  // So is a third, though the second was believed.
  _ = feed.paint(270, 3600, quiet)
  expect feed.painter.pixel(8, 13) == :stale
}

test "one wrong angle among a real radar's spokes loses none of its boats" {
  set_time_limit(120s)
  var feed =
    Feed(real_radar.format, real_radar.view, real_radar.settings, Style { trail_turns: 10 })
  for number in 0..2900 {
    angle = number % 1400
    _ = feed.paint(angle, real_radar.time_of(number), real_radar.readings_at(angle))
  }

  _ = feed.paint(790, 5178, List.filled(real_radar.format.bins, u8(0)))
  expect not has_stale(feed.painter)
  expect real_radar.lost_boats((x, y) => feed.painter.pixel(x, y) == :echo(boat_strength)) == []
}
