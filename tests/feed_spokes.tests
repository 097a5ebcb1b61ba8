// Where a feed paints a radar's spokes, and what someone at the screen then sees.
import radar { Feed, FeedSettings, Style, View }
import ./little_radar {
  boat, coarse, feed_after_one_turn, fine, format, new_feed, quiet, send_coarse_turn, send_fine,
  style, view,
}
import ./picture { has_stale }

test "a turn of spokes leaves nothing stale, and the next turn leaves a trail" {
  var feed = feed_after_one_turn()
  expect not has_stale(feed.painter) and feed.painter.pixel(13, 8) == :echo(80)
  for index in 0..3 { _ = feed.paint(45 * index, 3600 + 450 * index, quiet) }
  expect not has_stale(feed.painter) and feed.painter.pixel(13, 8) == :trail(255)
}

test "a spoke that's a little behind belongs to the same turn" {
  var feed = feed_after_one_turn()
  _ = feed.paint(270, 3160, boat(60))
  expect feed.painter.pixel(3, 8) == :echo(60) and feed.painter.pixel(13, 8) == :echo(80)
  expect not has_stale(feed.painter)
}

test "the same angle a turn later leaves a stale gap" {
  var feed = feed_after_one_turn()
  _ = feed.paint(270, 6300, boat(60))
  expect feed.painter.pixel(3, 8) == :echo(60) and feed.painter.pixel(13, 8) == :stale
}

test "a spoke is late up to half a turn, and at just half it's the next turn's" {
  // After one jump, another is believed.
  var late = feed_after_one_turn()
  _ = late.paint(90, 3150, quiet)
  var tied = copy late
  _ = late.paint(136, 3150, quiet)
  expect not has_stale(late.painter)
  _ = tied.paint(135, 3150, quiet)
  expect tied.painter.pixel(8, 3) == :stale and tied.painter.pixel(13, 8) == :stale
}

test "a spoke that would be too late goes in the next turn" {
  var feed = new_feed(FeedSettings { ..coarse, width: 180, grace: 0 })
  _ = feed.paint(0, 0, quiet)
  _ = feed.tick(1800)
  _ = feed.paint(10, 1800, quiet)
  expect feed.painter.pixel(8, 13) == :stale and feed.painter.pixel(3, 8) == :stale
  _ = feed.paint(200, 1800, boat(60))
  expect feed.painter.pixel(8, 13) == :echo(60) and feed.painter.pixel(3, 8) == :echo(60)

  // Only steps 101 to 110 are unseen.
  expect feed.painter.pixel(13, 8) == :stale
  _ = feed.paint(110, 1800, quiet)
  expect not has_stale(feed.painter)
}

test "a wide spoke covers its clockwise edge, and not the other" {
  var feed = new_feed(FeedSettings { ..coarse, north: 90, width: 90 })
  _ = feed.paint(90, 0, boat(60))
  expect feed.painter.pixel(8, 3) == :echo(60) and feed.painter.pixel(12, 4) == :echo(60)
  expect feed.painter.pixel(4, 4) == :stale
}

test "the first spoke may lie across north" {
  var feed = new_feed(FeedSettings { ..coarse, north: 90, width: 90 })
  _ = feed.paint(80, 0, boat(60))
  expect feed.painter.pixel(4, 4) == :echo(60) and feed.painter.pixel(8, 3) == :echo(60)
  expect feed.painter.pixel(12, 4) == :stale
}

test "thin spokes share their nearest bearing, and the strongest wins" {
  var feed = new_feed(FeedSettings { ..coarse, width: 1 })
  _ = feed.paint(80, 0, boat(90))
  _ = feed.paint(100, 200, boat(60))
  expect feed.painter.pixel(13, 8) == :stale_echo(90) and feed.painter.pixel(12, 4) == :stale
}

// README.md gives this limit.
test "a boat blinks from its bearing's first spoke of a turn until its own" {
  var feed = new_feed(fine)
  send_fine(edit feed, 0, 37, boats: [9])
  expect feed.painter.pixel(13, 8) == :echo(80)
  for number in 38..=40 {
    send_fine(edit feed, number, number)
    expect feed.painter.pixel(13, 8) == :trail(255)
  }

  send_fine(edit feed, 41, 41, boats: [41])
  expect feed.painter.pixel(13, 8) == :echo(80)
}

test "a reading at a feed's noise floor is clear water, and leaves no trail" {
  var feed = Feed(format, view, coarse, Style { ..style, noise_floor: 30 })
  for number in 0..8 {
    strength: u8 = if number == 2 { 30 } else if number == 6 { 31 } else { 0 }
    _ = feed.paint(45 * number, 450 * number, boat(strength))
  }

  expect feed.painter.pixel(13, 8) == :clear and feed.painter.pixel(3, 8) == :echo(31)
  send_coarse_turn(edit feed, 3600, quiet)
  expect feed.painter.pixel(13, 8) == :clear and feed.painter.pixel(3, 8) == :trail(255)
}

test "a new view keeps the picture, and the feed carries on" {
  var feed = feed_after_one_turn()
  feed.set_view(View { ..view, offset_x: -2 })
  expect feed.painter.pixel(11, 8) == :echo(80)
  send_coarse_turn(edit feed, 3600, quiet)
  expect not has_stale(feed.painter) and feed.painter.pixel(11, 8) == :trail(255)
}
