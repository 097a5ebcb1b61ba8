// What someone at the screen sees when a feed's spoke has a wrong angle.
import radar { Feed, Style }
import ./little_radar { boat, coarse, feed_after_one_turn, new_feed, quiet }
import ./picture { has_stale }
import ./real_radar { boat_strength }

test "a spoke jumps only if it's ahead by more than the width and the grace" {
  var jumped = feed_after_one_turn(), believed = feed_after_one_turn()
  _ = jumped.paint(21, 3150, quiet)
  expect not has_stale(jumped.painter)
  _ = believed.paint(20, 3150, quiet)
  expect believed.painter.pixel(8, 3) == :stale
}

test "a lone jump shows its echoes, and wipes nothing out" {
  var feed = feed_after_one_turn()
  _ = feed.paint(135, 3150, boat(60))
  expect feed.painter.pixel(12, 12) == :echo(60) and feed.painter.pixel(13, 8) == :echo(80)
  expect not has_stale(feed.painter)
  _ = feed.paint(0, 3600, quiet)
  _ = feed.paint(135, 3600, quiet)
  expect feed.painter.pixel(13, 8) == :echo(80) and not has_stale(feed.painter)
}

test "a jump that isn't believed ends a stale mark, as any spoke does" {
  var feed = new_feed(coarse)
  for number in 0..=15 {
    if number == 9 { continue }
    _ = feed.paint(45 * number % 360, 450 * number, if number is 2 | 10 { boat(80) } else { quiet })
  }

  expect feed.painter.pixel(12, 4) == :stale
  _ = feed.paint(45, 6750, quiet)
  expect feed.painter.pixel(12, 4) == :clear and feed.painter.pixel(13, 8) == :echo(80)
  expect not has_stale(feed.painter)
}

test "a second jump in a row is believed, whatever ticks and refused spokes come between" {
  var feed = feed_after_one_turn()
  _ = feed.paint(90, 3150, quiet)
  expect feed.painter.pixel(13, 8) == :echo(80)
  if each(false, true) {
    _ = feed.tick(3300)
    expect feed.paint(360, 3400, quiet) fails :no_such_angle(360)
    expect feed.paint(340, 3400, quiet[..7]) fails :wrong_bin_count(7)
  }

  _ = feed.paint(135, 3600, quiet)
  expect [(8, 3), (12, 4), (13, 8)].all(((x, y)) => feed.painter.pixel(x, y) == :stale)
  expect feed.painter.pixel(12, 12) == :clear

  // So is a third, though the second was believed.
  _ = feed.paint(270, 3600, quiet)
  expect feed.painter.pixel(8, 13) == :stale
}

test "one wrong angle among a real radar's spokes loses none of its boats" {
  set_time_limit(120s)
  var feed =
    Feed(real_radar.format, real_radar.view, real_radar.settings, Style { trail_turns: 10 })
  for number in 0..2900 {
    angle = number % 1400
    _ = feed.paint(angle, real_radar.time_of(number), real_radar.readings_at(angle))
  }

  _ = feed.paint(790, 5178, List.filled(real_radar.format.bins, u8(0)))
  expect not has_stale(feed.painter)
  expect real_radar.lost_boats((x, y) => feed.painter.pixel(x, y) == :echo(boat_strength)) == []
}
