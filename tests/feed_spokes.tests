// Where a feed paints a radar's spokes, and what someone at the screen then sees.
import radar { Feed, Style }
import ./little_radar {
  boat, coarse, fine, format, new_feed, quiet, send_coarse_turn, send_fine, style, view,
}

// README.md gives this limit.
test "a boat blinks from its bearing's first spoke of a turn until its own" {
  var feed = new_feed(fine)
  send_fine(edit feed, 0, 37, boats: [9])
  expect feed.painter.pixel(13, 8) == :echo(80)
  for number in 38..=40 {
    send_fine(edit feed, number, number)
    expect feed.painter.pixel(13, 8) == :trail(255)
  }

  send_fine(edit feed, 41, 41, boats: [41])
  expect feed.painter.pixel(13, 8) == :echo(80)
}

test "a reading at a feed's noise floor is clear water, and leaves no trail" {
  var feed = Feed(format, view, coarse, Style { ..style, noise_floor: 30 })
  for number in 0..8 {
    strength: u8 = if number == 2 { 30 } else if number == 6 { 31 } else { 0 }
    _ = feed.paint(45 * number, 450 * number, boat(strength))
  }

  expect feed.painter.pixel(13, 8) == :clear and feed.painter.pixel(3, 8) == :echo(31)
  send_coarse_turn(edit feed, 3600, quiet)
  expect feed.painter.pixel(13, 8) == :clear and feed.painter.pixel(3, 8) == :trail(255)
}
