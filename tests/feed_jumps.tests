// What someone at the screen sees when a feed's spoke has a wrong angle.
import ./little_radar { boat, coarse, new_feed, quiet }
import ./picture { has_stale }

test "a jump that isn't believed ends a stale mark, as any spoke does" {
  var feed = new_feed(coarse)
  for number in 0..=15 {
    if number == 9 { continue }
    _ = feed.paint(45 * number % 360, 450 * number, if number is 2 | 10 { boat(80) } else { quiet })
  }

  expect feed.painter.pixel(12, 4) == :stale
  _ = feed.paint(45, 6750, quiet)
  expect feed.painter.pixel(12, 4) == :clear and feed.painter.pixel(13, 8) == :echo(80)
  expect not has_stale(feed.painter)
}
