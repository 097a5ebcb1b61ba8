// Checks the feed at real sizes. With --largest it tries the limits, which takes minutes.
import radar { Feed, FeedSettings, Format, Painter, Pixel, Sweep, View }
import ../tests/feed_trial { compare }
import ../tests/real_radar

data Broken { rule: Text }

fn count_pixels(painter: Painter, matches: fn(Pixel) -> Bool) -> Int {
  var count = 0
  painter.each_pixel(painter.whole_area(), (_, _, pixel) => {
    if matches(pixel) { count += 1 }
  })

  count
}

// Three turns of 1,400 spokes come in batches, from an antenna that's a little slow. One is lost.
fn check_batches() {
  (format, view) = (real_radar.format, real_radar.view)
  quiet = List.filled(format.bins, u8(0))
  var feed = Feed(format, view, real_radar.settings), tick = 0
  for number in 0..4200 {
    time = 60 * (number / 32)
    while tick <= time {
      if not feed.tick(tick).is_empty() { fail Broken { rule: "the tick at {tick} has an area" } }
      tick += 16
    }

    if number != 3500 { _ = feed.paint(number % 1400, time, quiet) }
    if number is 1399 | 2799 and count_pixels(feed.painter, pixel => pixel is :stale) > 0 {
      fail Broken { rule: "a pixel is stale after spoke {number}" }
    }
  }

  var expected = Painter(format, view)
  for bearing in 0..format.bearings {
    if bearing != 1024 { _ = expected.paint(Sweep { turn: 0, bearing }, quiet) }
  }

  for y in 0..view.size {
    for x in 0..view.size {
      if feed.painter.pixel(x, y) != expected.pixel(x, y) {
        fail Broken { rule: "{x}, {y} is {feed.painter.pixel(x, y)} after one lost spoke" }
      }
    }
  }
}

// A whole turn is painted before the longest silence, and another after it.
fn check_limits(format: Format, view: View, width: Int) {
  settings = FeedSettings { steps: 65_536, north: 65_535, width, turn_time: 60_000, grace: 60_000 }
  readings = List.filled(format.bins, u8(1))
  var feed = Feed(format, view, settings)
  for start in [0, (1 << 53) - 60_000] {
    _ = feed.tick(start)
    if count_pixels(feed.painter, pixel => pixel is not (:stale | :outside)) > 0 {
      fail Broken { rule: "a pixel is fresh at {start}" }
    }

    for angle in 0..65_536 by width {
      _ = feed.paint(angle, start + angle * 60_000 / 65_536, readings)
    }

    if count_pixels(feed.painter, pixel => pixel is not (:echo(1) | :outside)) > 0 {
      fail Broken { rule: "the turn from {start} left a hole" }
    }
  }
}

fn main() {
  if Env.args().any(arg => arg == "--largest") {
    check_limits(Format { bearings: 8192, bins: 4096 }, View { size: 16_384, radius: 8192 }, 65_536)
    check_limits(Format { bearings: 65_536, bins: 65_536 }, View { size: 1025, radius: 512 }, 1)
    return
  }

  check_batches()
  (finest, small) = (Format { bearings: 65_536, bins: 8 }, View { size: 17, radius: 8 })
  for width in [1, 65_536] {
    check_limits(finest, small, width)
    for turn_time in [100, 60_000] {
      settings = FeedSettings { steps: 65_536, north: 65_535, width, turn_time, grace: 60_000 }
      compare(finest, small, settings, 100, width + turn_time)
    }
  }

  coarsest = FeedSettings { steps: 1, north: 0, width: 1, turn_time: 100, grace: 0 }
  compare(finest, small, coarsest, 100, 0)
}
