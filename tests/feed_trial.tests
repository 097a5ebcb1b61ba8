test "the feed paints what its model does, and returns the same areas" (seed: u32) {
  set_time_limit(120s)
  var rng = random.new(seed)
  steps = 1 + rng.below(if rng.below(4) == 0 { 65_536 } else { 24 })
  settings = FeedSettings {
    steps,
    north: rng.below(steps),
    width: 1 + rng.below(if rng.below(2) == 0 { steps } else { 1 + steps / 8 }),
    turn_time: [100, 120, 2400, 100 + rng.below(59_901)][rng.below(4)],
    grace: [0, 30, rng.below(500), rng.below(60_001)][rng.below(4)],
  }

  format = Format { bearings: 1 + rng.below(12), bins: 1 + rng.below(4) }
  expect compare(format, View { size: 9, radius: 4 }, settings, 80, seed) succeeds
}

// This asks what someone at the screen would, and doesn't use the model.
test "a boat that only a lost spoke would have seen is never shown as clear water" (seed: u32) {
  var rng = random.new(seed)
  steps = 4 + rng.below(60)
  (format, view) =
    (Format { bearings: 1 + rng.below(2 * steps), bins: 4 }, View { size: 9, radius: 4 })
  settings = FeedSettings {
    steps,
    north: rng.below(steps),
    width: 1,
    turn_time: 100 * steps,
    grace: 0,
  }

  lost = steps + rng.below(steps)
  var feed = Feed(format, view, settings), whole = Feed(format, view, settings)
  for number in 0..lost + steps {
    readings = List.filled(4, if number == lost { u8(80) } else { 0 })
    _ = whole.paint(number % steps, 100 * number, readings)
    if number == lost { continue }
    _ = feed.paint(number % steps, 100 * number, readings)
    whole.painter.each_pixel(whole.painter.whole_area(), (x, y, pixel) => {
      if pixel is :echo(_) { expect feed.painter.pixel(x, y) is :stale }
    })
  }
}

test "lone wrong angles, behind or well ahead, leave a healthy radar's picture as it was" (
  seed: u32,
) {
  var rng = random.new(seed)
  (width, spokes) = (1 + rng.below(4), 12 + rng.below(20))
  steps = width * spokes
  (format, view) =
    (Format { bearings: 4 + rng.below(2 * spokes), bins: 4 }, View { size: 9, radius: 4 })
  settings = FeedSettings {
    steps,
    north: rng.below(steps),
    width,
    turn_time: 10 * steps,
    grace: rng.below(30 * width),
  }

  var feed = Feed(format, view, settings), healthy = Feed(format, view, settings)

  // README.md says that a smaller error is believed.
  least = max(width + settings.grace / 10 + 1, steps.ceil_div(format.bearings))
  for number in 0..3 * spokes {
    (angle, time) = (width * number % steps, 10 * width * number)
    readings = List.filled_by(4, _ => if rng.below(4) == 0 { u8(80) } else { 0 })
    _ = healthy.paint(angle, time, readings)
    _ = feed.paint(angle, time, readings)
    if number >= spokes and rng.below(3) == 0 {
      _ = feed.paint((angle + least + rng.below(steps - least)) % steps, time, [0, 0, 0, 0])
    }

    _ = healthy.tick(time)
    _ = feed.tick(time)
    expect pixels_of(feed.painter) == pixels_of(healthy.painter)
  }
}
