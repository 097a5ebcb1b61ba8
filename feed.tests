// The feed's tests that read its private fields. The others are the feed_ files in tests/.

// A user can't count the missing bearings.
test "each single lost spoke of a real radar leaves one or two bearings missing" {
  set_time_limit(120s)
  real = Format { bearings: 2048, bins: 1024 }
  settings = FeedSettings { steps: 8192, north: 0, width: 5, turn_time: 2500, grace: 100 }
  readings = List.filled(real.bins, u8(0))
  var feed = Feed(real, View { size: 1024, radius: 512 }, settings)
  for turn in 0..102 {
    for index in 0..2000 {
      if turn >= 2 and index == 300 + (turn - 2) { continue }
      number = 2000 * turn + index
      _ = feed.paint(8192 * number / 2000 % 8192, 5 * number / 4, readings)
    }

    var has_stale = false
    feed.painter.each_pixel(feed.painter.whole_area(), (_, _, pixel) => {
      if pixel is :stale { has_stale = true }
    })

    if turn == 1 { expect not has_stale }
    if turn >= 2 {
      expect has_stale and feed.painter.is_missing.count(is_lost => is_lost) is 1 | 2
    }
  }
}
