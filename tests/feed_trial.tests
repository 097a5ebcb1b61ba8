test "the feed paints what its model does, and returns the same areas" (seed: u32) {
  set_time_limit(120s)
  var rng = random.new(seed)
  steps = 1 + rng.below(if rng.below(4) == 0 { 65_536 } else { 24 })
  settings = FeedSettings {
    steps,
    north: rng.below(steps),
    width: 1 + rng.below(if rng.below(2) == 0 { steps } else { 1 + steps / 8 }),
    turn_time: [100, 120, 2400, 100 + rng.below(59_901)][rng.below(4)],
    grace: [0, 30, rng.below(500), rng.below(60_001)][rng.below(4)],
  }

  format = Format { bearings: 1 + rng.below(12), bins: 1 + rng.below(4) }
  expect compare(format, View { size: 9, radius: 4 }, settings, 80, seed) succeeds
}
