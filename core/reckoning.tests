fn settings_of(steps: StepCount, width: StepCount, north: Angle = 0) -> FeedSettings {
  FeedSettings { steps, north, width, turn_time: 3600, grace: 200 }
}

expect step_from_north(settings_of(360, 1, north: 90), 90) == 0
expect step_from_north(settings_of(360, 1, north: 90), 80) == 350

test "a spoke covers the line on its clockwise edge, and not the one on the other" {
  expect bearings_covered(settings_of(360, 90), 8, 0) == BearingSpan { first: 0, last: 1 }
  expect bearings_covered(settings_of(360, 90), 8, 350) == BearingSpan { first: 7, last: 8 }
  expect bearings_covered(settings_of(360, 360), 8, 0) == BearingSpan { first: -3, last: 4 }
}

test "a thin spoke goes to the nearest bearing" {
  expect bearings_covered(settings_of(360, 1), 8, each(68, 90, 112))
    == BearingSpan { first: 2, last: 2 }
  expect bearings_covered(settings_of(16, 1), 8, 1) == BearingSpan { first: 1, last: 1 }
}

test "spokes that are a width apart leave no bearing out" {
  (steps, width) = each((1, 1), (360, 45), (1400, 1), (8192, 2), (65_536, 1), (65_536, 65_536))
  bearings = each(1, 7, 2048, 65_536)
  settings = settings_of(steps, width)
  start = bearings_covered(settings, bearings, 0)
  var last = start.last
  for step in width..steps by width {
    span = bearings_covered(settings, bearings, step)
    expect last <= span.first <= last + 1
    last = span.last
  }

  expect last + 1 >= start.first + bearings
}

test "a spoke half a turn from the reckoned place goes in the later turn" {
  lead = Lead { step: 315, age: 0 }
  expect lead.nearest_turn(settings_of(360, 45), 136) == 0
  expect lead.nearest_turn(settings_of(360, 45), 135) == 1
  expect Lead { step: 0, age: 0 }.nearest_turn(settings_of(360, 45), 181) == -1
}

test "an old lead moves on by whole turns" {
  var lead = Lead { step: 315, age: 0 }
  expect lead.wait(settings_of(360, 45), 10_999) == 0 and lead.age == 10_999
  expect lead.wait(settings_of(360, 45), 1) == 1 and lead.age == 7400
  expect lead.wait(settings_of(360, 45), 3600 << 40) == 1 << 40 and lead.age == 7400
}
