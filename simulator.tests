import ./radar { Painter, Style, View }

const format = Format { bearings: 36, bins: 40 }

// Each reading that isn't 0, as its turn, bearing and bin.
fn echoes(targets: [Target], turns: Int) -> List<(Int, Int, Int)> {
  var antenna = Antenna(format, targets), found = List<(Int, Int, Int)>()
  for _ in 0..turns * format.bearings {
    spoke = antenna.next_spoke()
    for bin, reading in spoke.readings {
      if reading > 0 { found.push((spoke.at.turn, spoke.at.bearing, bin)) }
    }
  }

  found
}

test "a tiny boat is one reading in each turn, until it's out of range" {
  boat = Target { east: 30.5, north: 0.4, strength: 9, east_speed: 5.0 }
  expect echoes([boat], 3) == [(0, 9, 30), (1, 9, 35)]
}

test "a ship covers the bins that it's in, and none behind the antenna" {
  ship = Target { east: 0.0, north: -30.0, strength: 9, radius: 2.0 }
  expect echoes([ship], 1) == [(0, 18, 28), (0, 18, 29), (0, 18, 30), (0, 18, 31)]
}

test "noise stays within its limit, and a seed repeats it" (noise: u8, seed: u32) {
  var first = Antenna(format, [], noise, seed), second = Antenna(format, [], noise, seed)
  spoke = first.next_spoke()
  expect spoke.readings.all(reading => reading <= noise) and spoke == second.next_spoke()
}

test "another seed gives other noise" {
  var first = Antenna(format, [], noise: 50, seed: 1)
  var second = Antenna(format, [], noise: 50, seed: 2)
  expect first.next_spoke() != second.next_spoke()
}

test "a moving boat is painted with its trail behind it" {
  boat = Target { east: 12.0, north: 24.0, strength: 40, north_speed: -24.0 }
  var antenna = Antenna(format, [boat], noise: 10)
  var painter =
    Painter(format, View { size: 21, radius: 10 }, Style { trail_turns: 2, noise_floor: 10 })
  for _ in 0..3 * format.bearings {
    spoke = antenna.next_spoke()
    _ = painter.paint(spoke.at, spoke.readings)
  }

  expect painter.pixel(13, 16) is :echo(40..=50)
  expect painter.pixel(13, 10) == :trail(255) and painter.pixel(13, 4) == :trail(128)
  expect painter.pixel(7, 10) == :clear
}
