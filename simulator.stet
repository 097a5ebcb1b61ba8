// A simulated antenna, for trying a display without a radar. To simulate a lost spoke, take it from
// the antenna and don't paint it.

pub module

must only panic explicitly

import random
import ./core/geometry { angle_of, nearest_bearing }
import ./radar { Format, Sweep }

// A round thing that reflects. Lengths are in bins from the antenna, and speeds in bins per turn.
// One with no radius still shows, in a single reading.
pub data Target {
  east: F64,
  north: F64,
  strength: u8,
  radius: F64 = 0.0,
  east_speed: F64 = 0.0,
  north_speed: F64 = 0.0,
} where [east, north, radius, east_speed, north_speed].all(number => number.is_finite())

pub data Spoke { at: Sweep, readings: List<u8> }

pub type Antenna {
  format: Format,
  targets: List<Target>,
  noise: u8,
  rng: random.Rng,
  next_at: Sweep = Sweep { turn: 0, bearing: 0 },
} where 0 <= next_at.bearing < format.bearings

// Each reading gets up to `noise` added to it. The same seed gives the same spokes.
pub fn Antenna.new(format: Format, targets: [Target], noise: u8 = 0, seed: Int = 0) -> Antenna {
  Antenna { format, targets: copy targets, noise, rng: random.new(seed) }
}

// Takes a spoke, and turns to the next bearing. The targets move between turns.
pub fn Antenna.next_spoke(edit self) -> Spoke {
  at = @next_at
  @next_at = if at.bearing + 1 < @format.bearings {
    Sweep { turn: at.turn, bearing: at.bearing + 1 }
  } else {
    Sweep {
      turn: at.turn.checked_add(1) else panic("the antenna is out of turn numbers"),
      bearing: 0,
    }
  }

  var readings = List.filled(@format.bins, u8(0))
  for target in @targets { target.reflect(@format, at, edit readings) }
  if @noise > 0 {
    for edit reading in readings {
      reading = reading.saturating_add(u8(@rng.below(Int(@noise) + 1)))
    }
  }

  Spoke { at, readings }
}

fn Target.reflect(self, format: Format, at: Sweep, edit readings: [u8]) {
  require readings.size == format.bins

  east = @east + @east_speed * F64(at.turn)
  north = @north + @north_speed * F64(at.turn)
  distance = east.hypot(north)
  if distance < F64(readings.size) and nearest_bearing(format, east, north) == at.bearing {
    bin = distance.to_int_clamped(0, readings.size - 1)
    readings[bin] = max(readings[bin], @strength)
  }

  angle = angle_of(format, at.bearing)
  ahead = east * angle.sin() + north * angle.cos()
  aside = east * angle.cos() - north * angle.sin()
  if not (aside.abs() < @radius) { return }
  half_chord = (@radius * @radius - aside * aside).sqrt()
  first = (ahead - half_chord).round().to_int_clamped(0, readings.size)
  end = (ahead + half_chord).round().to_int_clamped(0, readings.size)
  for bin in first..end { readings[bin] = max(readings[bin], @strength) }
}
