// The radar in README.md's loop, with 35 boats moored in a circle round it.
import math { tau }
import radar { FeedSettings, Format, Time, View }

pub const format: Format = Format { bearings: 2048, bins: 1024 }
pub const view: View = View { size: 1024, radius: 512 }

pub const settings: FeedSettings = FeedSettings {
  steps: 1400,
  north: 0,
  width: 1,
  turn_time: 2500,
  grace: 100,
}

pub const boat_strength: u8 = 200

// When a spoke arrives, if they're numbered on through the turns.
pub fn time_of(number: Int) -> Time { 25 * number / 14 }

pub fn readings_at(angle: Int) -> List<u8> {
  var readings = List.filled(format.bins, u8(0))
  if angle % 40 == 20 { readings[800] = boat_strength }
  readings
}

// The angles of the boats for which is_boat(x, y) is false within a pixel of their places.
pub fn lost_boats(is_boat: fn(Int, Int) -> Bool) -> List<Int> {
  var lost = List<Int>()
  for angle in 20..1400 by 40 {
    turned = tau * F64(angle) / 1400.0
    x = (512.0 + 400.25 * turned.sin()).to_int_clamped(1, 1022)
    y = (512.0 - 400.25 * turned.cos()).to_int_clamped(1, 1022)
    around = List.filled_by(9, at => is_boat(x - 1 + at % 3, y - 1 + at / 3))
    if not around.has(true) { lost.push(angle) }
  }

  lost
}
