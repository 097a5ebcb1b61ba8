// What a reading looks like, as a number. Where readings share a pixel, the greatest shade wins.
//
//     0                    nothing: no reading belongs here
//     1                    clear water
//     echo_base + n        an echo of strength n

pub const nothing: u16 = 0
pub const clear: u16 = 1
const echo_base: u16 = 0xff00

// What a pixel shows.
pub type Pixel =
  | outside         // It's beyond the radar's range.
  | clear           // Every spoke through it arrived, and none saw anything.
  | echo(u8)        // The strongest of its readings.
  | stale           // A spoke through it is missing, so anything could be there.
  | stale_echo(u8)  // A spoke through it is missing, but another saw this.

pub data Style {
  // A reading up to this strength counts as clear water.
  noise_floor: u8 = 0,
}

pub fn Style.shade_of(self, reading: u8) -> u16 {
  if reading > @noise_floor { echo_base + reading } else { clear }
}

pub fn pixel(shade: u16, is_stale: Bool) -> Pixel {
  claim is_stale == (result is :stale | :stale_echo(_))

  if shade > echo_base {
    strength = u8(shade - echo_base)
    return if is_stale { :stale_echo(strength) } else { :echo(strength) }
  }

  if is_stale { :stale } else if shade == nothing { :outside } else { :clear }
}
