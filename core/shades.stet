// What a reading looks like, as a number. Where readings share a pixel, the greatest shade wins.
//
//     0                    nothing: no reading belongs here
//     1                    clear water
//     clear + n            a trail with n turns left
//     echo_base + n        an echo of strength n

pub const nothing: u16 = 0
pub const clear: u16 = 1
const echo_base: u16 = 0xff00

// Trails have to fit between clear water and the echoes.
pub type TrailTurns = Int where 0 <= it <= 65_000

// What a pixel shows.
pub type Pixel =
  | outside         // It's beyond the radar's range.
  | clear           // Every spoke through it arrived, and none saw anything.
  | trail(u8)       // An echo was here. This fades from 255 toward 1.
  | echo(u8)        // The strongest of its readings.
  | stale           // A spoke through it is missing, so anything could be there.
  | stale_echo(u8)  // A spoke through it is missing, but another saw this.

// The strength of the echo that it shows, or 0 if it shows none.
pub spec fn Pixel.strength(self) -> Int {
  if self is :echo(strength) | :stale_echo(strength) { strength } else { 0 }
}

// Its echo is no weaker than the earlier one's, and it's only stale if that was.
pub spec fn Pixel.is_no_loss_from(self, earlier: Pixel) -> Bool {
  @strength() >= earlier.strength()
    and (self is not (:stale | :stale_echo(_)) or earlier is :stale | :stale_echo(_))
}

pub data Style {
  // How many turns a trail lasts after its echo has gone.
  trail_turns: TrailTurns = 0,
  // A reading up to this strength counts as clear water, and leaves no trail.
  noise_floor: u8 = 0,
}

// It's clear water, an echo, or a trail that's no longer than the style's.
pub spec fn is_valid(style: Style, shade: Int) -> Bool {
  clear <= shade <= clear + style.trail_turns or shade > echo_base
}

// The strength of the echo that a shade stands for, or 0 if it isn't an echo.
pub spec fn strength_of(shade: Int) -> Int { max(shade - echo_base, 0) }

// A shade, once a reading has been added to it.
pub spec fn with_reading(style: Style, shade: Int, reading: u8) -> Int {
  max(shade, if reading <= style.noise_floor { Int(clear) } else { Int(echo_base) + reading })
}

// A shade, some turns later.
pub spec fn aged(style: Style, shade: Int, turns: Int) -> Int {
  turns_left = min(shade - clear, style.trail_turns + 1) - turns
  if turns == 0 { shade } else if turns_left > 0 { clear + turns_left } else { clear }
}

// Moves a bearing's shades on by a turn, in which these readings arrived.
pub simd fn refresh(style: Style, edit spoke: [u16], readings: [u8]) {
  require readings.size == spoke.size
  claim every bin in 0..spoke.size {
    spoke[bin] == with_reading(style, aged(style, (old spoke)[bin], 1), readings[bin])
  }

  for bin in 0..spoke.size {
    spoke[bin] = max(faded(style, spoke[bin], 1), shade_of(style, readings[bin]))
  }
}

// Adds more readings to a bearing's latest turn.
pub simd fn merge(style: Style, edit spoke: [u16], readings: [u8]) {
  require readings.size == spoke.size
  claim every bin in 0..spoke.size {
    spoke[bin] == with_reading(style, (old spoke)[bin], readings[bin])
  }

  for bin in 0..spoke.size { spoke[bin] = max(spoke[bin], shade_of(style, readings[bin])) }
}

// Moves shades on by some turns in which nothing arrived.
pub simd fn fade(style: Style, edit shades: [u16], turns: Int) {
  require turns >= 1
  claim every bin in 0..shades.size { shades[bin] == aged(style, (old shades)[bin], turns) }

  // No trail outlasts this many.
  counted = u16(min(turns, 0xffff))
  for edit shade in shades { shade = faded(style, shade, counted) }
}

fn shade_of(style: Style, reading: u8) -> u16 {
  if reading > style.noise_floor { echo_base + reading } else { clear }
}

// An echo of any strength leaves the same trail, so a small boat's is as plain as a ship's.
fn faded(style: Style, shade: u16, turns: u16) -> u16 {
  claim if turns >= 1 { result < shade or result == clear }
  claim if turns > style.trail_turns { result == clear }
  claim if turns >= 1 { result == aged(style, shade, turns) }

  max(min(shade, u16(clear + style.trail_turns + 1)).saturating_sub(turns), clear)
}

pub fn pixel(style: Style, shade: u16, is_stale: Bool) -> Pixel {
  proved require shade == nothing or is_valid(style, shade)
  claim is_stale == (result is :stale | :stale_echo(_))
  claim (result is :clear) == (shade == clear and not is_stale)
  claim (result is :outside) == (shade == nothing and not is_stale)
  claim result.strength() == strength_of(shade)

  if shade > echo_base {
    strength = u8(shade - echo_base)
    return if is_stale { :stale_echo(strength) } else { :echo(strength) }
  }

  if is_stale { return :stale }
  if shade == nothing { return :outside }
  if shade == clear { return :clear }
  :trail(u8((255 * u32(shade - clear) - 1) / u32(style.trail_turns) + 1))
}

// Whatever shares a pixel with an echo, the pixel shows that echo or a stronger one.
pub proof fn no_echo_is_hidden(style: Style, reading: u8, other: u16, is_stale: Bool) {
  require reading > style.noise_floor
  claim pixel(style, max(shade_of(style, reading), other), is_stale) is :echo(shown)
      | :stale_echo(shown)
    and shown >= reading
}

// What's left of an old echo never passes for a new one.
pub proof fn no_trail_is_an_echo(style: Style, shade: u16, turns: u16) {
  require turns >= 1
  claim pixel(style, faded(style, shade, turns), false) is :trail(_) | :clear
}

// An echo's trail starts at full brightness, dims evenly, and lasts exactly trail_turns turns.
pub proof fn a_trail_lasts_its_turns(style: Style, reading: u8, turns: u16) {
  require reading > style.noise_floor, turns >= 1

  spec shown = pixel(style, faded(style, shade_of(style, reading), turns), false)
  spec turns_left = style.trail_turns + 1 - turns

  claim if turns_left > 0 {
    shown is :trail(level) and level == (255 * turns_left).ceil_div(style.trail_turns)
  } else {
    shown is :clear
  }
}

// A trail fades as far in one long silence as it does a turn at a time.
pub proof fn ages_add_up(style: Style, shade: Int, first: Int, second: Int) {
  require first >= 0, second >= 0
  claim aged(style, aged(style, shade, first), second) == aged(style, shade, first + second)
}
