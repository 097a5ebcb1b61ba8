// Watches a simulated harbor for a while, and saves the screen as a BMP picture.
import io
import radar { Format, Painter, Style, View }
import ../palette
import ../simulator { Antenna, Target }

const format = Format { bearings: 2048, bins: 1024 }

// The antenna is on the quay at the lower left, so that more of the screen is sea.
const view = View { size: 800, radius: 600, offset_x: -150, offset_y: 170 }

const ring_spacing = 256

fn harbor() -> List<Target> {
  var targets: List<Target> = [
    // A ferry, a tug and a yacht.
    Target {
      east: 640.0,
      north: 640.0,
      strength: 235,
      radius: 9.0,
      east_speed: -9.0,
      north_speed: -7.0,
    },
    Target {
      east: 60.0,
      north: 90.0,
      strength: 180,
      radius: 5.0,
      east_speed: 5.0,
      north_speed: 3.0,
    },
    Target {
      east: -190.0,
      north: 800.0,
      strength: 110,
      radius: 3.0,
      east_speed: 8.0,
      north_speed: -2.0,
    },
    // Two kayaks, each of which is a single reading.
    Target { east: 700.0, north: 150.0, strength: 70, east_speed: 2.0, north_speed: 3.0 },
    Target { east: -40.0, north: 120.0, strength: 70, east_speed: 0.5, north_speed: 3.0 },
  ]

  // The shore winds along the west and the south.
  for index in 0..150 {
    along = 9.0 * F64(index) - 400.0
    bay = 35.0 * (along / 90.0).sin() + 14.0 * (along / 31.0).cos()
    strength = u8(150 + index * 37 % 80)
    radius = 11.0 + F64(index * 7 % 12)
    if along > -170.0 {
      targets.push(Target { east: bay - 290.0, north: along, strength, radius })
    }

    if along > -335.0 {
      targets.push(Target { east: along, north: bay - 130.0, strength, radius })
    }
  }

  // A breakwater runs out from the west, and buoys mark the channel past its end.
  for index in 0..100 {
    east = 4.0 * F64(index) - 280.0
    targets.push(Target { east, north: 380.0 - east * east / 1500.0, strength: 220, radius: 4.0 })
  }

  for index in 0..10 {
    along = 90.0 * F64(index / 2)
    side = if index % 2 == 0 { 50.0 } else { -50.0 }
    targets.push(Target {
      east: 270.0 + along + side,
      north: 350.0 + 0.78 * along - side,
      strength: 140,
      radius: 2.5,
    })
  }

  targets
}

fn main() -> u8 {
  [path] = Env.args() else {
    Log.line("usage: demo PICTURE.bmp")
    return 2
  }

  var antenna = Antenna(format, harbor(), noise: 24)
  var painter = Painter(format, view, Style { trail_turns: 20, noise_floor: 24 })
  var frame = List.filled(4 * view.size * view.size, u8(0))
  palette.draw(painter, painter.whole_area(), edit frame, ring_spacing)
  for _ in 0..24 * format.bearings {
    spoke = antenna.next_spoke()

    // The cable drops some spokes in the last turn.
    if spoke.at.turn == 23 and 380 <= spoke.at.bearing < 420 { continue }
    changed = painter.paint(spoke.at, spoke.readings)
    palette.draw(painter, changed, edit frame, ring_spacing)
  }

  io.save("{path}", bmp(frame, view.size))
  0
}

fn bmp(frame: [u8], size: Int) -> List<u8> {
  header_size = 54
  var file = copy "BM".bytes
  for field in [header_size + frame.size, 0, header_size, 40, size, size] {
    file.put_le32(u32(field))
  }

  file.put_le16(1)   // Planes.
  file.put_le16(32)  // Bits per pixel.
  file.grow_to(header_size, 0)

  // A BMP has its bottom row first, and blue before red.
  for y in reverse 0..size {
    for at in 4 * y * size..4 * (y + 1) * size by 4 {
      file.extend([frame[at + 2], frame[at + 1], frame[at], frame[at + 3]])
    }
  }

  file
}
