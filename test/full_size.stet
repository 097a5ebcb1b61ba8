// Checks the main rules at real sizes. With --largest it tries the limits, which takes minutes.
import math { tau }
import radar { Format, Painter, RingSpacing, Style, Sweep, View }
import ../palette
import ../tests/picture { is_stale }
import ../tests/plain
import ../tests/trial { Trial }

data Broken { rule: Text }

// Paints a turn whose spokes are all the same.
fn paint_turn(edit painter: Painter, turn: u32, readings: [u8]) {
  for bearing in 0..painter.format.bearings { _ = painter.paint(Sweep { turn, bearing }, readings) }
}

// Takes one painter through each check, since a large one is slow to build. They number their turns
// in this order.
fn check_main_rules(format: Format, view: View) {
  var painter = Painter(format, view)
  check_no_holes(edit painter)
  check_no_boat_is_lost(edit painter)
  check_silence(edit painter)
  paint_turn(edit painter, 4, List.filled(format.bins, u8(0)))
  for spacing in [1, 5, 150, format.bins / 4] { check_rings(painter, spacing) }
  check_restart(edit painter)
}

// A turn of faint echoes replaces one of strong echoes, in every pixel within range.
fn check_no_holes(edit painter: Painter) {
  (format, view) = (painter.format, painter.view)
  (antenna_x, antenna_y) = plain.antenna(view)
  paint_turn(edit painter, 0, List.filled(format.bins, u8(200)))
  paint_turn(edit painter, 1, List.filled(format.bins, u8(1)))
  for y in 0..view.size {
    for x in 0..view.size {
      distance = (F64(x) + 0.5 - antenna_x).hypot(F64(y) + 0.5 - antenna_y)
      if distance <= F64(view.radius) and painter.pixel(x, y) != :echo(1) {
        fail Broken { rule: "a hole at {x}, {y}" }
      }
    }
  }
}

// Each spoke has one small boat, which shows where it is.
fn check_no_boat_is_lost(edit painter: Painter) {
  (format, view) = (painter.format, painter.view)
  (antenna_x, antenna_y) = plain.antenna(view)
  var readings = List.filled(format.bins, u8(0))
  for bearing in 0..format.bearings {
    readings[boat_bin(format, bearing)] = 9
    _ = painter.paint(Sweep { turn: 2, bearing }, readings)
    readings[boat_bin(format, bearing)] = 0
  }

  for bearing in 0..format.bearings {
    angle = tau * F64(bearing) / F64(format.bearings)
    distance = (F64(boat_bin(format, bearing)) + 0.37) * F64(view.radius) / F64(format.bins)
    x = (antenna_x + distance * angle.sin()).floor().to_int(0, view.size - 1) else continue
    y = (antenna_y - distance * angle.cos()).floor().to_int(0, view.size - 1) else continue
    if painter.pixel(x, y) != :echo(9) { fail Broken { rule: "a boat lost at {x}, {y}" } }
  }
}

fn boat_bin(format: Format, bearing: Int) -> Int { bearing * 7919 % format.bins }

// A turn with no spokes leaves nothing fresh.
fn check_silence(edit painter: Painter) {
  _ = painter.advance(Sweep { turn: 3, bearing: painter.format.bearings - 1 })
  var fresh = 0
  painter.each_pixel(painter.whole_area(), (_, _, pixel) => {
    if pixel is not (:stale | :outside) { fresh += 1 }
  })

  if fresh > 0 {
    fail Broken { rule: "{fresh} pixels are fresh after a silent turn" }
  }
}

// On clear water, the gray pixels are those on a ring. Trying every ring on every pixel would take
// too long, so the more rings there are, the more pixels this skips.
fn check_rings(painter: Painter, spacing: RingSpacing) {
  (format, view) = (painter.format, painter.view)
  pixels = view.size * view.size
  var frame = List.filled(4 * pixels, u8(0))
  palette.draw(painter, painter.whole_area(), edit frame, spacing)
  stride = 1 + 2 * (pixels * (format.bins / spacing) / 50_000_000)
  for index in 0..pixels by stride {
    (x, y) = (index % view.size, index / view.size)
    is_gray = frame.load_le32(4 * index) == 0xff78_7878
    if is_gray != plain.is_on_a_ring(format, view, spacing, x, y) {
      fail Broken { rule: "{x}, {y} is wrong with rings {spacing} bins apart" }
    }
  }
}

// A restart leaves nothing fresh, and its area has each pixel in range just once.
fn check_restart(edit painter: Painter) {
  changed = painter.advance(Sweep { turn: 0, bearing: painter.format.bearings / 2 })
  size = painter.view.size
  var visits = List.filled(size * size, u8(0))
  painter.each_pixel(changed, (x, y, _) => { visits[y * size + x] += 1 })
  for index, count in visits {
    (x, y) = (index % size, index / size)
    pixel = painter.pixel(x, y)
    if not (pixel is :stale and count == 1) and not (pixel is :outside and count <= 1) {
      fail Broken { rule: "{x}, {y} is {pixel} after a restart, and was visited {count} times" }
    }
  }
}

// Compares every pixel with the model's as spokes go missing, come late, leave trails and restart.
fn check_mishaps(format: Format, view: View, next_view: View) {
  (count, lost) = (format.bearings, format.bearings / 5)
  var trial = Trial(format, view, Style { trail_turns: 5, noise_floor: 20 })
  trial.paint_all(0, count + lost)
  trial.check("a turn and a bit")
  if trial.shows(is_stale) {
    fail Broken { rule: "a pixel is stale with no spoke missing" }
  }

  trial.paint(count + lost + 1)
  trial.check("one missing spoke")
  trial.paint_all(count + lost + 2, 2 * count + 3)
  trial.check("crossing bearing 0")
  trial.set_view(next_view)
  trial.check("a new view")
  if not trial.shows(is_stale) { fail Broken { rule: "one missing spoke left no mark" } }

  trial.paint(count + lost)
  trial.check("a late spoke from the last turn")
  if trial.shows(is_stale) { fail Broken { rule: "a late spoke didn't fill its gap" } }

  trial.paint_all(2 * count + lost + 1, 2 * count + lost + 3)
  trial.check("a gap")
  trial.paint(2 * count + lost)
  trial.check("a late spoke from this turn")
  trial.paint(2 * count + lost + 2)
  trial.check("a repeated spoke")
  trial.paint_all(2 * count + lost + 3, 3 * count)
  trial.check("the end of that turn")
  trial.advance(6 * count + lost)
  trial.check("a long silence")
  trial.paint_all(6 * count + lost + 1, 7 * count + lost + 1)
  trial.check("a turn after the silence")
  if not trial.shows(pixel => pixel is :trail(_)) { fail Broken { rule: "no trail is left" } }

  trial.advance(2 * lost)
  trial.check("a restart")
  if trial.shows(pixel => pixel is :clear) { fail Broken { rule: "a restart left clear water" } }

  trial.paint_all(lost, count + lost)
  trial.check("a turn after the restart")
}

fn main() {
  if Env.args().any(arg => arg == "--largest") {
    check_main_rules(Format { bearings: 8192, bins: 4096 }, View { size: 16_384, radius: 8192 })
    check_main_rules(Format { bearings: 65_536, bins: 65_536 }, View { size: 1025, radius: 512 })
    return
  }

  usual = Format { bearings: 2048, bins: 1024 }
  check_main_rules(usual, View { size: 1025, radius: 512 })
  check_main_rules(usual, View { size: 1025, radius: 4096, offset_x: -900, offset_y: 300 })
  check_main_rules(Format { bearings: 65_536, bins: 64 }, View { size: 65, radius: 32 })
  check_main_rules(Format { bearings: 90, bins: 65_536 }, View { size: 513, radius: 300 })

  zoomed = View { size: 600, radius: 2000, offset_x: -400, offset_y: 100 }
  check_mishaps(usual, View { size: 1024, radius: 512 }, zoomed)
  check_mishaps(usual, zoomed, View { size: 1025, radius: 512 })
  small = View { size: 65, radius: 32 }
  check_mishaps(
    Format { bearings: 65_536, bins: 8 },
    View { size: 16, radius: 8 },
    View { size: 9, radius: 4 },
  )
  check_mishaps(Format { bearings: 20, bins: 65_536 }, small, View { ..small, offset_x: -9 })
}
