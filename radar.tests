// Each test here is a thing that someone watching the screen would notice.
import ./tests/picture { pixels_of }
import ./tests/plain { Small }

// Four bins share each pixel along a spoke, and at the rim the spokes are two pixels apart.
const format = Format { bearings: 32, bins: 40 }
const view = View { size: 21, radius: 10 }

fn at(turn: Int, bearing: Int) -> Sweep { Sweep { turn: u32(turn), bearing } }

fn quiet() -> List<u8> { List.filled(format.bins, u8(0)) }

fn echo_at(bin: Int, strength: u8) -> List<u8> {
  var readings = quiet()
  readings[bin] = strength
  readings
}

// Paints clear water on the bearings from..to.
fn Painter.paint_quiet(edit self, turn: Int, from: Int = 0, to: Int = format.bearings) {
  for bearing in from..to { _ = @paint(at(turn, bearing), quiet()) }
}

test "nothing is clear before the first spoke" {
  painter = Painter(format, view)
  expect painter.pixel(10, 10) == :stale and painter.pixel(0, 0) == :outside
  expect pixels_of(painter).all(pixel => pixel is :stale | :outside)
}

test "a complete turn replaces every pixel within range" (small: Small) {
  var painter = Painter(small.format(), small.view())
  for turn, strength in [u8(200), 7] {
    painter.paint_whole_turn(
      u32(turn),
      List.filled_by(small.bearings, _ => List.filled(small.bins, strength)),
    )
    for index, pixel in pixels_of(painter) {
      is_within_range = plain.is_within_range(small.view(), index % small.size, index / small.size)
      expect pixel == :echo(strength) or (pixel == :outside and not is_within_range)
    }
  }
}

// Spoke 1 clips a corner of this pixel, whose center is 8.06 pixels from the antenna.
test "a thin breakwater has no gap where a spoke clips a pixel" {
  var painter = Painter(format, view)
  for bearing in 0..32 { _ = painter.paint(at(0, bearing), echo_at(32, 200)) }
  expect painter.pixel(11, 2) == :echo(200)
}

test "the strongest reading in a pixel wins, whichever comes first" {
  var painter = Painter(format, view)
  strongest = each(0, 13, 31)
  for bearing in 0..32 {
    _ = painter.paint(
      at(0, bearing),
      echo_at(bearing % 2, if bearing == strongest { 255 } else { 9 }),
    )
  }

  expect painter.pixel(10, 10) == :echo(255)
}

test "the faintest echo in any one reading shows for a whole turn, and then goes" {
  (bearing, bin) = (each(0, 1, 12, 31), each(0, 3, 4, 21, 39))
  (x, y) = plain.position(format, view, bearing, bin)
  (column, row) = (x.to_int_clamped(0, 20), y.to_int_clamped(0, 20))
  var painter = Painter(format, view)
  painter.paint_quiet(0)
  painter.paint_quiet(1, to: bearing)
  _ = painter.paint(at(1, bearing), echo_at(bin, 1))
  for next in 32 + bearing + 1..=64 + bearing {
    expect painter.pixel(column, row) == :echo(1)
    _ = painter.paint(at(next / 32, next % 32), quiet())
  }

  painter.paint_quiet(2, from: bearing + 1)
  expect painter.pixel(column, row) == :clear
}

// With due = 2 and delay = 7, turn 0's bearing 2 comes just after turn 1's bearing 1.
test "an echo stays until a turn after its spoke was due, however late it came" {
  (due, delay, is_silent, moves_view) =
    (each(0..8), each(0..8), each(false, true), each(false, true))
  eight = Format { bearings: 8, bins: 40 }
  (x, y) = plain.position(eight, view, due, 30)
  (column, row) = (x.to_int_clamped(0, 20), y.to_int_clamped(0, 20))
  var painter = Painter(eight, view)
  for number in 0..=due + delay {
    if number != due { _ = painter.paint(at(number / 8, number % 8), quiet()) }
  }

  _ = painter.paint(at(0, due), echo_at(30, 5))
  for number in due + delay + 1..=due + 8 {
    if moves_view { painter.set_view(view) }
    expect painter.pixel(column, row) == :echo(5)
    next = at(number / 8, number % 8)
    _ = if is_silent { painter.advance(next) } else { painter.paint(next, quiet()) }
  }

  expect painter.pixel(column, row) == if is_silent { Pixel.stale } else { :clear }
}

test "the last of the most bins is painted" {
  var painter = Painter(Format { bearings: 4, bins: 65_536 }, view)
  var readings = List.filled(65_536, u8(0))
  readings[65_535] = 3
  _ = painter.paint(at(0, 1), readings)
  expect painter.pixel(20, 10) == :echo(3) and painter.pixel(19, 10) == :clear
}

test "one missing spoke among the most bearings makes their pixel stale" {
  var painter = Painter(Format { bearings: 65_536, bins: 1 }, View { size: 1, radius: 1 })
  expect painter.pixel(0, 0) == :stale
  for bearing in 1..65_536 { _ = painter.paint(at(0, bearing), [0]) }
  expect painter.pixel(0, 0) == :stale
  _ = painter.paint(at(0, 0), [0])
  expect painter.pixel(0, 0) == :clear
}

test "a reading at the noise floor is clear water, and one above it is an echo" {
  var painter = Painter(format, view, Style { noise_floor: 30 })
  _ = painter.paint(at(0, 0), echo_at(36, 30))
  _ = painter.paint(at(0, 8), echo_at(36, 31))
  expect painter.pixel(10, 1) == :clear and painter.pixel(19, 10) == :echo(31)
}

test "a skipped spoke leaves its sector stale until it's seen again" {
  var painter = Painter(format, view)
  painter.paint_quiet(0)
  painter.paint_quiet(1, to: 8)
  painter.paint_quiet(1, from: 9)
  painter.paint_quiet(2, to: 8)
  for x in 10..21 { expect painter.pixel(x, 10) == :stale }
  expect painter.pixel(5, 10) == :clear and painter.pixel(19, 8) == :clear

  painter.paint_quiet(2, from: 8, to: 9)
  expect pixels_of(painter).all(pixel => pixel is :clear | :outside)
}

test "a stale pixel keeps the echo that another spoke saw" {
  var painter = Painter(format, view)
  _ = painter.paint(at(0, 0), echo_at(0, 77))
  painter.paint_quiet(0, from: 2)
  expect painter.pixel(10, 10) == :stale_echo(77)
}

test "a late spoke fills its own gap, even from across bearing 0" {
  var painter = Painter(format, view)
  painter.paint_quiet(0, to: 24)
  painter.paint_quiet(0, from: 25)
  painter.paint_quiet(1, to: 3)
  expect painter.pixel(1, 10) == :stale
  _ = painter.paint(at(0, 24), echo_at(36, 5))
  expect painter.pixel(1, 10) == :echo(5) and painter.pixel(10, 10) == :clear
}

test "a repeated spoke neither wipes out an echo nor ages a trail" {
  var painter = Painter(format, view, Style { trail_turns: 2 })
  _ = painter.paint(at(0, 0), echo_at(36, 5))
  _ = painter.paint(at(0, 0), quiet())
  expect painter.pixel(10, 1) == :echo(5)
  for _ in 0..3 { _ = painter.paint(at(1, 0), quiet()) }
  expect painter.pixel(10, 1) == :trail(255)
}

test "a spoke from a turn ago can't make a missing sector look clear" {
  var painter = Painter(format, view)
  _ = painter.advance(at(1, 8))
  expect painter.paint(at(0, 8), quiet()) fails :too_late
  expect painter.pixel(19, 10) == :stale
  expect painter.paint(at(0, 9), quiet()) succeeds
}

test "a radar that falls silent goes stale, however long the silence" {
  var painter = Painter(format, view)
  painter.paint_quiet(0)
  expect painter.advance(at(0, 31)).is_empty()
  _ = painter.advance(at(each(1, 2, 5, 0xffff_ffff), 31))
  expect pixels_of(painter) == pixels_of(Painter(format, view))
}

test "the last turn of all takes its spokes, even late" {
  var painter = Painter(format, view)
  painter.paint_quiet(0xffff_ffff, from: 1)
  _ = painter.paint(at(0xffff_ffff, 0), echo_at(36, 5))
  expect painter.pixel(10, 1) == :echo(5) and painter.pixel(10, 10) == :clear
  expect painter.paint(at(0, 0), quiet()) fails :too_late
}

test "the first spoke changes only its own area, whatever its turn" {
  var painter = Painter(format, view)
  expect painter.paint(at(9000, 24), quiet()).bounds()
    == Rect { left: 0, top: 10, right: 11, bottom: 11 }
}

test "the area is small for a spoke that's missing, late, on time or just after a gap" {
  var painter = Painter(Format { bearings: 512, bins: 1 }, View { size: 256, radius: 128 })
  for first in 0..512 by 4 {
    areas = [
      painter.advance(at(0, first)),
      painter.paint(at(0, first), [0]),
      painter.paint(at(0, first + 1), [0]),
      painter.paint(at(0, first + 3), [0]),
    ]

    for area in areas {
      var visits = 0
      painter.each_pixel(area, (_, _, _) => { visits += 1 })
      expect visits < 256 * 256 / 60
    }
  }
}

test "an echo leaves a trail that fades with each turn" {
  var painter = Painter(format, view, Style { trail_turns: 3 }), seen = List<Pixel>()
  for turn in 0..6 {
    _ = painter.paint(at(turn, 0), if turn == 0 { echo_at(36, each(1, 255)) } else { quiet() })
    painter.paint_quiet(turn, from: 1)
    seen.push(painter.pixel(10, 1))
  }

  expect seen[1..] == [Pixel.trail(255), :trail(170), :trail(85), :clear, :clear]
}

test "the longest and brightest trail doesn't hide the faintest echo" {
  var painter = Painter(format, view, Style { trail_turns: 65_000 })
  _ = painter.paint(at(0, 0), echo_at(0, 255))
  _ = painter.paint(at(1, 0), echo_at(1, 1))
  painter.paint_quiet(1, from: 1)
  expect painter.pixel(10, 10) == :echo(1)
}

test "a trail goes on fading while the radar is silent" {
  (turn, expected) =
    each((101, Pixel.trail(155)), (255, :trail(1)), (256, :clear), (65_540, :clear))
  var painter = Painter(format, view, Style { trail_turns: 255 })
  _ = painter.paint(at(0, 0), echo_at(36, 9))
  painter.paint_quiet(turn)
  expect painter.pixel(10, 1) == expected
}

test "moving the view keeps echoes, trails and stale sectors" {
  var painter = Painter(format, view, Style { trail_turns: 4 })
  _ = painter.paint(at(0, 8), echo_at(36, 50))
  _ = painter.paint(at(1, 0), echo_at(36, 60))
  painter.paint_quiet(1, from: 1, to: 24)
  painter.paint_quiet(1, from: 25)
  painter.set_view(View { size: 31, radius: 10, offset_x: 3, offset_y: -2 })
  expect painter.pixel(18, 4) == :echo(60) and painter.pixel(27, 13) == :trail(255)
  expect painter.pixel(9, 13) == :stale and painter.pixel(18, 20) == :clear
  expect painter.pixel(2, 13) == :outside
  expect painter.whole_area().rects() == [Rect { left: 0, top: 0, right: 31, bottom: 31 }]
}

// The antenna is on the bottom edge, so half of bearing 24's sector is in the picture.
test "a spoke along the picture's edge shows its boat, and is stale when it's missing" {
  var painter = Painter(format, View { size: 10, radius: 5, offset_y: 5 })
  painter.paint_quiet(0, to: 24)
  painter.paint_quiet(0, from: 25)
  expect painter.pixel(1, 9) == :stale
  _ = painter.paint(at(0, 24), echo_at(28, 5))
  expect painter.pixel(1, 9) == :echo(5)
}

test "the tables' size counts a leg for each pixel in range, and isn't much more" {
  painter = Painter(Format { bearings: 64, bins: 128 }, View { size: 256, radius: 128 })
  in_range = pixels_of(painter).count(pixel => pixel is not :outside)
  expect 2 * in_range <= painter.table_bytes() < 3 * in_range
}

test "a bad spoke is refused" {
  var painter = Painter(format, view)
  expect painter.paint(at(0, -1), quiet()) fails :no_such_bearing(-1)
  expect painter.paint(at(0, 32), quiet()) fails :no_such_bearing(32)
  expect painter.advance(at(0, 32)) fails :no_such_bearing(32)
  expect painter.paint(at(0, 0), []) fails :wrong_bin_count(0)
  expect painter.paint(at(0, 0), quiet() + [u8(0)]) fails :wrong_bin_count(41)
  expect pixels_of(painter) == pixels_of(Painter(format, view))
}
