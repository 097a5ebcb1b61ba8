// What someone at the screen sees when the picture is drawn with range rings.
import radar { Area, Feed, Painter, Rect, RingSpacing, Style, View }
import random
import ../palette { Color, color, water }
import ./little_radar as little { at, boat, coarse, fine, new_feed, paint_turn, quiet, send_fine }
import ./picture { after_a_quiet_turn }
import ./plain { Few, Small }
import ./real_radar

const gray = Color { red: 120, green: 120, blue: 120 }

type Screen { size: Int, frame: List<u8> }

fn blank_screen(size: Int) -> Screen { Screen { size, frame: List.filled(4 * size * size, u8(0)) } }

fn drawn(painter: Painter, spacing: RingSpacing?) -> Screen {
  var screen = blank_screen(painter.view.size)
  palette.draw(painter, painter.whole_area(), edit screen.frame, spacing)
  screen
}

fn Screen.at(self, x: Int, y: Int) -> Color {
  start = 4 * (y * @size + x)
  Color { red: @frame[start], green: @frame[start + 1], blue: @frame[start + 2] }
}

fn Screen.shows(self, expected: Color, pixels: [(Int, Int)]) -> Bool {
  pixels.all(((x, y)) => @at(x, y) == expected)
}

fn Screen.grays_in_row(self, y: Int) -> List<Int> {
  List.filled_by(@size, x => x).filter(x => @at(x, y) == gray)
}

fn Screen.gray_count(self) -> Int { List.filled_by(@size, y => @grays_in_row(y).size).sum() }

fn clear_water(view: View = little.view) -> Painter { after_a_quiet_turn(little.format, view) }

test "there's a ring at each multiple of the spacing, and the last is within range" {
  painter = clear_water()
  screen = drawn(painter, 4)
  expect screen.gray_count() == 68
  expect screen.shows(gray, [(12, 8), (8, 4), (11, 10), (16, 8), (8, 0)])
  expect screen.shows(water, [(8, 8), (11, 8), (13, 8), (11, 11), (15, 8)])
  expect screen.at(0, 0) == Color { red: 0, green: 0, blue: 0 }
  expect painter.pixel(12, 8) == :clear
}

test "there's no ring beyond the last bin" {
  painter = clear_water()
  screen = drawn(painter, 3)
  expect screen.gray_count() == 48
  expect screen.shows(gray, [(11, 8), (14, 8)]) and screen.at(16, 8) == water

  too_wide = drawn(painter, each(9, 65_536))
  expect too_wide == drawn(painter, none) and too_wide.gray_count() == 0
}

test "a ring's radius isn't rounded" {
  screen = drawn(clear_water(View { size: 17, radius: 7 }), 3)
  expect screen.shows(gray, [(10, 8), (13, 8)]) and screen.shows(water, [(11, 8), (14, 8)])
  expect screen.gray_count() == 40
}

test "rings follow a pan and a zoom" {
  var painter = clear_water()
  painter.set_view(View { size: 17, radius: 16, offset_x: -8 })
  screen = drawn(painter, 4)
  expect screen.gray_count() == 42
  expect screen.shows(gray, [(8, 8), (16, 8), (0, 0)]) and screen.shows(water, [(4, 8), (12, 8)])
}

test "rings are centered on an antenna that's between pixels" {
  screen = drawn(clear_water(View { size: 16, radius: 8 }), 4)
  expect screen.gray_count() == 72 and screen.grays_in_row(8) == [0, 4, 11, 15]
}

test "redrawing the returned areas keeps the rings" {
  var painter = clear_water()
  var screen = drawn(painter, 4)
  for bearing in 0..3 {
    changed = painter.paint(at(1, bearing), if bearing == 2 { boat(80) } else { quiet })
    palette.draw(painter, changed, edit screen.frame, spacing: 4)
  }

  expect screen.at(13, 8) == color(:echo(80), 13, 8) and screen.at(12, 8) == gray
  expect screen == drawn(painter, 4)
}

test "a real radar has four rings" {
  set_time_limit(120s)
  painter = after_a_quiet_turn(real_radar.format, real_radar.view)
  screen = drawn(painter, 256)
  expect screen.gray_count() == 8064
  expect screen.grays_in_row(512) == [0, 128, 256, 384, 639, 767, 895, 1023]
}

test "a feed's painter has the same rings" {
  var feed = Feed(little.format, little.view, coarse)
  var screen = drawn(feed.painter, 4)
  for index in 0..8 {
    changed = feed.paint(45 * index, 450 * index, quiet)
    palette.draw(feed.painter, changed, edit screen.frame, spacing: 4)
  }

  expect screen == drawn(clear_water(), 4)
}

test "a ring has a gap at a feed's lost spoke, until the spoke comes and its area is redrawn" {
  var feed = new_feed(fine)
  send_fine(edit feed, 0, 43, lost: [40], boats: [41])
  var screen = drawn(feed.painter, 4)
  expect screen.at(8, 4) == gray and screen.at(12, 8) == color(:stale, 12, 8)
  expect screen.at(13, 8) == color(:stale_echo(80), 13, 8)

  changed = feed.paint(8, 4300, quiet)
  palette.draw(feed.painter, changed, edit screen.frame, spacing: 4)
  expect screen.at(12, 8) == gray and screen.at(13, 8) == color(:echo(80), 13, 8)
  expect screen == drawn(feed.painter, 4)
}

test "a boat on a ring isn't hidden, and nor is its trail" {
  var painter = after_a_quiet_turn(little.format, View { size: 17, radius: 4 }, little.style)
  for turn in [1, 2] {
    paint_turn(edit painter, turn, if turn == 1 { boat(80, bin: 3) } else { quiet })
    expect painter.pixel(10, 8) == if turn == 1 { :echo(80) } else { :trail(255) }
    expect drawn(painter, 4).at(10, 8) == color(painter.pixel(10, 8), 10, 8)
  }
}

test "a ring has a gap at the trail of a boat of one reading" {
  var painter = little.painter_after_turn(0)
  paint_turn(edit painter, 1, quiet)
  screen = drawn(painter, 5)
  expect screen.at(13, 8) == color(:trail(255), 13, 8) and screen.at(8, 3) == gray
}

test "rings that fill the picture don't hide a dead radar" {
  var painter = clear_water()
  expect drawn(painter, 1).grays_in_row(8).size == 16
  _ = painter.advance(at(1, 7))
  expect drawn(painter, 1) == drawn(painter, none)
}

test "any area gets the plain rings, and no other pixel is touched" (
  small: Small,
  spacing: Few,
  seed: u32,
) {
  (format, view) = (small.format(), small.view())
  var rng = random.new(seed), painter = after_a_quiet_turn(format, view, Style { trail_turns: 2 })

  // Some spokes go missing and some have echoes, so there's every kind of pixel.
  var area = Area.empty()
  for number in format.bearings..3 * format.bearings {
    if rng.below(6) == 0 { continue }
    readings = List.filled_by(format.bins, _ => if rng.below(9) == 0 { u8(80) } else { 0 })
    changed = painter.paint(at(number / format.bearings, number % format.bearings), readings)
    if rng.below(4) == 0 { area.add(changed) }
  }

  // This box may be inside out, or stick out of the picture.
  edges = List.filled_by(4, _ => if rng.below(8) == 0 { 0xffff } else { u16(rng.below(26)) })
  box = Area.of(Rect { left: edges[0], top: edges[1], right: edges[2], bottom: edges[3] })
  asked = each(area, box, painter.whole_area())

  var screen = blank_screen(view.size), expected = List<u8>()
  palette.draw(painter, asked, edit screen.frame, spacing)
  for y in 0..view.size {
    for x in 0..view.size {
      pixel = painter.pixel(x, y)
      is_gray = plain.is_on_a_ring(format, view, spacing, x, y) and pixel is :clear
      Color { red, green, blue } = if is_gray { gray } else { color(pixel, x, y) }
      expected.extend(if asked.has(x, y) { [red, green, blue, 255] } else { [0, 0, 0, 0] })
    }
  }

  expect screen.frame == expected
}
