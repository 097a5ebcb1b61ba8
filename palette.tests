import ./radar { Format, Style, Sweep, View }

test "no faint echo, old trail or stale pixel is close to the water's color" (level: u8, x: u8) {
  pixel = each(Pixel.echo(level), :trail(level), :stale, :stale_echo(level))
  Color { red, green, blue } = color(pixel, x, 0)
  expect (Int(red) - water.red).abs()
      + (Int(green) - water.green).abs()
      + (Int(blue) - water.blue).abs()
    >= 50
}

fn brightness(pixel: Pixel, x: Int, y: Int) -> Int {
  Color { red, green, blue } = color(pixel, x, y)
  Int(red) + green + blue
}

test "a trail gets darker as it fades" {
  for level in 1..254 {
    expect brightness(:trail(u8(level)), 0, 0) < brightness(:trail(u8(level + 2)), 0, 0)
  }
}

test "a stale sector has light and dark stripes" (x: u8, y: u8) {
  row = List.filled_by(8, right => brightness(:stale, Int(x) + right, y))
  expect row.any(light => row.any(dark => light >= dark + 150))
}

test "drawing each spoke's area gives the same frame as drawing everything" {
  size = 23
  view = View { size, radius: 14, offset_x: -5, offset_y: 3 }
  var painter = Painter(Format { bearings: 16, bins: 9 }, view, Style { trail_turns: 2 })
  var frame = List.filled(4 * size * size, u8(0))
  draw(painter, painter.whole_area(), edit frame)
  for number in 0..50 {
    if number % 7 == 3 { continue }
    var readings = List.filled(9, u8(0))
    readings[number % 9] = u8(5 * number)
    changed = painter.paint(Sweep { turn: u32(number / 16), bearing: number % 16 }, readings)
    draw(painter, changed, edit frame)

    var expected = List<u8>()
    for y in 0..size {
      for x in 0..size {
        Color { red, green, blue } = color(painter.pixel(x, y), x, y)
        expected.extend([red, green, blue, 255])
      }
    }

    expect frame == expected
  }
}

test "an area from before the picture shrank draws what's left of it" {
  var painter = Painter(Format { bearings: 4, bins: 4 }, View { size: 9, radius: 4 })
  area = painter.whole_area()
  painter.set_view(View { size: 2, radius: 4 })
  var frame = List.filled(16, u8(0))
  draw(painter, area, edit frame)
  expect not frame.has(0)
}
