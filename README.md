# radar
A Stet package that paints radar spokes into a square picture. It leaves no holes where the spokes spread apart, keeps the strongest echo where they crowd together, draws fading trails, and marks a sector stale when its spokes go missing. Each spoke returns the small area that has to be redrawn.

## Using it
Add this folder to your program with `stet add FOLDER harbor/radar`.

```stet
import harbor/radar { Format, Painter, Style, View }
import harbor/radar/palette
import harbor/radar/simulator { Antenna, Target }

fn main() {
  format = Format { bearings: 2048, bins: 1024 }
  view = View { size: 512, radius: 256, offset_x: -100 }  // The antenna is left of the center.
  var painter = Painter(format, view, Style { trail_turns: 10 })
  var frame = List.filled(4 * view.size * view.size, u8(0))  // RGBA.
  palette.draw(painter, painter.whole_area(), edit frame)

  // This kayak is a single reading, and paddles north.
  kayak = Target { east: 402.0, north: 2.0, strength: 60, north_speed: 20.0 }
  var antenna = Antenna(format, [kayak])
  for _ in 0..2 * format.bearings {
    spoke = antenna.next_spoke()
    changed = painter.paint(spoke.at, spoke.readings)
    palette.draw(painter, changed, edit frame)
  }

  Console.print("{painter.pixel(256, 250)} {painter.pixel(256, 255)}")  // echo(60) trail(255)
}
```

| Call | What it does |
|-|-|
| `Painter(format, view, style)` | Builds the tables. Everything in range is stale until its spokes arrive. |
| `paint(Sweep { turn, bearing }, readings)` | Paints a spoke of one byte for each bin, marks any that it skipped as missing, and returns the area to redraw. |
| `advance(Sweep { turn, bearing })` | Marks the spokes that should have come by now as missing. **With a real radar, call it from a timer,** or one that stops sending leaves its last picture looking fresh. |
| `pixel(x, y)`, `each_pixel(area, visit)` | Read the picture. A pixel is `outside`, `clear`, `trail(level)`, `echo(strength)`, `stale` or `stale_echo(strength)`. |
| `set_view(view)` | Pans, zooms or resizes, and keeps the echoes, trails and stale sectors. Redraw `whole_area()` afterward. |
| `area.rects()`, `area.bounds()`, `area.add(other)` | An area is up to 16 small boxes along the spoke. Add up those of one frame's spokes, and draw once. |

Bearing 0 points up, and bearings go clockwise. `turn` goes up by one each time that the antenna comes back to bearing 0. A spoke may come late or twice, until the antenna passes its bearing again, and after that it's refused.

The demo saves a picture of a harbor with ships, trails and a stale sector:

    stet build demo/main.stet -o tmp/demo && tmp/demo tmp/harbor.bmp

## Size and speed
A radar can have up to 65,536 bearings and 65,536 bins, and a picture can be 16,384 pixels wide. Besides its tables, a painter takes 8 bytes for each pixel and 2 for each reading in a turn. bench/main.stet gave these times on one core of a 2.7 GHz Xeon:

| Bearings × bins | Picture | Tables | Building them | Painting a turn | Drawing it as RGBA |
|-|-|-|-|-|-|
| 2048 × 1024 | 1024 × 1024 | 3 MB | 0.13 s | 5 ms | 12 ms |
| 8192 × 4096 | 2048 × 2048 | 23 MB | 0.9 s | 55 ms | 30 ms |
| 8192 × 4096 | 16,384 × 16,384 | 440 MB | 30 s | 1.3 s | 3 s |

core/geometry.stet assigns readings to pixels, core/routes.stet packs that into steps of two bytes, and core/canvas.stet follows them to paint.

## What's proved
These hold for every call that returns. Indexes and sums are checked at run time.
- `paint` refuses a spoke exactly when its bearing or its length is wrong, or the painter has passed its bearing again. A refused spoke changes nothing.
- When an echo is compared with anything else in its pixel, the result is that echo or a stronger one. One step of painting keeps the greatest value that its pixel has been given in the turn.
- A pixel that's marked stale reads as stale, and only a clear pixel gets the water's color.
- Each fade lowers a trail until it's clear water, and what has faded never reads as an echo.
- Adding areas, or taking their bounds, loses no pixel.

## What's only tested
The loops that apply those steps, drawing, and everything about the picture as a whole: that the tables leave no holes and put each reading in the right pixel, that the right pixels are marked stale, that an echo lasts a turn, that the returned area covers every change, and `set_view`. The tests compare the tables with plain geometry and the painter with a slow model, on generated radars, views and spokes. test/full_size.stet looks for holes, lost boats and missed stale marks at real sizes, and slow/largest.sh does at the limits.
