# radar
This Stet package paints what a turning radar sees into a square picture. It leaves no holes far from the antenna, keeps the smallest boat's echo, draws fading trails, and marks any water that the radar failed to see.

A radar looks in one direction at a time, and each direction is called a *bearing*. Bearing 0 points up, and the others follow clockwise. What the radar sends for one direction is a *spoke*. A spoke is divided by distance into *bins*, nearest first, and has a reading of one byte for each, which is the strength of the echo from there. A pixel is *stale* while one of its spokes is missing, as they all are at the start, so anything could be there.

## A first picture
Add this folder to your program with `stet add FOLDER harbor/radar`. That and your program's first proof each take about half a minute. This program paints one turn of a tiny radar:

```stet
import harbor/radar { Format, Painter, Sweep, View }

fn main() {
  var painter = Painter(Format { bearings: 8, bins: 8 }, View { size: 17, radius: 8 })
  for bearing in 0..8 {
    if bearing == 6 { continue }  // The spoke due west is lost.
    var readings = List.filled(8, u8(0))
    if bearing == 2 { readings[5] = 80 }  // There's a boat due east.
    _ = painter.paint(Sweep { turn: 0, bearing }, readings)
  }

  Console.print("east: {painter.pixel(13, 8)}")
  Console.print("south: {painter.pixel(8, 13)}")
  Console.print("west: {painter.pixel(3, 8)}")
}
```

It prints:

```text
east: echo(80)
south: clear
west: stale
```

The `Format` describes the radar. The `View` gives the picture's size and the radar's range, both in pixels, and its `offset_x` and `offset_y` move the antenna off center. You can also pass a `Style`, whose `trail_turns` says how many turns a trail lasts, and whose `noise_floor` is the strongest reading that counts as clear water. Both are 0 by default.

## Painting a real radar's spokes
A real radar's spokes have angles and times. A `Feed` spreads each one over the bearings that it covers, counts the turns, and notices when the spokes stop. This loop needs your own drivers for the radar and the screen.

```stet
import harbor/radar { Area, Feed, FeedSettings, Format, Style, Time, View }
import harbor/radar/palette
import tasks

fn now() -> Time { Clock.monotonic_micros() / 1000 }

// Your driver notes now() as each spoke arrives, even while the loop below is busy.
data Spoke { angle: Int, arrived: Time, readings: List<u8> }

// These stand for your own drivers.
port Radar { take_spokes() -> List<Spoke> }  // Those that have come since the last call.
port Screen { show(frame: [u8]) }

fn watch() {
  format = Format { bearings: 2048, bins: 1024 }
  view = View { size: 1024, radius: 512 }
  settings = FeedSettings { steps: 1400, north: 0, width: 1, turn_time: 2500, grace: 100 }
  var feed = Feed(format, view, settings, Style { trail_turns: 10 })
  var frame = List.filled(4 * view.size * view.size, u8(0))  // RGBA.
  spacing = 256  // A range ring every 256 bins.
  palette.draw(feed.painter, feed.painter.whole_area(), edit frame, spacing)

  loop {
    // The clock is read first, so that no spoke from before the tick's time is still waiting.
    var time = now(), changed = Area.empty()
    for spoke in Radar.take_spokes() {
      time = max(time, spoke.arrived)
      area = feed.paint(spoke.angle, spoke.arrived, spoke.readings) catch refusal {
        Log.line("dropped a spoke: {refusal}")
        continue
      }

      changed.add(area)
    }

    changed.add(feed.tick(time))  // Even if no spoke came.
    palette.draw(feed.painter, changed, edit frame, spacing)
    Screen.show(frame)
    if tasks.sleep(16ms) is not :woke { return }
  }
}
```

- `paint(angle, time, readings)` paints a spoke, and returns the area to redraw.
- `tick(time)` marks overdue spokes as missing, and returns the area to redraw. **Call it on every frame,** or a radar that stops sending leaves its last picture looking fresh.

Time is in whole milliseconds. **Use one clock, and give each spoke the time when it arrived.** Note that time where a pause can't hold it up, such as on the driver's own thread, and then a pause of any length does no harm. A tick's time should be no earlier than the spokes that you've painted, and no later than those that are still waiting.

| Setting | Range | What to give it |
|-|-|-|
| `steps` | 1 to 65,536 | How many angles, or *steps*, the radar has in a turn. They go clockwise. |
| `north` | 0 to steps − 1 | The angle that points up. |
| `width` | 1 to steps | How many steps one spoke covers. |
| `turn_time` | 100 to 60,000 ms | How long the antenna takes to go round. A small error doesn't add up. |
| `grace` | 0 to 60,000 ms | How long a spoke may be overdue before it's marked missing. |

**The width** should be the largest gap between the angles of two spokes in a row, when none is lost. That's 1 for a radar that sends every angle, and 6 for one that sends 1,400 evenly spaced spokes over 8,192 steps. With less, stale slivers show between the spokes, and with more, echoes are smeared.

**The grace** should be a little more than the longest wait between two deliveries from a healthy radar, with the network's delay. For batches that come every 60 ms, 100 will do. With less, a stale wedge flickers ahead of the antenna, and with more, a dead radar takes longer to show.

A spoke *jumps* if it's ahead of where the antenna should be by more than the width plus what the antenna turns in one grace, which is 57 steps in the loop above. A lone jump is probably a wrong angle, so it counts as a late spoke of the turn before.

## Painting by turn number
If your spokes already have bearings and turn numbers, use a `Painter` by itself. The turn goes up by one each time that the antenna comes back to bearing 0. This program follows a kayak with the package's simulated antenna:

```stet
import harbor/radar { Format, Painter, Style, View }
import harbor/radar/palette
import harbor/radar/simulator { Antenna, Target }

fn main() {
  format = Format { bearings: 2048, bins: 1024 }
  view = View { size: 512, radius: 256, offset_x: -100 }  // The antenna is left of the center.
  var painter = Painter(format, view, Style { trail_turns: 10 })
  var frame = List.filled(4 * view.size * view.size, u8(0))  // RGBA.
  palette.draw(painter, painter.whole_area(), edit frame)

  // This kayak is a single reading, and paddles north.
  kayak = Target { east: 402.0, north: 2.0, strength: 60, north_speed: 20.0 }
  var antenna = Antenna(format, [kayak])
  for _ in 0..2 * format.bearings {
    spoke = antenna.next_spoke()
    changed = painter.paint(spoke.at, spoke.readings)
    palette.draw(painter, changed, edit frame)
  }

  Console.print("{painter.pixel(256, 250)} {painter.pixel(256, 255)}")
}
```

It prints the kayak's place now and a turn ago:

```text
echo(60) trail(255)
```

- `paint(sweep, readings)` paints a spoke, marks any that it skipped as missing, and returns the area to redraw. A spoke may come late or twice. Once the antenna has passed its bearing again, it's refused as `too_late`.
- `advance(sweep)` marks the spokes that should have come by now as missing, and returns the area to redraw. **Call it from a timer** that keeps in step with the radar, for the same reason as a feed's `tick`.

If `advance` names a spoke that would be too late, the count *starts over*, which `paint` never makes it do. The antenna goes round once with no spokes, and then on to that bearing, and that place takes the turn number that you gave. So `advance` is the cure when `paint` keeps failing with `too_late`:
- If the radar restarted, set your timer to its new count, and call `advance` with that. A timer that's left on the old count would shut the radar out again.
- If a spoke with a wild turn number was accepted, call `advance` with the true count.
- If your timer ran ahead of a paused radar, set it back to the refused spoke, call `advance` with that, and paint the spoke again.

## Reading and drawing the picture
A feed's picture is in `feed.painter`.

- `pixel(x, y)` returns `outside`, `clear`, `trail(level)`, `echo(strength)`, `stale` or `stale_echo(strength)`. A stale echo is one that was seen in a stale pixel.
- `each_pixel(area, visit)` visits an area's pixels in no set order, and `palette.draw(painter, area, edit frame)` colors them.
- An area is up to 16 boxes, which may overlap. `rects()` lists them, `bounds()` puts one box around them all, and `add(other)` joins two areas.
- `set_view(view)`, on a painter or a feed, pans, zooms or resizes the picture. Redraw `whole_area()` afterward.

If you also give `palette.draw` a spacing, it draws a gray *range ring* round the antenna at each multiple of that many bins, up to and including the radar's number of bins. Rings change neither what a pixel reads as nor the areas that are returned. Redraw `whole_area()` when you change the spacing.

The demo saves a picture of a harbor with ships, trails, range rings and a stale sector:

    stet build demo/main.stet -o tmp/demo && tmp/demo tmp/harbor.bmp

## Speed
bench/main.stet gave these times on one core of a server:

| Bearings × bins | Picture | Tables | Building them | Painting a turn | Drawing it as RGBA |
|-|-|-|-|-|-|
| 2048 × 1024 | 1024 × 1024 | 3 MB | 0.16 s | 6 ms | 12 ms |
| 8192 × 4096 | 2048 × 2048 | 23 MB | 1.1 s | 64 ms | 30 ms |
| 8192 × 4096 | 16,384 × 16,384 | 440 MB | 28 s | 1.2 s | 2.7 s |

Four range rings add up to about 15% to the drawing, and drawing without rings spends no time on them. A feed adds up to 0.1 µs for each spoke, and a silence of any length takes it no longer to handle than a few turns.

## Limits
### Size and time
- A radar can have up to 65,536 bearings and 65,536 bins, and a picture can be 16,384 pixels wide. Rings can be from 1 to 65,536 bins apart, and a feed's time goes from 0 to 2^53.
- Besides its tables, a painter takes 8 bytes for each pixel and 2 for each reading in a turn. Building the tables briefly takes more if there are many bearings: 1.1 GB for 65,536 of them in a picture of 2048 × 2048, whose tables are 180 MB.
- `set_view` builds new tables, so on a large radar it takes over a second.
- The drawing times above are for adding up a frame's areas and drawing once a frame. Drawing after each spoke, as the kayak's example does, is much slower on a large radar.
- Rings that are close together on the screen cost more. On clear water, drawing a spoke at a time takes twice as long if they're 16 pixels apart, and 7 times at 1.5 pixels, which is about the worst. For the whole picture at once, that's 1.2 and 3 times.

### A feed's limits
- **A spoke that's delayed by over half a turn time counts as a later turn's,** whatever the grace. Its echoes show as new, and the bearings that it seems to have skipped go stale and lose their boats. So spokes that wait through a `set_view` need their arrival times, or up to half of the boats vanish.
- **A time that's earlier than the last call's means that the clock was set back.** The feed takes it that no time passed between the two, and runs on from there. So two clocks that disagree would add their difference again and again.
- **Some wrong angles are believed.** They are an error too small to be a jump, a jump that directly follows another, and a lone jump that's too late for the turn before, as it is on a bearing that the antenna has already reached. The bearings that such a spoke skips go stale and lose their boats until their own spokes come, which after two jumps can be half of the sea.
- **A jump that isn't believed is still painted at the angle that it gave.** Its echoes show there until the antenna arrives, and it ends a stale mark, as any spoke does.
- **An antenna that only crawls isn't noticed.** The feed reckons afresh from each spoke that gets further round, so the rest of the picture looks fresh however old it is. An antenna that jams on a single angle is noticed, even if it keeps sending.
- **Where spokes share a bearing, a boat can blink,** from that bearing's first spoke of a turn until its own.
- **A lost spoke leaves no mark if its neighbors cover all of its steps.** With 1,400 spokes over 2,048 steps and the advised width of 2, that was 3 of 40. A greater width hides more.

### A painter's limits
- **A wild turn number that's accepted erases trails for good.** Starting the count over doesn't bring them back.
- **A timer that falls a whole turn behind the spokes makes the picture stale,** since that looks just like a restart. While it's behind by less, `advance` does nothing.
- **A timer that's ahead by less than a turn hides boats, and nothing is refused.** Each echo goes a turn after the timer said that it was due, so with a timer that's 1,843 of 2,048 bearings ahead, a boat shows a tenth of the time. The sign is a stale sector, as wide as the timer is ahead, that goes round just ahead of the spokes although they keep coming. To recover, set the timer back to the latest spoke and go on calling `advance`, and the picture is whole within a turn. To prevent it, set the timer from each spoke that gets further round.
- **An old echo stays until the antenna has passed the last of its pixel's bearings.** Due north and next to the antenna, that adds nearly a whole turn, and a feed's picture is no different.

## What's proved
These hold for every radar, view and style, after any sequence of calls that return. The main claims are in radar.stet, pixels.stet, feed.stet, laws.stet and palette.stet. **The proofs stop at the trigonometry,** so a pixel's readings and bearings here are those that core/geometry.stet links to it.

### Of a painter's own calls
- **No pixel is left out.** A pixel whose center is within range has some reading, and never reads as `outside`. After a complete turn, painted in order and on time, it isn't stale. Its echo is then that turn's strongest reading above the noise floor, if there is one.
- **No boat is lost.** An accepted spoke's echoes show at once in their pixels, unless a stronger one does. That includes late and repeated spokes, and stale pixels. They stay until the antenna passes that bearing again, a turn after the spoke was due, or the count starts over.
- **Nothing is made up.** A pixel's echo is the strongest of its latest readings, and its trail is their brightest. The one exception is the old echo or trail that stays while the antenna is partway across the pixel.
- **Water that the radar didn't see is never clear.** A pixel is stale exactly when one of its bearings has had no spoke yet, or none since `paint` skipped it or `advance` passed it.
- **The count starts over exactly as described above.** Every pixel is then stale or outside, and echoes and trails have aged by the antenna's one or two passes. After any `advance` that succeeds, `paint` accepts a well-formed spoke from that place or any later one.
- **A trail starts at full brightness,** dims evenly, and lasts exactly `trail_turns` turns. It goes on fading while a stale mark hides it.
- **Redrawing the returned area is enough.** No pixel outside it has changed, and a spoke that skips none returns just its own bearing's area. Adding areas or taking their `bounds` loses no pixel, and `rects` covers exactly an area. `each_pixel` visits each of an area's pixels in the picture once, and no other, with what `pixel` would return. So it's safe to blend them over a chart.
- **`set_view` keeps each bearing's latest echoes, trails and missing mark,** and these rules hold in the new view.
- **`paint` refuses a spoke exactly when its bearing or its length is wrong, or it's too late.** `advance` refuses just a wrong bearing. A refused call changes nothing.

### Of a feed
- **It refuses a spoke exactly when its angle is outside 0 to steps − 1, or its length is wrong.** So it never runs out of turns. A refusal changes nothing, not even the feed's time.
- **A spoke's echoes show at once** on each bearing that it covers, unless a stronger one does.
- **The bearing nearest to an unseen step is stale, even if other spokes share it.** A step becomes *unseen* just when a spoke gets further round than any before it and leaves that step uncovered on the way. It stays so until a spoke covers it.
- **A spoke that lands behind the furthest one removes no echo and makes nothing stale.** That includes a lone jump that lands there.
- **A silent radar's picture goes stale.** Two turn times and the grace after the last spoke, a tick leaves every pixel stale or outside, whatever ticks came between.
- **Redrawing the returned area is enough,** and `set_view` keeps what a painter's does.

### Of drawing, and the whole package
- **Only a clear pixel gets the water's color,** and `palette.color` never gives two kinds of pixel the same one.
- **A ring covers only clear water.** It never changes the color of an echo, a trail or a stale pixel, or makes another kind of pixel look like one.
- **Each ring is at its true distance, and within range.** A pixel is on a ring exactly when its center is at most the ring's radius from the antenna, and more than that radius less one pixel, with no rounding. Drawing with rings reads each of an area's pixels once, and no other.
- **No index or sum in the package goes out of range.**

## What's only tested
- **That an echo is drawn where it is.** Each reading in view should be linked to the pixel under it, and to no far-off one. The tests compare the links with plain geometry, on generated radars and views.
- **That a pixel has the right readings,** which are the one that covers its center and, with its neighbor, every bin between them. So it's only tested that a circle of echoes has no gap, and that the pixels which go stale are those in the missing sector.
- **That one spoke's area is small.**
- **The rest of a feed's picture.** That's which turn a spoke goes in, which jumps are believed, that a spoke paints just its own readings on just its own bearings and ends their stale marks, that a tick marks just what's overdue, and that echoes and trails last their turns.
- **That `palette.draw` writes its colors and rings to the right places in the frame,** that a trail's color dims, and that a stale sector is striped.
- **`table_bytes`, the simulator, the demo and this page's examples.** The examples are run as they're written, and the real radar's loop goes through pauses of up to 9 s.

The painter and the feed are also compared with slow models in every pixel, on generated calls and at real sizes. slow/largest.sh tries the main rules on the largest radars and pictures.

## What's checked at run time
A call panics if a setting, a time or a ring spacing is out of its range, if `pixel` is asked about a place outside the picture, if `draw` gets a frame of the wrong size, or if a simulated target's numbers aren't finite.

The package has three panics of its own: if a float in the geometry isn't a number within 2^53, if `table_bytes` is over 2^56, and if the simulator runs out of its 2^32 turns. The limits should rule out the first two, but that isn't proved.
