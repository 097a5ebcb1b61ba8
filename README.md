# radar
A Stet package that paints radar spokes into a square picture. It leaves no holes where the spokes spread apart, keeps the strongest echo where they crowd together, draws fading trails, and marks a sector stale when its spokes go missing. Each spoke returns the small area that has to be redrawn.

## Using it
Add this folder to your program with `stet add FOLDER harbor/radar`. That and your program's first proof each take about half a minute, since they check some of the package's proofs.

A `Feed` takes a real radar's spokes by angle and time. It spreads them over the bearings, counts the turns, and notices when they stop.

```stet
import harbor/radar { Area, Feed, FeedSettings, Format, Style, Time, View }
import harbor/radar/palette
import tasks

fn now() -> Time { Clock.monotonic_micros() / 1000 }

// Your driver notes now() as each spoke arrives, even while the loop below is busy.
data Spoke { angle: Int, arrived: Time, readings: List<u8> }

// These stand for your own drivers.
port Radar { take_spokes() -> List<Spoke> }  // Those that have come since the last call.
port Screen { show(frame: [u8]) }

fn watch() {
  format = Format { bearings: 2048, bins: 1024 }
  view = View { size: 1024, radius: 512 }
  settings = FeedSettings { steps: 1400, north: 0, width: 1, turn_time: 2500, grace: 100 }
  var feed = Feed(format, view, settings, Style { trail_turns: 10 })
  var frame = List.filled(4 * view.size * view.size, u8(0))  // RGBA.
  spacing = 256  // A range ring every 256 bins.
  palette.draw(feed.painter, feed.painter.whole_area(), edit frame, spacing)

  loop {
    // The clock is read first, so that no spoke from before the tick's time is still waiting.
    var time = now(), changed = Area.empty()
    for spoke in Radar.take_spokes() {
      time = max(time, spoke.arrived)
      area = feed.paint(spoke.angle, spoke.arrived, spoke.readings) catch refusal {
        Log.line("dropped a spoke: {refusal}")
        continue
      }

      changed.add(area)
    }

    changed.add(feed.tick(time))  // Even if no spoke came.
    palette.draw(feed.painter, changed, edit frame, spacing)
    Screen.show(frame)
    if tasks.sleep(16ms) is not :woke { return }
  }
}
```

| Call | What it does |
|-|-|
| `Feed(format, view, settings, style)` | Builds the feed and its painter. Everything in range is stale until its spokes arrive. |
| `paint(angle, time, readings)` | Paints a spoke of one byte for each bin on every bearing that it covers, and returns the area to redraw. It refuses only an angle outside 0 to steps − 1 or the wrong number of readings, and then changes nothing. |
| `tick(time)` | Marks the spokes that are overdue by the grace as missing, and returns the area to redraw. **Call it on every frame,** or a radar that stops sending leaves its last picture looking fresh. |
| `painter`, `set_view(view)` | Read, draw, pan and zoom the picture, as with any painter below. |

Time is in whole milliseconds, from 0 to 2^53. **Use one clock for spokes and ticks.** A time that's earlier than the last call's means that the clock was set back, so two clocks that disagree would add their difference again and again. For the same reason, a tick's time should be no earlier than the spokes that you've painted, and no later than those that are still waiting.

### A feed's settings
| Setting | Range | What to give it |
|-|-|-|
| `steps` | 1 to 65,536 | How many angles the radar has in a turn. They go clockwise. |
| `north` | 0 to steps − 1 | The angle that points up. |
| `width` | 1 to steps | How many steps one spoke covers. |
| `turn_time` | 100 to 60,000 ms | How long the antenna takes to go round. The reckoning starts afresh from each spoke that gets further round, so a small error doesn't add up. |
| `grace` | 0 to 60,000 ms | How long a spoke may be overdue before it's marked missing. |

**The width** should be the largest gap between the angles of two spokes in a row, when none is lost. That's 1 for a radar that sends every angle, and 6 for one that sends 1,400 evenly spaced spokes over 8,192 steps. With less, stale slivers show between the spokes. With more, echoes are smeared, and a lost spoke's neighbors cover for it. A spoke that's narrower than a bearing is still painted on a whole one.

**A lost spoke leaves a stale mark, even if other spokes share its bearing.** The steps that no spoke covered as the antenna went by are *unseen*, and the bearing nearest to each is missing until some spoke covers that step. Echoes on that bearing still show, as stale echoes.

**The grace** should be a little more than the longest wait between two deliveries from a healthy radar, with the network's delay. For batches that come every 60 ms, 100 will do. With less, a stale wedge flickers ahead of the antenna. With more, a dead radar takes that much longer to show, and a larger error in an angle is believed. Two turn times and the grace after the last spoke, a tick leaves no water showing as clear.

### A feed's limits
- **A spoke that's delayed by over half a turn time counts as a later turn's,** since each goes in the turn that puts it nearest to where the antenna should be. Its echoes show as new, and the bearings that it seems to have skipped go stale and lose their boats. The grace doesn't change that.
- **So give each spoke the time when it arrived, and not the time when you got to it.** On a large radar `set_view` takes over a second, and spokes wait meanwhile. With the time after that pause, they'd look delayed, and up to half of the boats would vanish though no spoke was lost. With their own times, a pause of any length does no harm. Note the time where a pause can't hold it up, as on the driver's own thread.
- **A small error in an angle, or two wrong angles in a row, is believed.** A spoke *jumps* if it's ahead of where the antenna should be by more than the width plus what the antenna turns in one grace. That's 57 steps in the example. A lone jump counts as a late spoke of the turn before, so nothing is wiped out. It's still painted at the angle that it gave, where its echoes show until the antenna gets there, and it ends a stale mark as any spoke would. A smaller error is believed, and so is a jump that directly follows another. The bearings that it skips then go stale and lose their boats until their spokes come, which after two jumps can be half of the sea. A lone jump is also believed if it's too late for the turn before, as it is on a bearing that the antenna has already reached.
- **An antenna that only crawls isn't noticed.** Each spoke that gets further round starts the reckoning afresh, so the rest of the picture looks fresh however old it is. One that jams on a single angle is noticed, even if it keeps sending.

## Painting by turn number
If your spokes already have bearings and turn numbers, as the simulator's do, use a `Painter` by itself.

```stet
import harbor/radar { Format, Painter, Style, View }
import harbor/radar/palette
import harbor/radar/simulator { Antenna, Target }

fn main() {
  format = Format { bearings: 2048, bins: 1024 }
  view = View { size: 512, radius: 256, offset_x: -100 }  // The antenna is left of the center.
  var painter = Painter(format, view, Style { trail_turns: 10 })
  var frame = List.filled(4 * view.size * view.size, u8(0))  // RGBA.
  palette.draw(painter, painter.whole_area(), edit frame)

  // This kayak is a single reading, and paddles north.
  kayak = Target { east: 402.0, north: 2.0, strength: 60, north_speed: 20.0 }
  var antenna = Antenna(format, [kayak])
  for _ in 0..2 * format.bearings {
    spoke = antenna.next_spoke()
    changed = painter.paint(spoke.at, spoke.readings)
    palette.draw(painter, changed, edit frame)
  }

  Console.print("{painter.pixel(256, 250)} {painter.pixel(256, 255)}")  // echo(60) trail(255)
}
```

| Call | What it does |
|-|-|
| `Painter(format, view, style)` | Builds the tables. Everything in range is stale until its spokes arrive. |
| `paint(Sweep { turn, bearing }, readings)` | Paints a spoke of one byte for each bin, marks any that it skipped as missing, and returns the area to redraw. |
| `advance(Sweep { turn, bearing })` | Marks the spokes that should have come by now as missing, or starts the turn count over. **Call it from a timer,** or a radar that stops sending leaves its last picture looking fresh. |
| `pixel(x, y)`, `each_pixel(area, visit)` | Read the picture. A pixel is `outside`, `clear`, `trail(level)`, `echo(strength)`, `stale` or `stale_echo(strength)`. |
| `set_view(view)` | Pans, zooms or resizes, and keeps the echoes, trails and stale sectors. Redraw `whole_area()` afterward. |
| `area.rects()`, `area.bounds()`, `area.add(other)` | An area is up to 16 small boxes along the spoke. Add up those of one frame's spokes, and draw once. |

Bearing 0 points up, and bearings go clockwise. `turn` goes up by one each time that the antenna comes back to bearing 0. A spoke may come late or twice, until the antenna passes its bearing again, and after that it's refused.

### When the turn count goes back
If `advance` names a turn and bearing that `paint` would refuse as `too_late`, the count starts over. The antenna goes round once with no spokes, and then on to that bearing, so everything is stale until its spokes arrive, and echoes and trails age by those one or two passes. That place takes the turn number that you gave. `paint` never starts the count over, so a stray old spoke can't blank the screen.

If `paint` keeps failing with `too_late`:
- **The radar restarted.** Set your timer to the radar's new count, and call `advance` with it. A timer that's left on the old count would shut the radar out again.
- **A spoke had a wild turn number,** far ahead, and was accepted. Call `advance` with the true count. A timer that kept its own count does that on its next tick.
- **Your timer ran ahead of a paused radar.** Set the timer back to the refused spoke's turn and bearing, call `advance` with them, and paint that spoke again.

**A timer that falls a whole turn behind the spokes makes the picture stale,** since that looks just like a restart. So keep it in step with the radar. While it's behind by less than a turn, `advance` does nothing.

**A timer that's ahead by less than a turn hides boats, and nothing is refused.** The painter can't tell that from late spokes, so it takes each echo away a turn after the timer said that it was due. With a timer that's 1,843 of 2,048 bearings ahead, a boat shows a tenth of the time.
- **The signs** are a stale sector that goes round just ahead of the spokes although they keep coming, and boats that vanish inside it. It's as wide as the timer is ahead. `too_late` never comes, so don't wait for it. Compare your timer with each spoke's turn and bearing instead.
- **To recover,** set the timer back to the latest spoke's turn and bearing, and go on calling `advance`. The picture is whole again within a turn. Setting it from each spoke that gets further round keeps it from drifting ahead.

### Drawing
`each_pixel` visits each of an area's pixels once, in no set order, and `palette.draw` colors each once. So it's safe to blend them over a chart. The boxes that `rects()` gives may overlap, and those of a wide sector overlap a lot.

`palette.draw(painter, area, edit frame, spacing)` adds gray **range rings**, one pixel thick and centered on the antenna. The spacing is from 1 to 65,536 bins, and there's a ring at each multiple of it, up to and including the radar's number of bins. Leave it out for no rings. They follow the view, and change neither what a pixel reads as nor the areas that are returned. Redraw `whole_area()` when you change the spacing.

**A ring covers only clear water.** It has a gap at each echo, trail and stale pixel, so that it can't hide a boat or a missing spoke.

The demo saves a picture of a harbor with ships, trails, range rings and a stale sector:

    stet build demo/main.stet -o tmp/demo && tmp/demo tmp/harbor.bmp

## Size and speed
A radar can have up to 65,536 bearings and 65,536 bins, and a picture can be 16,384 pixels wide. Besides its tables, a painter takes 8 bytes for each pixel and 2 for each reading in a turn. Building the tables briefly takes more if there are many bearings: 1.1 GB for 65,536 of them in a picture of 2048 × 2048, whose tables are 180 MB. bench/main.stet gave these times on one core of a server:

| Bearings × bins | Picture | Tables | Building them | Painting a turn | Drawing it as RGBA |
|-|-|-|-|-|-|
| 2048 × 1024 | 1024 × 1024 | 3 MB | 0.16 s | 6 ms | 12 ms |
| 8192 × 4096 | 2048 × 2048 | 23 MB | 1.1 s | 64 ms | 30 ms |
| 8192 × 4096 | 16,384 × 16,384 | 440 MB | 28 s | 1.2 s | 2.7 s |

Four range rings add up to about 15% to the drawing at those sizes, and drawing without them costs nothing extra. Rings that are close together on the screen cost more. On clear water, drawn a spoke at a time, it takes twice as long if they're 16 pixels apart, and 7 times at 1.5 pixels, which is about the worst. For the whole picture at once, that's 1.2 and 3 times.

A turn through a feed takes about as long as painting its bearings directly, with up to 0.1 µs more for each spoke. A silence of any length takes no longer to handle than a few turns.

core/geometry.stet assigns readings to pixels, core/route.stet packs that into legs of two bytes, and core/cells.stet follows them to paint. core/reckoning.stet has a feed's arithmetic, core/unseen.stet keeps its unseen steps, and core/rings.stet finds the rings.

## What's proved
These hold for every radar, view and style, after any sequence of calls that return. The main claims are in radar.stet, pixels.stet, feed.stet, laws.stet and palette.stet. painter_proofs.stet, feed_proofs.stet, core/reckoning.stet, core/unseen.stet and core/rings_proofs.stet define their words.

**The proofs stop at the trigonometry.** A pixel's *readings* and *bearings* are those that core/geometry.stet links to it. It's only tested that they're the right ones, and that every reading in view has a pixel.

### A painter
These are about a `Painter`'s own calls. A feed chooses those calls for you, and less is proved about its choices.
- **No pixel is left out.** A pixel whose center is within range has some reading, and never reads as `outside`. After a complete turn, painted in order and on time, it isn't stale. Its echo is then that turn's strongest reading above the noise floor, if there is one.
- **No boat is lost.** An accepted spoke's echoes show at once in their pixels, unless a stronger one does. That includes late and repeated spokes, and stale pixels. They stay until the antenna passes that bearing again, a turn after the spoke was due, or the count starts over.
- **Nothing is made up.** A pixel's echo is the strongest of its latest readings, and its trail is their brightest. The one exception is that it may keep a stronger one from the turn before, until the antenna has passed the last of its bearings. Due north and next to the antenna, that takes nearly a whole turn.
- **Unseen water is never clear.** A bearing is missing at the start, and whenever `paint` skips it or `advance` passes it, until its spoke arrives. A pixel is stale exactly when one of its bearings is missing.
- **Starting the count over.** `advance` does so exactly when it names a spoke that's too late. Every pixel is then stale or outside, and echoes and trails have aged by the one or two passes described above. After any `advance` that succeeds, `paint` accepts a well-formed spoke from that place or any later one.
- **A trail** starts at full brightness, dims evenly, and lasts exactly `trail_turns` turns. It goes on fading while a stale mark hides it.
- **Redrawing the returned area is enough.** `paint` and `advance` change no pixel outside it, and a spoke that skips none returns just its own bearing's area. Adding areas or taking their `bounds` loses no pixel, and `rects` covers exactly an area. `each_pixel` visits each of its pixels in the picture once, and no other, with what `pixel` would return.
- **`set_view`** keeps each bearing's latest echoes, trails and missing mark, and these rules hold in the new view.
- **Refusals.** `paint` refuses a spoke exactly when its bearing or its length is wrong, or the antenna has passed its bearing again. `advance` refuses just a wrong bearing. A refused call changes nothing.

### A feed
- **It accepts every well-formed spoke,** whatever came before, so it never runs out of turns. It refuses any other, and that changes nothing, not even its time.
- **A spoke's echoes show at once** on each bearing that it covers, unless a stronger one does.
- **The bearing nearest to an unseen step is never clear water.** All of its pixels are stale. A step becomes unseen just when a spoke gets further round than any before it and leaves that step uncovered on the way, and it stays so until a spoke covers it.
- **A spoke that lands behind the furthest one removes no echo and makes nothing stale.** That includes a lone jump that lands there.
- **A silent radar's picture goes stale.** Two turn times and the grace after the last spoke, a tick leaves every pixel stale or outside, whatever ticks came between. If the clock is set back between two calls, the time between them doesn't count.
- **Redrawing the returned area is enough,** after `paint` or `tick`.
- **`set_view`** keeps what a painter's does.

The rest is only tested for a feed: which turn a spoke goes in, and so where it lands and whether a jump is believed, that a boat stays for its turn, that no echo is made up, that trails last their turns, and that a bearing is stale only while its spoke is missing or it's nearest to an unseen step.

### Drawing, and the whole package
- **Colors.** Only a clear pixel gets the water's color, and `palette.color` never gives two kinds of pixel the same one. Rings never change the color of an echo, a trail or a stale pixel, or make another kind of pixel look like one.
- **Each range ring is at its true distance.** A pixel counts as on a ring exactly when its center is at most the ring's radius from the antenna, and more than that radius less one pixel, with no rounding. Every ring lies within range. Drawing with rings reads each of an area's pixels once, and no other.
- **No index or sum in the package goes out of range.**

That `palette.draw` writes those colors and rings to the right places in the frame is only tested.

## What's checked at run time
Your own calls: that settings, times and ring spacings are in their ranges, that `pixel` is asked about a pixel in the picture, that `draw` gets a frame of the right size, and that a target's numbers are finite.

The package has three panics of its own: if a float in the geometry isn't a number within 2^53, if `table_bytes` is over 2^56, and if the simulator runs out of its 2^32 turns. The limits should rule out the first two, but that isn't proved.

## What's only tested
- **That an echo is drawn where it is:** that each reading in view is linked to the pixel under it, and to no far-off one. So it's also only tested that every such reading has a pixel at all. The tests compare the links with plain geometry, on generated radars and views.
- **That a pixel has the right readings:** the one that covers its center, and with its neighbor, every bin between them. So it's only tested that a ring of echoes has no gap, and that the pixels which go stale are those in the missing sector.
- **That one spoke's area is small.**
- **The rest of a feed's picture:** which turn a spoke goes in, which jumps are believed, that it paints just its own readings on just its own bearings and ends their stale marks, that a tick marks just what's overdue, and that echoes and trails age rightly. A feed is compared with a slow model that paints by turn number, in every pixel and returned area, on generated settings and calls. test/real_feed.stet does that with 65,536 steps and bearings, and plays three turns of a real radar's batches. Other tests give generated radars a lost spoke or wrong angles, and compare their pictures with a healthy one's.
- **The first example's loop.** test/readme_loop.sh runs it as it's written here, through pauses of up to 9 s.
- **`palette.draw`'s bytes,** with and without rings, that a trail's color dims and a stale sector is striped, `table_bytes`, the simulator and the demo.

The whole painter is also compared with a slow model, on generated calls with up to 162 bearings and pictures 54 pixels wide. test/full_size.stet does that in every pixel at real sizes, through a missing spoke, late and repeated ones, trails, a silence, a restart and a new view, on a screen that's redrawn only in the returned areas. slow/largest.sh looks for holes, lost boats, missed stale marks, misplaced rings and repeated visits at the limits, and takes a feed through the longest silence there.
