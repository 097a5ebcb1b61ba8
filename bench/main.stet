// Times building the tables, painting and drawing. With no arguments it tries some usual radars.
import radar {
  Area, BearingCount, BinCount, Feed, FeedSettings, Format, Painter, Radius, Side, Style, Sweep,
  View,
}
import random
import ../palette

// That's at 24 turns a minute and 60 frames a second.
const frames_per_turn = 150

fn measure(format: Format, view: View, turns: Int) {
  start = Clock.monotonic()
  var painter = Painter(format, view, Style { trail_turns: 20, noise_floor: 200 })
  built = Clock.monotonic() - start

  var rng = random.new(1)
  spokes = List.filled_by(61, _ => List.filled_by(format.bins, _ => u8(rng.below(256))))
  var frame = List.filled(4 * view.size * view.size, u8(0))
  var painting = 1h, drawing = 1h, with_rings = 1h
  spokes_per_frame = format.bearings.ceil_div(frames_per_turn)
  for turn in 0..turns {
    var areas = List<Area>()
    before = Clock.monotonic()
    for first in 0..format.bearings by spokes_per_frame {
      var changed = Area.empty()
      for bearing in first..min(first + spokes_per_frame, format.bearings) {
        readings = spokes[(turn + bearing) % spokes.size]
        changed.add(painter.paint(Sweep { turn: u32(turn), bearing }, readings))
      }

      areas.push(changed)
    }

    painted = Clock.monotonic()
    for area in areas { palette.draw(painter, area, edit frame) }
    drawn = Clock.monotonic()
    for area in areas {
      palette.draw(painter, area, edit frame, format.bins.ceil_div(4))
    }

    with_rings = min(with_rings, Clock.monotonic() - drawn)
    painting = min(painting, painted - before)
    drawing = min(drawing, drawn - painted)
  }

  Console.print("{format.bearings} x {format.bins} into {view.size} pixels, radius {view.radius}:")
  Console.print("  tables of {painter.table_bytes() / 1000} kB in {built}")
  Console.print(
    "  best turn painted in {painting} and drawn in {drawing}, or {with_rings} with rings"
  )
  Console.print("  best turn through a feed in {time_feed(painter, spokes, turns)}")
}

// Paints the same bearings through a feed, with a spoke for each and a tick for each frame.
fn time_feed(like: Painter, spokes: [List<u8>], turns: Int) -> Duration {
  steps = like.format.bearings
  settings = FeedSettings { steps, north: 0, width: 1, turn_time: 2500, grace: 100 }
  var feed = Feed(like.format, like.view, settings, like.style), best = 1h
  spokes_per_frame = steps.ceil_div(frames_per_turn)
  for turn in 0..turns {
    var areas = List<Area>()
    before = Clock.monotonic()
    for first in 0..steps by spokes_per_frame {
      time = (turn * steps + first) * settings.turn_time / steps
      var changed = feed.tick(time)
      for angle in first..min(first + spokes_per_frame, steps) {
        changed.add(feed.paint(angle, time, spokes[(turn + angle) % spokes.size]))
      }

      areas.push(changed)
    }

    best = min(best, Clock.monotonic() - before)
  }

  best
}

fn main() -> u8 {
  args = Env.args()
  if args.is_empty() {
    usual = Format { bearings: 2048, bins: 1024 }
    measure(usual, View { size: 1024, radius: 512 }, 30)
    measure(usual, View { size: 1024, radius: 4096, offset_x: -400, offset_y: 300 }, 30)
    measure(usual, View { size: 256, radius: 128 }, 30)
    measure(Format { bearings: 8192, bins: 4096 }, View { size: 2048, radius: 1024 }, 10)
    return 0
  }

  [bearings, bins, size, radius] = args.map(arg => arg.to_int() else 0) else return usage()
  format = Format {
    bearings: BearingCount.of(bearings) else return usage(),
    bins: BinCount.of(bins) else return usage(),
  }

  view = View {
    size: Side.of(size) else return usage(),
    radius: Radius.of(radius) else return usage(),
  }

  measure(format, view, 2)
  0
}

fn usage() -> u8 {
  Log.line("usage: bench [BEARINGS BINS SIZE RADIUS]")
  2
}
