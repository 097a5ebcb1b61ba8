// Gives a feed and its model the same random calls, and compares them after each one.
import radar { Area, Feed, FeedSettings, Format, Style, View }
import random
import ./feed_model { FeedModel }
import ./picture { pixels_of }

pub data Mismatch { call: Int, rule: Text }

pub fn compare(format: Format, view: View, settings: FeedSettings, calls: Int, seed: Int) {
  var rng = random.new(seed)
  style = Style { trail_turns: if rng.below(8) == 0 { 65_000 } else { rng.below(5) } }
  var feed = Feed(format, view, settings, style)
  var model = FeedModel(format, view, settings, style)
  var screen = pixels_of(feed.painter)
  var angle = rng.below(settings.steps)
  var time = if rng.below(4) == 0 { (1 << 53) - (1 << 44) } else { 0 }
  for call in 0..calls {
    time = max(time + any_wait(edit rng, settings), 0)
    var changed = Area.empty(), expected = Area.empty()
    if rng.below(3) == 0 {
      changed = feed.tick(time)
      expected = model.tick(time)
    } else {
      angle = (angle + any_move(edit rng, settings)).floor_mod(settings.steps)
      var readings = List.filled(format.bins, u8(0))
      if rng.below(2) == 0 { readings[rng.below(format.bins)] = u8(rng.below(256)) }
      changed = feed.paint(angle, time, readings)
      expected = model.paint(angle, time, readings)
    }

    if changed.rects() != expected.rects() { fail Mismatch { call, rule: "the area" } }
    if pixels_of(feed.painter) != model.pixels() { fail Mismatch { call, rule: "the picture" } }

    feed.painter.each_pixel(changed, (x, y, pixel) => { screen[y * view.size + x] = pixel })
    if screen != pixels_of(feed.painter) { fail Mismatch { call, rule: "the redrawn screen" } }
  }

  // Setting the clock back leaves room to wait. A stale echo across bearing 0 may outlast it.
  _ = feed.tick(0)
  _ = feed.tick(2 * settings.turn_time + settings.grace)
  if pixels_of(feed.painter).any(pixel => pixel is not (:stale | :stale_echo(_) | :outside)) {
    fail Mismatch { call: calls, rule: "a silence leaves nothing fresh" }
  }
}

// Most spokes come on time, so that whole turns get painted. Simple fractions of a turn give ties.
fn any_wait(edit rng: random.Rng, settings: FeedSettings) -> Int {
  turn = settings.turn_time
  match rng.below(24) {
    0..=3 => 0
    4 | 5 => rng.below(turn)
    6 | 7 => rng.below(17) * turn / 4
    8 => settings.grace + rng.below(3 * turn)
    9 => -rng.below(3 * turn)
    10 => rng.below(turn << rng.below(21))
    else => turn * settings.width / settings.steps
  }
}

fn any_move(edit rng: random.Rng, settings: FeedSettings) -> Int {
  match rng.below(12) {
    0 => 0
    1 => -rng.below(3)
    2 => settings.steps / 2 + rng.below(3) - 1
    3 | 4 => rng.below(settings.steps)
    else => settings.width
  }
}
