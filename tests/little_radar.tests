// A radar of 8 bearings and 8 bins, which is small enough to name its pixels.
//
// A boat due north shows at (8, 3). Clockwise, the others are at (12, 4), (13, 8), (12, 12),
// (8, 13), (4, 12), (3, 8) and (4, 4).
import radar { Feed, FeedSettings, Format, Painter, Style, Sweep, Time, View }

pub const format: Format = Format { bearings: 8, bins: 8 }
pub const view: View = View { size: 17, radius: 8 }
pub const style: Style = Style { trail_turns: 4 }
pub const quiet: [u8; 8] = [0; 8]

pub fn boat(strength: u8, bin: Int = 5) -> [u8; 8] {
  var readings = quiet
  readings[bin] = strength
  readings
}

pub fn at(turn: Int, bearing: Int) -> Sweep { Sweep { turn: u32(turn), bearing } }

// Paints a whole turn, which is quiet apart from these readings due east.
pub fn paint_turn(edit painter: Painter, turn: Int, east: [u8]) {
  for bearing in 0..8 {
    _ = painter.paint(at(turn, bearing), if bearing == 2 { east } else { quiet })
  }
}

// It has painted just this turn, with a boat due east.
pub fn painter_after_turn(turn: Int) -> Painter {
  var painter = Painter(format, view, style)
  paint_turn(edit painter, turn, boat(80))
  painter
}

// There's one spoke for each bearing.
pub const coarse: FeedSettings = FeedSettings {
  steps: 360,
  north: 0,
  width: 45,
  turn_time: 3600,
  grace: 200,
}

// There are four spokes for each bearing. Steps 6 to 9 are nearest to due east.
pub const fine: FeedSettings = FeedSettings {
  steps: 32,
  north: 0,
  width: 1,
  turn_time: 3200,
  grace: 200,
}

pub fn new_feed(settings: FeedSettings) -> Feed { Feed(format, view, settings, style) }

// Sends a turn of coarse spokes from this time on, which is quiet apart from these readings due
// east.
pub fn send_coarse_turn(edit feed: Feed, start: Time, east: [u8]) {
  for index in 0..8 {
    _ = feed.paint(45 * index, start + 450 * index, if index == 2 { east } else { quiet })
  }
}

// A coarse feed with a boat due east. Its last spoke was angle 315, at 3150.
pub fn feed_after_one_turn() -> Feed {
  var feed = new_feed(coarse)
  send_coarse_turn(edit feed, 0, boat(80))
  feed
}

// Sends the fine spokes first..=last, which are numbered on through the turns. They're quiet,
// apart from those that see a boat.
pub fn send_fine(edit feed: Feed, first: Int, last: Int, lost: [Int] = [], boats: [Int] = []) {
  for number in first..=last {
    if lost.has(number) { continue }
    _ = feed.paint(number % 32, 100 * number, if boats.has(number) { boat(80) } else { quiet })
  }
}
