// A slow model of the feed, which works a painter by turn number. It never renumbers anything, and
// finds turns and bearings by trying them. So it only lasts for 2^32 turns.
import radar { Area, FeedSettings, Painter, Sweep }

// A spoke's place, in steps from north in turn 0, and its time by a clock that's never set back.
pub data Placed { place: i128, time: i128 }

pub data FeedModel {
  painter: Painter,
  settings: FeedSettings,
  spokes: List<Placed> = [],
  last_time: Int = 0,
  now: i128 = 0,
  // The furthest bearing that the painter has got to, numbered on from turn 0.
  furthest: Int = -1,
}

pub fn FeedModel.paint(edit self, angle: Int, time: Int, readings: [u8]) -> Area {
  @set_time(time)
  steps = @settings.steps
  step = (angle - @settings.north).floor_mod(steps)
  var turn = if @spokes.is_empty() { 1000 } else { @nearest_turn(step) }
  while @covered(turn, step).any(number => number <= @furthest - @painter.format.bearings) {
    turn += 1
  }

  @spokes.push(Placed { place: turn * steps + step, time: @now })
  var changed = Area.empty()
  for number in @covered(turn, step) {
    changed.add(@painter.paint(@sweep(number), readings))
    @furthest = max(@furthest, number)
  }

  changed
}

pub fn FeedModel.tick(edit self, time: Int) -> Area {
  @set_time(time)
  if @spokes.is_empty() { return Area.empty() }
  reached = @reckoned(@now - @settings.grace) * @painter.format.bearings
  number = Int(reached / @settings.turn_time / @settings.steps)
  if number <= @furthest { return Area.empty() }
  @furthest = number
  @painter.advance(@sweep(number))
}

fn FeedModel.set_time(edit self, time: Int) {
  if time > @last_time { @now += time - @last_time }
  @last_time = time
}

// The antenna's place at some time, multiplied by the turn time.
fn FeedModel.reckoned(self, time: i128) -> i128 {
  var lead = @spokes[0]
  for spoke in @spokes {
    if spoke.place > lead.place { lead = spoke }
  }

  lead.place * @settings.turn_time + (time - lead.time) * @settings.steps
}

fn FeedModel.nearest_turn(self, step: Int) -> Int {
  about = Int(@reckoned(@now) / @settings.turn_time / @settings.steps)
  var best = about - 2
  for turn in about - 1..=about + 2 {
    if @distance(turn, step) <= @distance(best, step) { best = turn }
  }

  best
}

fn FeedModel.distance(self, turn: Int, step: Int) -> i128 {
  ((i128(turn) * @settings.steps + step) * @settings.turn_time - @reckoned(@now)).abs()
}

// The numbers of the bearings that a spoke covers, clockwise.
fn FeedModel.covered(self, turn: Int, step: Int) -> List<Int> {
  (steps, bearings) = (@settings.steps, @painter.format.bearings)
  is_thin = @settings.width * bearings < steps
  half_width = if is_thin { steps } else { @settings.width * bearings }
  var numbers = List<Int>()
  for bearing in -bearings..2 * bearings {
    (line, center) = (2 * bearing * steps, 2 * step * bearings)
    if center - half_width < line <= center + half_width { numbers.push(turn * bearings + bearing) }
  }

  numbers
}

fn FeedModel.sweep(self, number: Int) -> Sweep {
  Sweep { turn: u32(number / @painter.format.bearings), bearing: number % @painter.format.bearings }
}
