// A slow model of the feed, which works a painter by turn number. It never renumbers anything, and
// finds turns and bearings by trying them. So it only lasts for 2^32 turns.
import radar { Area, FeedSettings, Format, Painter, Pixel, Style, Sweep, View }

// A spoke's place, in steps from north in turn 0, and its time by a clock that's never set back.
data Placed { place: Int, time: i128 }

pub type FeedModel {
  // This knows nothing of unseen steps. Their marks are added when the picture is read.
  painter: Painter,
  // Nothing is ever missing from this one, and it has no echoes.
  calm: Painter,
  settings: FeedSettings,
  is_unseen: List<Bool>,
  spokes: List<Placed> = [],
  last_jumped: Bool = false,
  last_time: Int = 0,
  now: i128 = 0,
  // The furthest bearing that the painter has got to, numbered on from turn 0.
  furthest: Int = -1,
  // For each bearing, the number that it had when it was last painted.
  last_painted: List<Int?>,
}

pub fn FeedModel.new(
  format: Format,
  view: View,
  settings: FeedSettings,
  style: Style,
) -> FeedModel {
  var calm = Painter(format, view)
  for bearing in 0..format.bearings { _ = paint_quiet(edit calm, 0, bearing) }
  FeedModel {
    painter: Painter(format, view, style),
    calm,
    settings,
    is_unseen: List.filled(settings.steps, false),
    last_painted: List.filled(format.bearings, none),
  }
}

pub fn FeedModel.paint(edit self, angle: Int, time: Int, readings: [u8]) -> Area {
  @set_time(time)
  was_missing = @missing()
  steps = @settings.steps
  step = (angle - @settings.north).floor_mod(steps)
  var turn = if @spokes.is_empty() { 1000 } else { @nearest_turn(step) }
  jumps = not @spokes.is_empty() and @jumps(turn * steps + step)
  if jumps and not @last_jumped { turn -= 1 }
  @last_jumped = jumps
  while @covered(turn, step).any(number => number <= @furthest - @painter.format.bearings) {
    turn += 1
  }

  @see(turn * steps + step)
  @spokes.push(Placed { place: turn * steps + step, time: @now })
  var changed = Area.empty()
  for number in @covered(turn, step) {
    changed.add(@painter.paint(@sweep(number), readings))
    @furthest = max(@furthest, number)
    @last_painted[@sweep(number).bearing] = number
  }

  for bearing, is_missing in @missing() {
    if is_missing != was_missing[bearing] { changed.add(paint_quiet(edit @calm, 0, bearing)) }
  }

  changed
}

pub fn FeedModel.tick(edit self, time: Int) -> Area {
  @set_time(time)
  if @spokes.is_empty() { return Area.empty() }
  reached = @reckoned(@now - @settings.grace) * @painter.format.bearings
  number = Int(reached / @settings.turn_time / @settings.steps)
  if number <= @furthest { return Area.empty() }
  @furthest = number
  @painter.advance(@sweep(number))
}

// The picture, row by row.
pub fn FeedModel.pixels(self) -> List<Pixel> {
  var marked = copy @calm
  _ = marked.advance(Sweep { turn: 1, bearing: marked.format.bearings - 1 })
  for bearing, is_missing in @missing() {
    if not is_missing { _ = paint_quiet(edit marked, 1, bearing) }
  }

  size = marked.view.size
  List.filled_by(size * size, index => {
    (x, y) = (index % size, index / size)
    pixel = @painter.pixel(x, y)
    if marked.pixel(x, y) is not :stale { return pixel }
    if pixel is :echo(strength) | :stale_echo(strength) { :stale_echo(strength) } else { :stale }
  })
}

fn paint_quiet(edit painter: Painter, turn: u32, bearing: Int) -> Area {
  painter.paint(Sweep { turn, bearing }, List.filled(painter.format.bins, u8(0)))
}

// Works out which steps are unseen after a spoke at this place.
fn FeedModel.see(edit self, place: Int) {
  steps = @settings.steps
  if @lead() is some(lead) {
    // Going further back than two turns would only find the same steps again.
    for between in max(lead.place, place - 2 * steps)..place {
      if not @covers_step(lead.place, between) and not @covers_step(place, between) {
        @is_unseen[between % steps] = true
      }
    }
  }

  for near in place - @settings.width..=place + @settings.width {
    if @covers_step(place, near) { @is_unseen[near % steps] = false }
  }
}

fn FeedModel.covers_step(self, place: Int, step: Int) -> Bool {
  -@settings.width < 2 * (step - place) <= @settings.width
}

// Whether each bearing counts as missing.
fn FeedModel.missing(self) -> List<Bool> {
  (steps, bearings) = (@settings.steps, @painter.format.bearings)
  var is_missing =
    @last_painted.map(last => last is none or last is some(n) and n <= @furthest - bearings)
  for step, is_unseen in @is_unseen {
    if not is_unseen { continue }
    before = step * bearings / steps
    (behind, ahead) = (step * bearings - before * steps, (before + 1) * steps - step * bearings)
    is_missing[if behind < ahead { before } else { (before + 1) % bearings }] = true
  }

  is_missing
}

fn FeedModel.set_time(edit self, time: Int) {
  if time > @last_time { @now += time - @last_time }
  @last_time = time
}

fn FeedModel.lead(self) -> Placed? {
  var lead: Placed = try @spokes.first()
  for spoke in @spokes {
    if spoke.place > lead.place { lead = spoke }
  }

  lead
}

// The antenna's place at some time, multiplied by the turn time.
fn FeedModel.reckoned(self, time: i128) -> i128 {
  lead = @lead() else panic("there's no spoke to reckon from")
  i128(lead.place) * @settings.turn_time + (time - lead.time) * @settings.steps
}

// The place is further on than the antenna will be after one grace, by more than the width.
fn FeedModel.jumps(self, place: Int) -> Bool {
  i128(place - @settings.width) * @settings.turn_time > @reckoned(@now + @settings.grace)
}

fn FeedModel.nearest_turn(self, step: Int) -> Int {
  about = Int(@reckoned(@now) / @settings.turn_time / @settings.steps)
  var best = about - 2
  for turn in about - 1..=about + 2 {
    if @distance(turn, step) <= @distance(best, step) { best = turn }
  }

  best
}

fn FeedModel.distance(self, turn: Int, step: Int) -> i128 {
  ((i128(turn) * @settings.steps + step) * @settings.turn_time - @reckoned(@now)).abs()
}

// The numbers of the bearings that a spoke covers, clockwise.
fn FeedModel.covered(self, turn: Int, step: Int) -> List<Int> {
  (steps, bearings) = (@settings.steps, @painter.format.bearings)
  is_thin = @settings.width * bearings < steps
  half_width = if is_thin { steps } else { @settings.width * bearings }
  var numbers = List<Int>()
  for bearing in -bearings..2 * bearings {
    (line, center) = (2 * bearing * steps, 2 * step * bearings)
    if center - half_width < line <= center + half_width { numbers.push(turn * bearings + bearing) }
  }

  numbers
}

fn FeedModel.sweep(self, number: Int) -> Sweep {
  Sweep { turn: u32(number / @painter.format.bearings), bearing: number % @painter.format.bearings }
}
