// Paints a real radar's spokes, which have angles and times in place of bearings and turns.
part of radar

// The painter's turns are renumbered so that the lead is always in this one, and so they never run
// out. A painter that would be before turn 1 is left there, since no trail lasts half this long.
const lead_turn = 1 << 18

pub type FeedRefusal =
  | no_such_angle(Int)
  | wrong_bin_count(Int)  // How many readings the spoke had.

FeedRefusal is Shown {
  fn text(self) -> Text {
    match self {
      :no_such_angle(angle) => "the radar has no angle {angle}"
      :wrong_bin_count(count) => Refusal.wrong_bin_count(count).text()
    }
  }
}

pub type Feed {
  pub readonly painter: Painter,
  pub readonly settings: FeedSettings,
  // There's none until the first spoke.
  lead: Lead? = none,
  // What the clock said at the last call.
  time: Time = 0,
}

// Builds a painter, in which everything within range is stale until its spokes arrive.
pub fn Feed.new(
  format: Format,
  view: View,
  settings: FeedSettings,
  style: Style = Style {},
) -> Feed {
  Feed { painter: Painter(format, view, style), settings }
}

// Paints a spoke on each bearing that it covers, and returns the area to redraw. The time is in
// milliseconds. A spoke that's refused changes nothing.
pub fn Feed.paint(edit self, angle: Int, time: Time, readings: [u8]) -> Area fails FeedRefusal {
  if not (0 <= angle < @settings.steps) { fail :no_such_angle(angle) }
  if readings.size != @painter.format.bins { fail :wrong_bin_count(readings.size) }

  @set_time(time)
  step = step_of(@settings, angle)
  span = span_of(@settings, @painter.format.bearings, step)
  start = (lead_turn + @place(step, span)) * @painter.format.bearings
  @painter.paint_run(start + span.first, start + span.last, readings)
}

// Marks the spokes that are overdue by the grace as missing, and returns the area to redraw. Call
// it from a timer, or a radar that stops sending will leave its last picture looking fresh.
pub fn Feed.tick(edit self, time: Time) -> Area {
  @set_time(time)
  lead = @lead else return Area.empty()
  bearings = @painter.format.bearings
  due = lead_turn * bearings + lead.overdue(@settings, bearings) + 1

  // With a long grace this may be turns behind the painter, where advance would start over.
  @painter.skip_to(Position { turn: due / bearings, bearing: due % bearings })
}

// Pans, zooms or resizes the picture, as Painter.set_view does.
pub fn Feed.set_view(edit self, view: View) { @painter.set_view(view) }

fn Feed.set_time(edit self, time: Time) {
  elapsed = max(time - @time, 0)
  @time = time
  if edit @lead is some(lead) { @painter.count_back(lead.wait(@settings, elapsed)) }
}

// Returns a spoke's turn, counted from the lead's. That's 0 if it has just become the lead.
fn Feed.place(edit self, step: Angle, span: Span) -> Int {
  if @lead is some(lead) {
    bearings = @painter.format.bearings
    oldest = @painter.due() - bearings - lead_turn * bearings
    turn = span.turn_in_time(bearings, lead.nearest_turn(@settings, step), oldest)
    if (turn, step) <= (0, lead.step) { return turn }
    @painter.count_back(turn)
  }

  @lead = Lead { step, age: 0 }
  0
}

// The number of the spoke that's due next. A feed numbers them on from the start of turn 0.
fn Painter.due(self) -> Int { @next.turn * @format.bearings + @next.bearing }

// Takes some turns off the count, and leaves the picture alone. Turn 0 could pass for blank.
fn Painter.count_back(edit self, turns: Size) {
  if @next.turn > 0 { @next.turn = max(@next.turn - turns, 1) }
}

// Paints the same readings as the spokes with the numbers first..=last.
fn Painter.paint_run(edit self, first: Int, last: Int, readings: [u8]) -> Area {
  var changed = Area.empty()
  for number in first..last + 1 {
    at = Sweep { turn: u32(number / @format.bearings), bearing: number % @format.bearings }
    changed.add(@paint(at, readings) catch _ { never })
  }

  changed
}
