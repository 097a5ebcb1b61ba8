// Paints a real radar's spokes, which have angles and times in place of bearings and turns.
part of radar

// The painter's turns are renumbered so that the lead is always in this one, and so they never run
// out. A painter that would be before turn 1 is left there, since no trail lasts half this long.
const lead_turn = 1 << 18

pub type FeedRefusal =
  | no_such_angle(Int)
  | wrong_bin_count(Int)  // How many readings the spoke had.

FeedRefusal is Shown {
  fn text(self) -> Text {
    match self {
      :no_such_angle(angle) => "the radar has no angle {angle}"
      :wrong_bin_count(count) => Refusal.wrong_bin_count(count).text()
    }
  }
}

// How long it has been since the last spoke, for the proofs.
spec data Silence { ms: Int }

// The two reasons for a bearing to be missing. Either can end while the other goes on.
data Losses {
  // For each bearing, whether no spoke has covered it since the antenna last came round to it.
  is_skipped: List<Bool>,
  unseen: Unseen,
} where is_skipped.size == unseen.bearings

fn Losses.has(self, bearing: Int) -> Bool {
  require 0 <= bearing < @is_skipped.size

  @is_skipped[bearing] or @unseen.is_near(bearing)
}

pub type Feed {
  pub readonly painter: Painter,
  pub readonly settings: FeedSettings,
  losses: Losses,
  // There's none until the first spoke.
  lead: Lead? = none,
  // Whether the last spoke jumped, believed or not.
  has_jumped: Bool = false,
  // What the clock said at the last call.
  time: Time = 0,
  silence: ProofOnly<Silence> = proof_only(Silence { ms: 0 }),
}
  claim @painter.next.turn <= lead_turn + 4
  claim if @lead is some(lead) { lead.fits(@settings) } else { @painter.next == position.start }
  // Nothing has been painted beyond the lead, which is at least as old as the last spoke.
  claim if @lead is some(lead) { @painter.is_missing_after(@end_of(0, lead.step)) }
  claim if @lead is some(lead) { lead.age >= min(@silence.ms, reckoning.patience(@settings)) }

// Builds a painter, in which everything within range is stale until its spokes arrive.
pub fn Feed.new(
  format: Format,
  view: View,
  settings: FeedSettings,
  style: Style = Style {},
) -> Feed {
  claim result.painter.format == format and result.painter.view == view
  claim result.painter.style == style and result.settings == settings
  claim is_blank(result.painter.spokes, result.painter.is_missing)

  losses = Losses {
    is_skipped: List.filled(format.bearings, true),
    unseen: Unseen(settings.steps, format.bearings),
  }

  Feed { painter: Painter(format, view, style), settings, losses }
}

// Paints a spoke on each bearing that it covers, and returns the area to redraw. The time is in
// milliseconds. A spoke that's refused changes nothing.
pub fn Feed.paint(edit self, angle: Int, time: Time, readings: [u8]) -> Area fails FeedRefusal {
  claim succeeds
    == (0 <= angle < (old @settings).steps and readings.size == (old @painter).format.bins)
  claim if fails { identical(self, old self) }
  claim if succeeds { @painter.differs_only_in(old @painter, result) }
  claim if succeeds {
    @settings == old @settings and @time == time and @silence.ms == 0
  }

  // Its echoes show at once, on each bearing that it covers.
  claim if succeeds {
    every bearing in 0..@painter.format.bearings {
      if @covers(angle, bearing) { @painter.shows(bearing, readings) }
    }
  }

  if not (0 <= angle < @settings.steps) { fail :no_such_angle(angle) }
  if readings.size != @painter.format.bins { fail :wrong_bin_count(readings.size) }

  @set_time(time)
  @silence = proof_only(Silence { ms: 0 })
  @accept(step_of(@settings, angle), readings)
}

// Marks the spokes that are overdue by the grace as missing, and returns the area to redraw. Call
// it from a timer, or a radar that stops sending will leave its last picture looking fresh.
pub fn Feed.tick(edit self, time: Time) -> Area {
  claim @painter.differs_only_in(old @painter, result)
  claim @has_waited(old self, time)

  // After a long enough silence, no water passes for fresh.
  claim if @silence.ms >= 2 * @settings.turn_time + @settings.grace {
    every y in 0..@painter.view.size, x in 0..@painter.view.size {
      @painter.pixel(x, y) is :outside | :stale | :stale_echo(_)
    }
  }

  @set_time(time)
  lead = @lead else return Area.empty()
  bearings = @painter.format.bearings
  overdue = lead_turn * bearings + lead.overdue(@settings, bearings)
  changed = @painter.skip_past(edit @losses, overdue)
  prove if lead.age >= reckoning.patience(@settings) {
    every bearing in 0..bearings { @painter.is_missing[bearing] }
  }

  changed
}

// Pans, zooms or resizes the picture, as Painter.set_view does.
pub fn Feed.set_view(edit self, view: View) {
  claim @painter.view == view and @painter.next == (old @painter).next
  claim @painter.spokes == (old @painter).spokes
  claim @painter.is_missing == (old @painter).is_missing and @has_waited(old self, old @time)

  @painter.set_view(view)
}

fn Feed.set_time(edit self, time: Time) {
  claim @painter.looks_like(old @painter) and @has_waited(old self, time)

  elapsed = max(time - @time, 0)
  @time = time
  @silence = proof_only(Silence { ms: @silence.ms + elapsed })
  if edit @lead is some(lead) { @painter.count_back(lead.wait(@settings, elapsed)) }
}

// Paints a well-formed spoke that has just come.
fn Feed.accept(edit self, step: Angle, readings: [u8]) -> Area {
  proved require step < @settings.steps and readings.size == @painter.format.bins
  proved require @silence.ms == 0

  span = span_of(@settings, @painter.format.bearings, step)
  var turn = 0, changed = Area.empty()
  if @lead is some(lead) {
    (turn, @has_jumped) = @place(lead, step, span)
    if (turn, step) > (0, lead.step) {
      missed = lead.steps_before(@settings, turn, step)
      if missed.first <= missed.last { changed = @painter.set_unseen(edit @losses, missed, true) }
      @painter.count_back(turn)
      @lead = Lead { step, age: 0 }
      turn = 0
    }

    if not @losses.unseen.is_empty() {
      changed.add(@painter.set_unseen(edit @losses, steps_of(@settings, step), false))
    }
  } else {
    @lead = Lead { step, age: 0 }
  }

  start = (lead_turn + turn) * @painter.format.bearings
  changed.add(@painter.paint_run(edit @losses, start + span.first, start + span.last, readings))
  changed
}

// The turn that a spoke belongs to, counted from the lead's, and whether it jumps.
fn Feed.place(self, lead: Lead, step: Angle, span: Span) -> (Int, Bool) {
  nearest = lead.nearest_turn(@settings, step)
  jumps = lead.is_jump(@settings, nearest, step)

  // A lone jump is probably a wrong angle. In the turn before, it only adds to what's there.
  likely = if jumps and not @has_jumped { nearest - 1 } else { nearest }
  bearings = @painter.format.bearings
  oldest = @painter.due() - bearings - lead_turn * bearings
  (span.turn_in_time(bearings, likely, oldest), jumps)
}

// The number of the spoke that's due next. A feed numbers them on from the start of turn 0.
fn Painter.due(self) -> Int { @next.turn * @format.bearings + @next.bearing }

// Takes some turns off the count, and leaves the picture alone. Turn 0 could pass for blank.
fn Painter.count_back(edit self, turns: Size) {
  claim @looks_like(old self) and @next.bearing == (old @next).bearing
  claim @next.turn == max((old @next).turn - turns, min((old @next).turn, 1))

  if @next.turn > 0 { @next.turn = max(@next.turn - turns, 1) }
}

// Marks the spokes that haven't come as missing, up to and including this number. With a long grace
// that may be turns behind the painter, where advance would start the count over.
fn Painter.skip_past(edit self, edit losses: Losses, last: Int) -> Area {
  proved require 0 <= last < (lead_turn + 4) * @format.bearings
  claim @due() == max((old self).due(), last + 1) and @differs_only_in(old self, result)
  claim @next.turn <= max((old @next).turn, lead_turn + 4)
  claim every bearing in 0..@format.bearings {
    @is_missing[bearing]
      or (not (old @is_missing)[bearing] and @latest(bearing) == (old self).latest(bearing))
  }

  claim every bearing in 0..@format.bearings { @latest(bearing) > last - @format.bearings }

  due = last + 1
  for number in max(@due(), due - @format.bearings)..due {
    losses.is_skipped[number % @format.bearings] = true
  }

  @skip_to(Position { turn: due / @format.bearings, bearing: due % @format.bearings })
}

// Paints the same readings as the spokes with the numbers first..=last.
fn Painter.paint_run(
  edit self,
  edit losses: Losses,
  first: Int,
  last: Int,
  readings: [u8],
) -> Area {
  proved require readings.size == @format.bins
  proved require 0 <= first <= last < min(first + @format.bearings, (1 << 32) * @format.bearings)
  proved require first + @format.bearings >= @due()
  claim @due() == max((old self).due(), last + 1) and @differs_only_in(old self, result)
  claim every bearing in 0..@format.bearings {
    if first <= @latest(bearing) <= last { @shows(bearing, readings) }
  }

  claim every end: Int {
    if (old self).is_missing_after(end) and last <= end { @is_missing_after(end) }
  }

  var changed = if first > @due() { @skip_past(edit losses, first - 1) } else { Area.empty() }
  for number in first..last + 1 {
    invariant @due()
      == if number == first { (old self).due() } else { max((old self).due(), number) }
    invariant every bearing in 0..@format.bearings {
      if first <= @latest(bearing) < number { @has_echoes(bearing, readings) }
    }

    at = Sweep { turn: u32(number / @format.bearings), bearing: number % @format.bearings }
    changed.add(@paint(at, readings) catch _ { never })
    losses.is_skipped[at.bearing] = false
    @set_missing(at.bearing, losses.has(at.bearing))
  }

  changed
}

// Makes a span of steps unseen or seen, and marks or unmarks the bearings that are nearest to them.
fn Painter.set_unseen(edit self, edit losses: Losses, steps: Span, is_unseen: Bool) -> Area {
  var changed = Area.empty()
  for bearing in losses.unseen.set(steps, is_unseen) {
    if @is_missing[bearing] == losses.has(bearing) { continue }
    @set_missing(bearing, losses.has(bearing))
    changed.add(@canvas.area(bearing))
  }

  changed
}
