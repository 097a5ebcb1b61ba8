// Paints a real radar's spokes, which have angles and times in place of bearings and turns.
part of radar

// The painter's turns are renumbered so that the lead is always in this one, and so they never run
// out. A painter that would be before turn 1 is left there, since no trail lasts half this long.
const lead_turn = 1 << 18

pub type FeedRefusal =
  | no_such_angle(Int)
  | wrong_bin_count(Int)  // How many readings the spoke had.

FeedRefusal is Shown {
  fn text(self) -> Text {
    match self {
      :no_such_angle(angle) => "the radar has no angle {angle}"
      :wrong_bin_count(count) => Refusal.wrong_bin_count(count).text()
    }
  }
}

// How long it has been since the last spoke, for the proofs.
spec data Silence { ms: Int }

// The two reasons for a bearing to be missing. Either can end while the other goes on.
data Losses {
  // For each bearing, whether no spoke has covered it since the antenna last came round to it.
  is_skipped: List<Bool>,
  unseen: Unseen,
} where is_skipped.size == unseen.bearings

fn Losses.has(self, bearing: Int) -> Bool {
  require 0 <= bearing < @is_skipped.size

  @is_skipped[bearing] or @unseen.is_near(bearing)
}

pub type Feed {
  pub readonly painter: Painter,
  pub readonly settings: FeedSettings,
  losses: Losses,
  // There's none until the first spoke.
  lead: Lead? = none,
  // Whether the last spoke jumped, believed or not.
  has_jumped: Bool = false,
  // What the clock said at the last call.
  time: Time = 0,
  silence: ProofOnly<Silence> = proof_only(Silence { ms: 0 }),
}
  claim @painter.next.turn <= lead_turn + 4
  claim @painter.marks(@losses) and @losses.unseen.steps == @settings.steps
  claim if @lead is some(lead) {
    lead.fits(@settings) and @painter.next != position.start
  } else {
    @painter.next == position.start
      and @losses.unseen.is_empty()
      and every is_skipped in @losses.is_skipped { is_skipped }
  }
  // Nothing has been painted beyond the lead, which is at least as old as the last spoke.
  claim if @lead is some(lead) { @painter.has_skipped_after(@losses, @end_of(0, lead.step)) }
  claim if @lead is some(lead) { lead.age >= min(@silence.ms, reckoning.patience(@settings)) }
  // The lead has been painted, unless it's so old that it has been moved on by whole turns.
  claim if @lead is some(lead) and lead.age < reckoning.patience(@settings) {
    @painter.due() > @end_of(0, lead.step)
  }

// Builds a painter, in which everything within range is stale until its spokes arrive.
pub fn Feed.new(
  format: Format,
  view: View,
  settings: FeedSettings,
  style: Style = Style {},
) -> Feed {
  claim result.painter.format == format and result.painter.view == view
  claim result.painter.style == style and result.settings == settings
  claim is_blank(result.painter.spokes, result.painter.is_missing)
  claim result.losses.unseen.is_empty()

  losses = Losses {
    is_skipped: List.filled(format.bearings, true),
    unseen: Unseen(settings.steps, format.bearings),
  }

  Feed { painter: Painter(format, view, style), settings, losses }
}

// Paints a spoke on each bearing that it covers, and returns the area to redraw. The time is in
// milliseconds. A spoke that's refused changes nothing.
pub fn Feed.paint(edit self, angle: Int, time: Time, readings: [u8]) -> Area fails FeedRefusal {
  claim succeeds
    == (0 <= angle < (old @settings).steps and readings.size == (old @painter).format.bins)
  claim if fails { identical(self, old self) }
  claim if succeeds { @painter.differs_only_in(old @painter, result) }
  claim if succeeds {
    @settings == old @settings and @time == time and @silence.ms == 0
  }

  // Its echoes show at once, on each bearing that it covers.
  claim if succeeds {
    every bearing in 0..@painter.format.bearings {
      if @covers(angle, bearing) { @painter.shows(bearing, readings) }
    }
  }

  // An unseen step stays so just until a spoke covers it.
  claim if succeeds {
    every step in 0..@settings.steps {
      if (old @losses).unseen.has(step) {
        @losses.unseen.has(step)
          != reckoning.covers_step(@settings, step_of(@settings, angle), step)
      }
    }
  }

  if not (0 <= angle < @settings.steps) { fail :no_such_angle(angle) }
  if readings.size != @painter.format.bins { fail :wrong_bin_count(readings.size) }

  @set_time(time)
  @silence = proof_only(Silence { ms: 0 })
  @accept(step_of(@settings, angle), readings)
}

// Marks the spokes that are overdue by the grace as missing, and returns the area to redraw. Call
// it from a timer, or a radar that stops sending will leave its last picture looking fresh.
pub fn Feed.tick(edit self, time: Time) -> Area {
  claim @painter.differs_only_in(old @painter, result)
  claim @has_waited(old self, time) and identical(@losses.unseen, old @losses.unseen)

  // After a long enough silence, no water passes for fresh.
  claim if @silence.ms >= 2 * @settings.turn_time + @settings.grace {
    every y in 0..@painter.view.size, x in 0..@painter.view.size {
      @painter.pixel(x, y) is :outside | :stale | :stale_echo(_)
    }
  }

  @set_time(time)
  lead = @lead else return Area.empty()
  bearings = @painter.format.bearings
  overdue = lead_turn * bearings + lead.overdue(@settings, bearings)
  changed = @painter.skip_past(edit @losses, overdue)
  prove if lead.age >= reckoning.patience(@settings) {
    every bearing in 0..bearings { @painter.is_missing[bearing] }
  }

  changed
}

// Pans, zooms or resizes the picture, as Painter.set_view does.
pub fn Feed.set_view(edit self, view: View) {
  claim @painter.view == view and @painter.next == (old @painter).next
  claim @painter.spokes == (old @painter).spokes
  claim @painter.is_missing == (old @painter).is_missing and @has_waited(old self, old @time)
  claim identical(@losses, old @losses)

  @painter.set_view(view)
}

fn Feed.set_time(edit self, time: Time) {
  claim @painter.looks_like(old @painter) and @has_waited(old self, time)
  claim identical(@losses, old @losses)

  elapsed = max(time - @time, 0)
  @time = time
  @silence = proof_only(Silence { ms: @silence.ms + elapsed })
  if edit @lead is some(lead) { @painter.count_back(lead.wait(@settings, elapsed)) }
}

// Paints a well-formed spoke that has just come.
fn Feed.accept(edit self, step: Angle, readings: [u8]) -> Area {
  proved require step < @settings.steps and readings.size == @painter.format.bins
  proved require @silence.ms == 0
  claim @painter.differs_only_in(old @painter, result) and @has_waited(old self, old @time)
  claim every bearing in 0..@painter.format.bearings {
    if span_of(@settings, @painter.format.bearings, step)
        .has_in_some_turn(@painter.format.bearings, bearing) {
      @painter.shows(bearing, readings)
    }
  }

  // One that lands behind the lead, as a lone jump may, removes no echo and makes nothing stale.
  claim if old @lead is some(lead) and ((old self).place(lead, step).0, step) <= (0, lead.step) {
    every y in 0..@painter.view.size, x in 0..@painter.view.size {
      @painter.pixel(x, y).is_no_loss_from((old @painter).pixel(x, y))
    }
  }

  // A step is unseen from when a new lead skips it until a spoke covers it.
  claim every other in 0..@settings.steps {
    @losses.unseen.has(other)
      == (not reckoning.covers_step(@settings, step, other)
        and ((old @losses).unseen.has(other)
          or (old @lead is some(lead)
            and lead.skips(@settings, (old self).place(lead, step).0, step, other))))
  }

  span = span_of(@settings, @painter.format.bearings, step)
  var turn = 0, changed = Area.empty()
  if @lead is some(lead) {
    (turn, @has_jumped) = @place(lead, step)
    proof reckoning.further_spokes_end_further(
      @settings, @painter.format.bearings, turn, step, lead.step,
    )
    if (turn, step) > (0, lead.step) {
      missed = lead.steps_before(@settings, turn, step)
      if missed.first <= missed.last { changed = @painter.set_unseen(edit @losses, missed, true) }
      @painter.count_back(turn)
      @lead = Lead { step, age: 0 }
      turn = 0
    }

    if not @losses.unseen.is_empty() {
      changed.add(@painter.set_unseen(edit @losses, steps_of(@settings, step), false))
    }
  } else {
    @lead = Lead { step, age: 0 }
  }

  start = (lead_turn + turn) * @painter.format.bearings
  changed.add(@painter.paint_run(edit @losses, start + span.first, start + span.last, readings))
  prove every bearing in 0..@painter.format.bearings {
    if span.has_in_some_turn(@painter.format.bearings, bearing) {
      start + span.first <= @painter.latest(bearing) <= start + span.last
    }
  } by {
    // A spoke across north reaches into the turn before or after.
    @painter.is_latest(lead_turn + turn - 1, bearing)
    @painter.is_latest(lead_turn + turn, bearing)
    @painter.is_latest(lead_turn + turn + 1, bearing)
  }

  changed
}

// The turn that a spoke belongs to, counted from the lead's, and whether it jumps.
fn Feed.place(self, lead: Lead, step: Angle) -> (Int, Bool) {
  proved require lead.fits(@settings) and step < @settings.steps
  claim -1 <= result.0 < 1 << 41
  claim if lead.age >= reckoning.patience(@settings) { (result.0, step) > (0, lead.step) }
  claim (lead_turn + result.0 + 1) * @painter.format.bearings
      + span_of(@settings, @painter.format.bearings, step).first
    >= @painter.due()

  nearest = lead.nearest_turn(@settings, step)
  jumps = lead.is_jump(@settings, nearest, step)

  // A lone jump is probably a wrong angle. In the turn before, it only adds to what's there.
  likely = if jumps and not @has_jumped { nearest - 1 } else { nearest }
  bearings = @painter.format.bearings
  oldest = @painter.due() - bearings - lead_turn * bearings
  (span_of(@settings, bearings, step).turn_in_time(bearings, likely, oldest), jumps)
}

// The number of the spoke that's due next. A feed numbers them on from the start of turn 0.
fn Painter.due(self) -> Int { @next.turn * @format.bearings + @next.bearing }

// Takes some turns off the count, and leaves the picture alone. Turn 0 could pass for blank.
fn Painter.count_back(edit self, turns: Size) {
  claim @looks_like(old self) and @next.bearing == (old @next).bearing
  claim @next.turn == max((old @next).turn - turns, min((old @next).turn, 1))

  if @next.turn > 0 { @next.turn = max(@next.turn - turns, 1) }
}

// Marks the spokes that haven't come as missing, up to and including this number. With a long grace
// that may be turns behind the painter, where advance would start the count over.
fn Painter.skip_past(edit self, edit losses: Losses, last: Int) -> Area {
  proved require 0 <= last < (lead_turn + 4) * @format.bearings and @marks(losses)
  claim @due() == max((old self).due(), last + 1) and @differs_only_in(old self, result)
  claim @next.turn <= max((old @next).turn, lead_turn + 4)
  claim @marks(losses) and identical(losses.unseen, old losses.unseen)
  claim every bearing in 0..@format.bearings {
    losses.is_skipped[bearing]
      == ((old losses).is_skipped[bearing] or @latest(bearing) != (old self).latest(bearing))
  }

  claim every bearing in 0..@format.bearings { @latest(bearing) > last - @format.bearings }

  (was_due, due) = (@due(), last + 1)
  changed = @skip_to(Position { turn: due / @format.bearings, bearing: due % @format.bearings })
  first = max(was_due, due - @format.bearings)
  for number in first..due {
    invariant losses.is_skipped.size == @format.bearings
    invariant every bearing in 0..@format.bearings {
      losses.is_skipped[bearing]
        == ((old losses).is_skipped[bearing] or first <= @latest(bearing) < number)
    }

    proof @is_latest(number / @format.bearings, number % @format.bearings)
    losses.is_skipped[number % @format.bearings] = true
  }

  changed
}

// Paints the same readings as the spokes with the numbers first..=last.
fn Painter.paint_run(
  edit self,
  edit losses: Losses,
  first: Int,
  last: Int,
  readings: [u8],
) -> Area {
  proved require readings.size == @format.bins and @marks(losses)
  proved require 0 <= first <= last < first + @format.bearings
  proved require last < (lead_turn + 4) * @format.bearings
  proved require first + @format.bearings >= @due()
  claim @due() == max((old self).due(), last + 1) and @differs_only_in(old self, result)
  claim @marks(losses) and identical(losses.unseen, old losses.unseen)
  claim every bearing in 0..@format.bearings {
    if first <= @latest(bearing) <= last { @shows(bearing, readings) }
  }

  claim every end: Int {
    if (old self).has_skipped_after(old losses, end) and last <= end {
      @has_skipped_after(losses, end)
    }
  }

  claim if last < (old self).due() { @has_only_gained(old self) }

  var changed = if first > @due() { @skip_past(edit losses, first - 1) } else { Area.empty() }
  for number in first..last + 1 {
    invariant @due() == max((old self).due(), number) and @differs_only_in(old self, changed)
    invariant if last < (old self).due() { @has_only_gained(old self) }
    invariant every bearing in 0..@format.bearings {
      if first <= @latest(bearing) < number { @has_echoes(bearing, readings) }
    }

    changed.add(@paint_one(edit losses, number, readings))
  }

  changed
}

// Paints the spoke that's due, or one that isn't too late.
fn Painter.paint_one(edit self, edit losses: Losses, number: Size, readings: [u8]) -> Area {
  spec bearing = number % (old @format).bearings

  proved require readings.size == @format.bins and @marks(losses)
  proved require @due() - @format.bearings <= number <= @due()
    and number < (1 << 32) * @format.bearings
  claim @due() == max((old self).due(), number + 1) and @differs_only_in(old self, result)
  claim @marks(losses) and identical(losses.unseen, old losses.unseen)
  claim losses.is_skipped == (old losses).is_skipped.with_item_at(bearing, false)
  claim if number < (old self).due() { @has_only_gained(old self) }
  claim @latest(bearing) == number and @has_echoes(bearing, readings)
  claim every other in 0..@format.bearings {
    other == bearing
      or (@latest(other) == (old self).latest(other)
        and @latest(other) != number
        and @spokes[other] == (old @spokes)[other])
  }

  at = Sweep { turn: u32(number / @format.bearings), bearing: number % @format.bearings }
  changed = @paint(at, readings) catch _ { never }
  losses.is_skipped[at.bearing] = false
  @set_missing(at.bearing, losses.has(at.bearing))
  changed
}

// Makes a span of steps unseen or seen, and marks or unmarks the bearings that are nearest to them.
fn Painter.set_unseen(edit self, edit losses: Losses, span: Span, is_unseen: Bool) -> Area {
  spec steps = (old losses).unseen.steps

  proved require @marks(losses) and @next != position.start
  proved require -steps <= span.first <= 2 * steps and -steps <= span.last < 2 * steps
  claim @marks(losses)
    and losses.is_skipped == old losses.is_skipped
    and losses.unseen.steps == steps
  claim @next == old @next and @differs_only_in(old self, result)
  claim is_unseen or @has_only_gained(old self)
  claim every step in 0..steps {
    losses.unseen.has(step)
      == if span.has_in_some_turn(steps, step) { is_unseen } else { (old losses).unseen.has(step) }
  }

  var changed = Area.empty()
  bearings = losses.unseen.set(span, is_unseen)
  for done, bearing in bearings {
    invariant @next == old @next and @differs_only_in(old self, changed)
    invariant every each in 0..@format.bearings {
      @is_missing[each] == losses.has(each)
        or any at in done..bearings.size { bearings[at] == each }
    }

    if @is_missing[bearing] == losses.has(bearing) { continue }
    @set_missing(bearing, losses.has(bearing))
    changed.add(@canvas.area(bearing))
  }

  changed
}
