// Paints a real radar's spokes, which have angles and times in place of bearings and turns.
part of radar

// The painter's turns are renumbered so that the lead is always in this one, and so they never run
// out. A painter that would be before turn 1 is left there, since no trail lasts half this long.
const lead_turn = 1 << 18

pub type FeedRefusal =
  | no_such_angle(Int)
  | wrong_bin_count(Int)  // How many readings the spoke had.

FeedRefusal is Shown {
  fn text(self) -> Text {
    match self {
      :no_such_angle(angle) => "the radar has no angle {angle}"
      :wrong_bin_count(count) => Refusal.wrong_bin_count(count).text()
    }
  }
}

// The turn that a spoke belongs to, counted from the lead's, and whether it jumps.
data Placement { turn: Int, is_jump: Bool }

pub type Feed {
  pub readonly painter: Painter,
  pub readonly settings: FeedSettings,
  // The bearing nearest to each of these steps is partial, in the painter.
  unseen: Unseen,
  // There's none until the first spoke.
  lead: Lead? = none,
  // Whether the last spoke jumped, believed or not.
  has_jumped: Bool = false,
  // What the clock said at the last call.
  time: Time = 0,
  silence: ProofOnly<Silence> = proof_only(Silence { ms: 0 }),
}
  claim @painter.next.turn <= lead_turn + reckoning.max_overdue_turns
  claim @painter.marks(@unseen) and @unseen.steps == @settings.steps
  claim if @lead is some(lead) {
    lead.fits(@settings) and @painter.next != position.start
  } else {
    @painter.next == position.start and @unseen.is_empty()
  }
  // Nothing has been painted beyond the lead, which is at least as old as the last spoke.
  claim if @lead is some(lead) { @painter.has_skipped_after(@end_of(lead)) }
  claim if @lead is some(lead) { lead.age >= min(@silence.ms, reckoning.patience(@settings)) }
  // The lead has been painted, unless it's so old that it has been moved on by whole turns.
  claim if @lead is some(lead) and lead.age < reckoning.patience(@settings) {
    @painter.next > @end_of(lead)
  }

// Builds a painter, in which everything within range is stale until its spokes arrive.
pub fn Feed.new(
  format: Format,
  view: View,
  settings: FeedSettings,
  style: Style = Style {},
) -> Feed {
  claim result.painter.format == format and result.painter.view == view
  claim result.painter.style == style and result.settings == settings
  claim is_blank(result.painter.spokes, result.painter.is_missing)
  claim result.unseen.is_empty()

  unseen = Unseen(settings.steps, format.bearings)
  Feed { painter: Painter(format, view, style), settings, unseen }
}

// Paints a spoke on each bearing that it covers, and returns the area to redraw. The time is in
// milliseconds. A spoke that's refused changes nothing.
pub fn Feed.paint(edit self, angle: Int, time: Time, readings: [u8]) -> Area fails FeedRefusal {
  claim succeeds
    == (0 <= angle < (old @settings).steps and readings.size == (old @painter).format.bins)
  claim if fails { identical(self, old self) }
  claim if succeeds { @painter.differs_only_in(old @painter, result) }
  claim if succeeds {
    @settings == old @settings and @time == time and @silence.ms == 0
  }

  // Its echoes show at once, on each bearing that it covers.
  claim if succeeds {
    @shows((angle - @settings.north).floor_mod(@settings.steps), readings)
  }

  // An unseen step stays so just until a spoke covers it.
  claim if succeeds {
    every step in 0..@settings.steps {
      if (old @unseen).has(step) {
        @unseen.has(step)
          != reckoning.covers_step(@settings, step_from_north(@settings, angle), step)
      }
    }
  }

  if not (0 <= angle < @settings.steps) { fail :no_such_angle(angle) }
  if readings.size != @painter.format.bins { fail :wrong_bin_count(readings.size) }

  @set_time(time)
  @silence = proof_only(Silence { ms: 0 })
  @accept(step_from_north(@settings, angle), readings)
}

// Marks the spokes that are overdue by the grace as missing, and returns the area to redraw. Call
// it from a timer, or a radar that stops sending will leave its last picture looking fresh.
pub fn Feed.tick(edit self, time: Time) -> Area {
  claim @painter.differs_only_in(old @painter, result)
  claim @has_waited(old self, time) and identical(@unseen, old @unseen)

  // After a long enough silence, no water passes for fresh.
  claim if @silence.ms >= 2 * @settings.turn_time + @settings.grace {
    @painter.shows_nothing_fresh()
  }

  @set_time(time)
  lead = @lead else return Area.empty()
  overdue = lead.overdue(@settings, @painter.format.bearings)
  due = position.counted_from(@painter.format, lead_turn, overdue + 1)
  prove due.turn <= lead_turn + reckoning.max_overdue_turns
  prove if lead.age >= reckoning.patience(@settings) {
    (due.turn - 1, due.bearing) > (@end_of(lead).turn, @end_of(lead).bearing)
  }

  // With a long grace that may be turns behind the painter, where advance would start over.
  changed = @painter.skip_to(due)
  prove if lead.age >= reckoning.patience(@settings) {
    every bearing in 0..@painter.format.bearings { @painter.is_missing[bearing] }
  }

  changed
}

// Pans, zooms or resizes the picture, as Painter.set_view does.
pub fn Feed.set_view(edit self, view: View) {
  claim @painter.view == view and @painter.next == (old @painter).next
  claim @painter.spokes == (old @painter).spokes
  claim @painter.is_missing == (old @painter).is_missing and @has_waited(old self, old @time)
  claim @painter.is_skipped == (old @painter).is_skipped and identical(@unseen, old @unseen)

  @painter.set_view(view)
}

fn Feed.set_time(edit self, time: Time) {
  claim @painter.looks_like(old @painter) and @has_waited(old self, time)
  claim identical(@unseen, old @unseen)

  elapsed = max(time - @time, 0)
  @time = time
  @silence = proof_only(Silence { ms: @silence.ms + elapsed })
  if edit @lead is some(lead) { @painter.count_back(lead.wait(@settings, elapsed)) }
}

// Paints a well-formed spoke that has just come. Each of its helpers adds what has to be redrawn to
// one area, since merging several would cost a good part of a small spoke's time.
fn Feed.accept(edit self, step: Angle, readings: [u8]) -> Area {
  proved require step < @settings.steps and readings.size == @painter.format.bins
  proved require @silence.ms == 0
  claim @painter.differs_only_in(old @painter, result) and @has_waited(old self, old @time)
  claim @shows(step, readings)

  // One that lands behind the lead, as a lone jump may, removes no echo and makes nothing stale.
  claim if old @lead is some(lead)
      and not lead.is_passed_by((old self).place(lead, step).turn, step) {
    every y in 0..@painter.view.size, x in 0..@painter.view.size {
      @painter.pixel(x, y).is_no_loss_from((old @painter).pixel(x, y))
    }
  }

  // A step is unseen from when a new lead skips it until a spoke covers it.
  claim every other in 0..@settings.steps {
    @unseen.has(other)
      == (not reckoning.covers_step(@settings, step, other)
        and ((old @unseen).has(other)
          or (old @lead is some(lead)
            and lead.skips(@settings, (old self).place(lead, step).turn, step, other))))
  }

  var changed = Area.empty()
  if @lead is not some(lead) {
    @paint_lead(0, step, readings, edit changed)
    return changed
  }

  Placement { turn, is_jump } = @place(lead, step)
  @has_jumped = is_jump
  @update_unseen(lead, turn, step, edit changed)
  if lead.is_passed_by(turn, step) {
    @paint_lead(turn, step, readings, edit changed)
  } else {
    @paint_behind(lead, turn, step, readings, edit changed)
  }

  changed
}

// Chooses the turn for a spoke that has just come.
fn Feed.place(self, lead: Lead, step: Angle) -> Placement {
  proved require lead.fits(@settings) and step < @settings.steps
  claim -1 <= result.turn <= reckoning.max_spoke_turn
  claim if lead.age >= reckoning.patience(@settings) { lead.is_passed_by(result.turn, step) }
  claim @is_in_time(result.turn, step)

  nearest = lead.nearest_turn(@settings, step)
  is_jump = lead.is_jump(@settings, nearest, step)

  // A lone jump is probably a wrong angle. In the turn before, it only adds to what's there.
  likely = if is_jump and not @has_jumped { nearest - 1 } else { nearest }
  Placement { turn: @turn_in_time(step, likely), is_jump }
}

// The first turn, from the earliest on, in which none of a spoke's bearings is too late. Both are
// counted from the lead's.
fn Feed.turn_in_time(self, step: Angle, earliest: Int) -> Int {
  proved require step < @settings.steps
  claim result >= earliest and @is_in_time(result, step)
  claim result == earliest or not @is_in_time(result - 1, step)
  claim result == earliest or result <= reckoning.max_overdue_turns + 1

  span = bearings_covered(@settings, @painter.format.bearings, step)
  first = position.counted_from(@painter.format, lead_turn, span.first)
  max(earliest, @painter.next.last_pass(first.bearing) - first.turn)
}

// Makes the steps that a spoke has skipped unseen, and its own seen.
fn Feed.update_unseen(edit self, lead: Lead, turn: Int, step: Angle, edit changed: Area) {
  proved require @lead == lead and step < @settings.steps and -1 <= turn <= reckoning.max_spoke_turn
  claim @painter.has_added_changes(old @painter, old changed, changed)
  claim lead.is_passed_by(turn, step) or @painter.has_only_gained(old @painter)

  if lead.is_passed_by(turn, step) {
    skipped = lead.steps_skipped(@settings, turn, step)
    if skipped.first <= skipped.last { @set_unseen(skipped, true, edit changed) }
  }

  if not @unseen.is_empty() {
    @set_unseen(steps_covered(@settings, step), false, edit changed)
  }
}

// Makes a span of steps unseen or seen, and tells the painter which bearings are partial.
fn Feed.set_unseen(edit self, span: StepSpan, is_unseen: Bool, edit changed: Area) {
  spec steps = (old @settings).steps

  proved require @lead is not none
  proved require -steps <= span.first <= 2 * steps and -steps <= span.last < 2 * steps
  claim @painter.is_skipped == (old @painter).is_skipped and @painter.next == (old @painter).next
  claim @painter.has_added_changes(old @painter, old changed, changed)
  claim is_unseen or @painter.has_only_gained(old @painter)
  claim every step in 0..steps {
    @unseen.has(step) == if span.has(steps, step) { is_unseen } else { (old @unseen).has(step) }
  }

  bearings = @unseen.set(span, is_unseen)
  for done, bearing in bearings {
    invariant @painter.next == (old @painter).next
    invariant @painter.has_added_changes(old @painter, old changed, changed)
    invariant every each in 0..@painter.format.bearings {
      @painter.is_missing[each] == (@painter.is_skipped[each] or @unseen.is_near(each))
        or any at in done..bearings.size { bearings[at] == each }
    }

    @painter.set_partial(bearing, @unseen.is_near(bearing), edit changed)
  }
}

// Makes a spoke the lead, and paints it. It's this many turns on from any old lead.
fn Feed.paint_lead(edit self, turns: Size, step: Angle, readings: [u8], edit changed: Area) {
  proved require step < @settings.steps and readings.size == @painter.format.bins
  proved require @silence.ms == 0 and @is_in_time(turns, step)
  proved require if @lead is some(lead) { lead.is_passed_by(turns, step) } else { turns == 0 }
  claim @shows(step, readings) and @painter.has_added_changes(old @painter, old changed, changed)

  span = bearings_covered(@settings, @painter.format.bearings, step)
  proof if @lead is some(lead) {
    reckoning.further_spokes_end_further(
      @settings, @painter.format.bearings, turns, step, lead.step,
    )
  }

  @painter.count_back(turns)
  @lead = Lead { step, age: 0 }
  paint_span(edit @painter, @unseen, lead_turn, span, readings, edit changed)
}

// Paints a spoke that hasn't got past the lead, and so only adds to what's there.
fn Feed.paint_behind(
  edit self,
  lead: Lead,
  turn: Int,
  step: Angle,
  readings: [u8],
  edit changed: Area,
) {
  proved require step < @settings.steps and readings.size == @painter.format.bins
  proved require @lead == lead and lead.age < reckoning.patience(@settings)
  proved require turn >= -1 and not lead.is_passed_by(turn, step) and @is_in_time(turn, step)
  claim @shows(step, readings) and @painter.has_added_changes(old @painter, old changed, changed)
  claim @painter.has_only_gained(old @painter)

  span = bearings_covered(@settings, @painter.format.bearings, step)
  proof reckoning.further_spokes_end_further(
    @settings, @painter.format.bearings, turn, step, lead.step,
  )
  paint_span(edit @painter, @unseen, lead_turn + turn, span, readings, edit changed)
}

// Paints the same readings on each of a span's bearings, which are counted from this turn. It isn't
// a method, since a feed's claims don't hold while its new lead has yet to be painted.
fn paint_span(
  edit painter: Painter,
  unseen: Unseen,
  turn: Turn,
  span: BearingSpan,
  readings: [u8],
  edit changed: Area,
) {
  spec format = (old painter).format
  spec first = position.counted_from(format, turn, span.first)
  spec last = position.counted_from(format, turn, span.last)

  proved require readings.size == format.bins and painter.marks(unseen)
  proved require span.fits(format.bearings) and 1 <= turn <= lead_turn
  proved require first.turn >= painter.next.last_pass(first.bearing)
  claim painter.has_reached(old painter, last.turn, last.bearing)
  claim painter.marks(unseen) and painter.has_added_changes(old painter, old changed, changed)
  claim every bearing in 0..format.bearings {
    if span.has(format.bearings, bearing) { painter.shows(bearing, readings) }
  }

  claim every end: Position {
    if (old painter).has_skipped_after(end) and last <= end { painter.has_skipped_after(end) }
  }

  claim if last < (old painter).next { painter.has_only_gained(old painter) }

  for count in span.first..span.last + 1 {
    invariant if count == span.first {
      painter.next == (old painter).next
    } else {
      done = position.counted_from(format, turn, count - 1)
      painter.has_reached(old painter, done.turn, done.bearing)
    }

    invariant painter.marks(unseen) and painter.has_added_changes(old painter, old changed, changed)
    invariant every bearing in 0..format.bearings {
      if BearingSpan { first: span.first, last: count - 1 }.has(format.bearings, bearing) {
        painter.has_echoes(bearing, readings)
      }
    }

    at = position.counted_from(painter.format, turn, count)
    changed.add(painter.paint_at(at, readings, is_partial: unseen.is_near(at.bearing)))
  }
}
