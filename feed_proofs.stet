// The terms that a feed's claims use, beside a painter's.
part of radar

// How long it has been since the last spoke.
spec data Silence { ms: Int }

// A spoke at this step covers the bearing, in its own turn or across north.
spec fn Feed.covers(self, step: Int, bearing: Int) -> Bool {
  bearings = @painter.format.bearings
  reckoning.covers_bearing(@settings, bearings, step, bearing - bearings)
    or reckoning.covers_bearing(@settings, bearings, step, bearing)
    or reckoning.covers_bearing(@settings, bearings, step, bearing + bearings)
}

// A bearing is missing just if it was skipped, or is the nearest to an unseen step.
spec fn Painter.marks(self, unseen: Unseen) -> Bool {
  unseen.bearings == @format.bearings and every bearing in 0..@format.bearings {
    @is_missing[bearing] == (@is_skipped[bearing] or unseen.is_near(bearing))
  }
}

// No spoke has been painted beyond this position.
spec fn Painter.has_skipped_after(self, end: Position) -> Bool {
  every bearing in 0..@format.bearings {
    @is_skipped[bearing] or (@next.last_pass(bearing), bearing) <= (end.turn, end.bearing)
  }
}

// Each bearing that a spoke at this step covers shows these readings' echoes, or stronger ones.
spec fn Feed.shows(self, step: Int, readings: [u8]) -> Bool {
  every bearing in 0..@painter.format.bearings {
    if @covers(step, bearing) { @painter.shows(bearing, readings) }
  }
}

// In this turn, which is counted from the lead's, a spoke's first bearing isn't too late, and so
// none of them is.
spec fn Feed.is_in_time(self, turn: Int, step: Angle) -> Bool {
  require step < @settings.steps

  span = bearings_covered(@settings, @painter.format.bearings, step)
  first = position.counted_from(@painter.format, lead_turn, span.first)
  first.turn + turn >= @painter.next.last_pass(first.bearing)
}

// The last bearing that the lead covers.
spec fn Feed.end_of(self, lead: Lead) -> Position {
  last = reckoning.last_bearing_covered(@settings, @painter.format.bearings, lead.step)
  position.counted_from(@painter.format, lead_turn, last)
}

// The clock has gone to this time with no spoke. If it was set back, no time has passed.
spec fn Feed.has_waited(self, earlier: Feed, time: Int) -> Bool {
  @settings == earlier.settings
    and @time == time
    and @silence.ms == earlier.silence.ms + max(time - earlier.time, 0)
}
