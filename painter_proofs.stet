// The terms that a painter's claims use, and a lemma about them. Those with `earlier` compare a
// painter with an earlier state.
part of radar

// The reading at this bearing and bin is one of the pixel's.
spec fn Painter.belongs(self, bearing: Int, bin: Int, x: Int, y: Int) -> Bool {
  geometry.belongs(@format, @view, bearing, bin, x, y)
}

// One of the pixel's readings has this shade, or had it a turn ago if the antenna is partway across
// the pixel. None of them has a greater one now.
spec fn Painter.may_show(self, shade: u16, x: Int, y: Int) -> Bool {
  is_unfinished = geometry.sees_from(@format, @view, @next.bearing, x, y)
  is_its_own = any bearing in 0..@format.bearings, bin in 0..@format.bins {
    @belongs(bearing, bin, x, y)
      and (shade == @spokes[bearing][bin]
        or (shade == @canvas.painted.earlier[bearing][bin]
          and bearing < @next.bearing
          and is_unfinished))
  }

  is_greatest = every bearing in 0..@format.bearings, bin in 0..@format.bins {
    if @belongs(bearing, bin, x, y) { shade >= @spokes[bearing][bin] }
  }

  shades.is_valid(@style, shade) and is_its_own and is_greatest
}

spec fn Painter.has_settings_of(self, earlier: Painter) -> Bool {
  @format == earlier.format and @view == earlier.view and @style == earlier.style
}

// Outside the area, no pixel has changed.
spec fn Painter.differs_only_in(self, earlier: Painter, area: Area) -> Bool {
  @has_settings_of(earlier) and every y in 0..@view.size, x in 0..@view.size {
    area.has(x, y) or @pixel(x, y) == earlier.pixel(x, y)
  }
}

// An area has grown from what it was, to take in every pixel that has changed.
spec fn Painter.has_added_changes(self, earlier: Painter, was: Area, area: Area) -> Bool {
  @differs_only_in(earlier, area) and every x: Int, y: Int { area.has(x, y) or not was.has(x, y) }
}

spec fn Painter.keeps_echoes_of(self, earlier: Painter) -> Bool {
  @format == earlier.format and every bearing in 0..@format.bearings, bin in 0..@format.bins {
    @passes_since(earlier, bearing) > 0 or @spokes[bearing][bin] >= earlier.spokes[bearing][bin]
  }
}

// No pixel's shade has fallen, and no bearing has gone missing.
spec fn Painter.has_only_gained(self, earlier: Painter) -> Bool {
  @has_settings_of(earlier)
    and @canvas.is_as_bright_as(earlier.canvas)
    and every bearing in 0..@format.bearings {
      not @is_missing[bearing] or earlier.is_missing[bearing]
    }
}

// The antenna has passed this spoke's bearing in a later turn.
spec fn Painter.is_too_late(self, at: Sweep) -> Bool {
  (Int(at.turn) + 1, at.bearing) < (@next.turn, @next.bearing)
}

// With no spoke arriving, the antenna has gone round once and then on to this bearing, and that
// place has this turn's number.
spec fn Painter.has_started_over(self, earlier: Painter, at: Sweep) -> Bool {
  @is_at(at.turn, at.bearing + 1) and every bearing in 0..@format.bearings {
    is_on_the_way = 0 < earlier.bearings_to(bearing) <= earlier.bearings_to(at.bearing)
    @has_missed(earlier, bearing, if is_on_the_way { 2 } else { 1 })
  }
}

// How far ahead of the antenna the bearing is. That's 0 for the one that it swept last.
spec fn Painter.bearings_to(self, bearing: Int) -> Int {
  (bearing + 1 - @next.bearing).floor_mod(@format.bearings)
}

// The antenna has gone on just far enough to pass this spoke, if it hadn't already.
spec fn Painter.has_reached(self, earlier: Painter, turn: Int, bearing: Int) -> Bool {
  if (turn, bearing) < (earlier.next.turn, earlier.next.bearing) {
    @next == earlier.next
  } else {
    @is_at(turn, bearing + 1)
  }
}

// The antenna has swept this many of the turn's bearings.
spec fn Painter.is_at(self, turn: Int, swept: Int) -> Bool {
  if swept < @format.bearings {
    @next.turn == turn and @next.bearing == swept
  } else {
    @next.turn == turn + 1 and @next.bearing == 0
  }
}

// How often the antenna has passed the bearing since then.
spec fn Painter.passes_since(self, earlier: Painter, bearing: Int) -> Int {
  @next.last_pass(bearing) - earlier.next.last_pass(bearing)
}

// The bearing has gone this many more turns without a spoke. If that's 0, it hasn't changed.
spec fn Painter.has_missed(self, earlier: Painter, bearing: Int, turns: Int) -> Bool {
  require 0 <= bearing < @format.bearings

  @has_settings_of(earlier)
    and turns >= 0
    and @is_skipped[bearing] == (turns > 0 or earlier.is_skipped[bearing])
    and @is_missing[bearing] == (turns > 0 or earlier.is_missing[bearing])
    and every bin in 0..@format.bins {
      @spokes[bearing][bin] == shades.aged(@style, earlier.spokes[bearing][bin], turns)
    }
}

// No spoke has arrived, and each one that was due is missing.
spec fn Painter.has_only_aged(self, earlier: Painter) -> Bool {
  @has_settings_of(earlier) and every bearing in 0..@format.bearings {
    @has_missed(earlier, bearing, @passes_since(earlier, bearing))
  }
}

// This spoke has arrived, and each other one that was due is missing.
spec fn Painter.has_taken(self, earlier: Painter, bearing: Int, readings: [u8]) -> Bool {
  require 0 <= bearing < @format.bearings, readings.size == @format.bins

  turns = @passes_since(earlier, bearing)
  @has_settings_of(earlier)
    and not @is_skipped[bearing]
    and (every bin, reading in readings {
      left = shades.aged(@style, earlier.spokes[bearing][bin], turns)
      @spokes[bearing][bin] == shades.with_reading(@style, left, reading)
    })
    and every other in 0..@format.bearings {
      other == bearing or @has_missed(earlier, other, @passes_since(earlier, other))
    }
}

// Every spoke is missing, and there's no echo or trail.
spec fn is_blank(spokes: [List<u16>], is_missing: [Bool]) -> Bool {
  (every is_lost in is_missing { is_lost })
    and every spoke in spokes, shade in spoke { shade == shades.clear }
}

// It's blank, and was a turn ago too.
spec fn Painter.has_seen_nothing(self) -> Bool {
  is_blank(@spokes, @is_missing)
    and every bearing in 0..@next.bearing, shade in @canvas.painted.earlier[bearing] {
      shade == shades.clear
    }
}

// They differ only in their turns' numbers.
spec fn Painter.looks_like(self, earlier: Painter) -> Bool {
  identical(self, Painter { ..earlier, next: Position { ..earlier.next, turn: @next.turn } })
}

// The bearing has these readings' echoes or stronger ones.
spec fn Painter.has_echoes(self, bearing: Int, readings: [u8]) -> Bool {
  require 0 <= bearing < @format.bearings, readings.size == @format.bins

  every bin, reading in readings {
    shades.strength_of(@spokes[bearing][bin]) >= @above_noise(reading)
  }
}

// Each pixel on the bearing shows its echoes from these readings, or a stronger one.
spec fn Painter.shows(self, bearing: Int, readings: [u8]) -> Bool {
  every y in 0..@view.size, x in 0..@view.size, bin in 0..readings.size {
    if @belongs(bearing, bin, x, y) and readings[bin] > @style.noise_floor {
      @pixel(x, y).strength() >= readings[bin]
    }
  }
}

// Every pixel is stale, or beyond the radar's range.
spec fn Painter.shows_nothing_fresh(self) -> Bool {
  every y in 0..@view.size, x in 0..@view.size {
    @pixel(x, y) is :outside | :stale | :stale_echo(_)
  }
}

// This is the strongest of the pixel's readings, or 0 if none is above the noise floor.
spec fn Painter.is_strongest(self, strength: Int, spokes: [List<u8>], x: Int, y: Int) -> Bool {
  is_its_own = any bearing in 0..spokes.size, bin in 0..spokes[bearing].size {
    @belongs(bearing, bin, x, y) and strength == @above_noise(spokes[bearing][bin])
  }

  (strength == 0 or is_its_own)
    and every bearing in 0..spokes.size, bin in 0..spokes[bearing].size {
      if @belongs(bearing, bin, x, y) { strength >= @above_noise(spokes[bearing][bin]) }
    }
}

spec fn Painter.above_noise(self, reading: u8) -> Int {
  if reading > @style.noise_floor { reading } else { 0 }
}

// Until its first spoke, a painter looks the same wherever the antenna is.
proof fn Painter.looks_as_blank_as(self, other: Painter) {
  require @has_seen_nothing(), other.has_seen_nothing(), @has_settings_of(other)
  claim every y in 0..@view.size, x in 0..@view.size { @pixel(x, y) == other.pixel(x, y) } by {
    prove @pixel(x, y) is :outside | :stale
    prove other.pixel(x, y) is :outside | :stale
  }
}
