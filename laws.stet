// Rules about several calls, or about two painters.
part of radar

// Whatever the painter held, every pixel within range ends up with this turn's strongest reading.
fn Painter.paint_whole_turn(edit self, turn: u32, spokes: [List<u8>]) fails Refusal {
  proved require spokes.size == @format.bearings
    and every spoke in spokes { spoke.size == @format.bins }

  // The antenna hasn't begun this turn.
  proved require @next.last_pass(0) < turn
  claim succeeds
  claim every y in 0..@view.size, x in 0..@view.size {
    if @view.has_in_range(x, y) { @pixel(x, y) is :clear | :trail(_) | :echo(_) }
  }

  claim every y in 0..@view.size, x in 0..@view.size {
    @is_strongest(@pixel(x, y).strength(), spokes, x, y)
  }

  for bearing, readings in spokes {
    invariant if bearing == 0 { @next == old @next } else { @is_at(turn, bearing) }
    invariant every done in 0..bearing { not @is_missing[done] }
    invariant every done in 0..bearing, bin in 0..@format.bins {
      shades.strength_of(@spokes[done][bin]) == @above_noise(spokes[done][bin])
    }

    _ = @paint(Sweep { turn, bearing }, readings)
  }
}

// Whatever the count was, the timer never leaves the radar shut out.
fn Painter.advance_and_paint(edit self, to: Sweep, spoke: Sweep, readings: [u8]) fails Refusal {
  proved require 0 <= to.bearing < @format.bearings and 0 <= spoke.bearing < @format.bearings
  proved require readings.size == @format.bins

  // It's the timer's own spoke, the next one or any after that.
  proved require (spoke.turn, spoke.bearing) >= (to.turn, to.bearing)
  claim succeeds

  _ = @advance(to)
  _ = @paint(spoke, readings)
}

// Whatever else covers it, the bearing nearest to an unseen step never shows as clear water.
pub proof fn unseen_water_is_stale(feed: Feed, step: Int, bearing: Int, x: Int, y: Int) {
  require feed.unseen.has(step) and feed.unseen.is_nearest(bearing, step)
  require 0 <= x < feed.painter.view.size, 0 <= y < feed.painter.view.size
  require geometry.sees(feed.painter.format, feed.painter.view, bearing, x, y)
  claim feed.painter.pixel(x, y) is :stale | :stale_echo(_)
}

// This is the strongest of the pixel's readings, or 0 if none is above the noise floor.
spec fn Painter.is_strongest(self, strength: Int, spokes: [List<u8>], x: Int, y: Int) -> Bool {
  is_its_own = any bearing in 0..spokes.size, bin in 0..spokes[bearing].size {
    @belongs(bearing, bin, x, y) and strength == @above_noise(spokes[bearing][bin])
  }

  (strength == 0 or is_its_own)
    and every bearing in 0..spokes.size, bin in 0..spokes[bearing].size {
      if @belongs(bearing, bin, x, y) { strength >= @above_noise(spokes[bearing][bin]) }
    }
}

spec fn Painter.above_noise(self, reading: u8) -> Int {
  if reading > @style.noise_floor { reading } else { 0 }
}

// Until its first spoke, a painter looks the same wherever the antenna is.
proof fn Painter.looks_as_blank_as(self, other: Painter) {
  require @has_seen_nothing(), other.has_seen_nothing(), @has_settings_of(other)
  claim every y in 0..@view.size, x in 0..@view.size { @pixel(x, y) == other.pixel(x, y) } by {
    prove @pixel(x, y) is :outside | :stale
    prove other.pixel(x, y) is :outside | :stale
  }
}
