// The rules that a user relies on, but that no single call's claims can state.
part of radar

// Whatever the painter held, every pixel within range ends up with this turn's strongest reading.
fn Painter.paint_whole_turn(edit self, turn: u32, spokes: [List<u8>]) fails Refusal {
  proved require spokes.size == @format.bearings
    and every spoke in spokes { spoke.size == @format.bins }

  // The antenna hasn't begun this turn.
  proved require @next.last_pass(0) < turn
  claim succeeds
  claim every y in 0..@view.size, x in 0..@view.size {
    if @view.has_in_range(x, y) { @pixel(x, y) is :clear | :trail(_) | :echo(_) }
  }

  claim every y in 0..@view.size, x in 0..@view.size {
    @is_strongest(@pixel(x, y).strength(), spokes, x, y)
  }

  for bearing, readings in spokes {
    invariant if bearing == 0 { @next == old @next } else { @is_at(turn, bearing) }
    invariant every done in 0..bearing { not @is_missing[done] }
    invariant every done in 0..bearing, bin in 0..@format.bins {
      shades.strength_of(@spokes[done][bin]) == @above_noise(spokes[done][bin])
    }

    _ = @paint(Sweep { turn, bearing }, readings)
  }
}

// Whatever the count was, the timer never leaves the radar shut out.
fn Painter.advance_and_paint(edit self, to: Sweep, spoke: Sweep, readings: [u8]) fails Refusal {
  proved require 0 <= to.bearing < @format.bearings and 0 <= spoke.bearing < @format.bearings
  proved require readings.size == @format.bins

  // It's the timer's own spoke, the next one or any after that.
  proved require (spoke.turn, spoke.bearing) >= (to.turn, to.bearing)
  claim succeeds

  _ = @advance(to)
  _ = @paint(spoke, readings)
}

// Whatever else covers it, the bearing nearest to an unseen step never shows as clear water.
pub proof fn unseen_water_is_stale(feed: Feed, step: Int, bearing: Int, x: Int, y: Int) {
  require feed.unseen.has(step) and feed.unseen.is_nearest(bearing, step)
  require 0 <= x < feed.painter.view.size, 0 <= y < feed.painter.view.size
  require geometry.sees(feed.painter.format, feed.painter.view, bearing, x, y)
  claim feed.painter.pixel(x, y) is :stale | :stale_echo(_)
}
