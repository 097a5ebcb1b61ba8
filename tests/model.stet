// A slow model of the painter for the tests. It keeps every spoke, and works each pixel out afresh.
import math { tau }
import radar { Format, Pixel, Refusal, Style, View }
import ./plain

pub data Model {
  format: Format,
  view: View,
  style: Style,
  // The model's own turns never go back, and are this far ahead of the caller's.
  turns_ahead: Int = 0,
  // The spokes that arrived, by turn and bearing.
  arrived: Map<(Int, Int), List<u8>> = Map(),
  // The turn and bearing that the antenna has got to.
  latest: (Int, Int) = (-1, 0),
  // Where it was when the view last changed.
  view_changed: (Int, Int) = (-1, 0),
}

pub fn Model.paint(edit self, named_turn: Int, bearing: Int, readings: [u8]) fails Refusal {
  turn = named_turn + @turns_ahead
  if turn < @last_pass(bearing) { fail :too_late }
  edit kept = @arrived.get_or_insert((turn, bearing), copy readings)
  for bin, reading in readings { kept[bin] = max(kept[bin], reading) }
  @advance(named_turn, bearing)
}

pub fn Model.advance(edit self, named_turn: Int, bearing: Int) {
  turn = named_turn + @turns_ahead
  if (turn, bearing) > @latest { @latest = (turn, bearing) }
  if turn >= @last_pass(bearing) { return }

  // The count has started over. The antenna goes round once, and then on to the bearing.
  for _ in 0..@format.bearings { @pass_one_bearing() }
  while @latest.1 != bearing { @pass_one_bearing() }
  @turns_ahead = @latest.0 - named_turn
}

fn Model.pass_one_bearing(edit self) {
  (turn, bearing) = @latest
  @latest = if bearing + 1 < @format.bearings { (turn, bearing + 1) } else { (turn + 1, 0) }
}

// The last turn in which the antenna passed a bearing.
fn Model.last_pass(self, bearing: Int) -> Int {
  if bearing <= @latest.1 { @latest.0 } else { @latest.0 - 1 }
}

// The strength of an echo, or 0 if there was none.
fn Model.echo(self, turn: Int, bearing: Int, bin: Int) -> u8 {
  readings = @arrived.get((turn, bearing)) else return 0
  if readings[bin] > @style.noise_floor { readings[bin] } else { 0 }
}

// The bins that each bearing gives a pixel, if any.
pub type Sources = List<(Int, List<Int>)>

pub fn Model.sources(self) -> List<Sources> {
  List.filled_by(@view.size * @view.size, index => {
    (x, y) = (index % @view.size, index / @view.size)
    all = @bearings_near(x, y).map(b => (b, plain.bins(@format, @view, b, x, y)))
    all.filter(((_, bins)) => not bins.is_empty())
  })
}

// The bearings within a pixel of this one's center, and one more on each side.
fn Model.bearings_near(self, x: Int, y: Int) -> List<Int> {
  count = @format.bearings
  (east, north) = plain.center(@view, x, y)
  if count <= 16 or east.hypot(north) < 2.0 { return List.filled_by(count, bearing => bearing) }
  (angle, spread) = (east.atan2(north), (1.0 / east.hypot(north)).asin())
  first = ((angle - spread) / tau * F64(count)).floor().to_int_clamped(-count, count)
  last = ((angle + spread) / tau * F64(count)).ceil().to_int_clamped(-count, count)
  List.filled_by(last - first + 1, index => (first + index).floor_mod(count))
}

// A pixel shows the last turn that covered all of it, and whatever has arrived since.
pub fn Model.pixel(self, sources: Sources) -> Pixel {
  whole_turn = sources.map(((bearing, _)) => @last_pass(bearing)).min() else return :outside
  var strongest: u8 = 0, turns_left = 0, is_stale = false
  for (bearing, bins) in sources {
    if not @arrived.has((@last_pass(bearing), bearing)) { is_stale = true }
    for turn in whole_turn..=@last_pass(bearing) {
      // A new view starts from just the latest spoke on each bearing.
      if (turn + 1, bearing) <= @view_changed { continue }
      for bin in bins {
        strongest = max(strongest, @echo(turn, bearing, bin))
        for age in 1..=@style.trail_turns {
          if @echo(turn - age, bearing, bin) > 0 {
            turns_left = max(turns_left, @style.trail_turns + 1 - age)
          }
        }
      }
    }
  }

  if is_stale {
    return if strongest > 0 { :stale_echo(strongest) } else { :stale }
  }

  if strongest > 0 { return :echo(strongest) }
  if turns_left > 0 { :trail(u8((255 * turns_left).ceil_div(@style.trail_turns))) } else { :clear }
}
