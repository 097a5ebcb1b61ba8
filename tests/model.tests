// Compares the painter with a slow model, which keeps every spoke and works each pixel out afresh.
import radar { Area, Format, Painter, Pixel, Refusal, Style, Sweep, View }
import random
import ../core/plain

type Model {
  format: Format,
  view: View,
  style: Style,
  // The spokes that arrived, by turn and bearing.
  arrived: Map<(Int, Int), List<u8>> = Map(),
  // The turn and bearing that the antenna has got to.
  latest: (Int, Int) = (-1, 0),
  // Where it was when the view last changed.
  view_changed: (Int, Int) = (-1, 0),
}

fn Model.paint(edit self, turn: Int, bearing: Int, readings: [u8]) fails Refusal {
  if turn < @last_pass(bearing) { fail :too_late }
  edit kept = @arrived.get_or_insert((turn, bearing), copy readings)
  for bin, reading in readings { kept[bin] = max(kept[bin], reading) }
  @advance(turn, bearing)
}

fn Model.advance(edit self, turn: Int, bearing: Int) {
  if (turn, bearing) > @latest { @latest = (turn, bearing) }
}

// The last turn in which the antenna passed a bearing.
fn Model.last_pass(self, bearing: Int) -> Int {
  if bearing <= @latest.1 { @latest.0 } else { @latest.0 - 1 }
}

// The strength of an echo, or 0 if there was none.
fn Model.echo(self, turn: Int, bearing: Int, bin: Int) -> u8 {
  readings = @arrived.get((turn, bearing)) else return 0
  if readings[bin] > @style.noise_floor { readings[bin] } else { 0 }
}

// The bins that each bearing gives a pixel, if any.
type Sources = List<(Int, List<Int>)>

fn Model.sources(self) -> List<Sources> {
  List.filled_by(@view.size * @view.size, index => {
    (x, y) = (index % @view.size, index / @view.size)
    all = List.filled_by(@format.bearings, b => (b, plain.bins(@format, @view, b, x, y)))
    all.filter(((_, bins)) => not bins.is_empty())
  })
}

// A pixel shows the last turn that covered all of it, and whatever has arrived since.
fn Model.pixel(self, sources: Sources) -> Pixel {
  whole_turn = sources.map(((bearing, _)) => @last_pass(bearing)).min() else return :outside
  var strongest: u8 = 0, turns_left = 0, is_stale = false
  for (bearing, bins) in sources {
    if not @arrived.has((@last_pass(bearing), bearing)) { is_stale = true }
    for turn in whole_turn..=@last_pass(bearing) {
      // A new view starts from just the latest spoke on each bearing.
      if (turn + 1, bearing) <= @view_changed { continue }
      for bin in bins {
        strongest = max(strongest, @echo(turn, bearing, bin))
        for age in 1..=@style.trail_turns {
          if @echo(turn - age, bearing, bin) > 0 {
            turns_left = max(turns_left, @style.trail_turns + 1 - age)
          }
        }
      }
    }
  }

  if is_stale {
    return if strongest > 0 { :stale_echo(strongest) } else { :stale }
  }

  if strongest > 0 { return :echo(strongest) }
  if turns_left > 0 { :trail(u8((255 * turns_left).ceil_div(@style.trail_turns))) } else { :clear }
}

fn pixels_of(painter: Painter) -> List<Pixel> {
  size = painter.view.size
  List.filled_by(size * size, index => painter.pixel(index % size, index / size))
}

fn any_view(edit rng: random.Rng) -> View {
  View {
    size: 1 + rng.below(9),
    radius: 1 + rng.below(8),
    offset_x: rng.below(9) - 4,
    offset_y: rng.below(9) - 4,
  }
}

// How far the next spoke is from the last. Most are in order, so that whole turns get painted.
fn any_jump(edit rng: random.Rng, bearings: Int) -> Int {
  match rng.below(24) {
    0 => 2
    1 => rng.below(bearings * 7)
    2 | 3 => -rng.below(bearings + 2)
    else => 1
  }
}

test "the painter agrees with the model, and reports each pixel that it changes" (seed: u32) {
  var rng = random.new(seed)
  format = Format { bearings: 1 + rng.below(12), bins: 1 + rng.below(40) }
  style = Style { trail_turns: rng.below(7), noise_floor: u8(rng.below(2) * 100) }
  var model = Model { format, view: any_view(edit rng), style }
  var painter = Painter(format, model.view, style), latest = -1
  var before = pixels_of(painter)
  var sources = model.sources()
  for _ in 0..60 {
    if rng.below(20) == 0 {
      model.view = any_view(edit rng)
      model.view_changed = model.latest
      sources = model.sources()
      painter.set_view(model.view)
      before = pixels_of(painter)
      expect before == sources.map(each => model.pixel(each))
    }

    number = max(latest + any_jump(edit rng, format.bearings), 0)
    latest = max(latest, number)
    (turn, bearing) = (number / format.bearings, number % format.bearings)
    at = Sweep { turn: u32(turn), bearing }
    var changed = Area.empty()
    if rng.below(16) == 0 {
      model.advance(turn, bearing)
      changed = painter.advance(at)
    } else {
      var readings = List.filled(format.bins, u8(0))
      for _ in 0..rng.below(3) { readings[rng.below(format.bins)] = u8(rng.below(256)) }
      var refusal: Refusal? = none, expected: Refusal? = none
      model.paint(turn, bearing, readings) catch e { expected = e }
      { changed = painter.paint(at, readings) } catch e { refusal = e }
      expect refusal == expected
    }

    after = pixels_of(painter)
    expect after == sources.map(each => model.pixel(each))
    for index, pixel in after {
      size = model.view.size
      expect pixel == before[index] or changed.has(index % size, index / size)
    }

    before = after
  }
}
