// Compares the painter with the model after every call, on small pictures.
import radar { Area, Painter, Sweep }
import random
import ./picture { ViewLimits, any_view, pixels_of }

const views = ViewLimits { max_size: 9, max_radius: 8, max_offset: 4 }

// How far the next spoke is from the last. Most are in order, so that whole turns get painted.
fn any_jump(edit rng: random.Rng, bearings: Int) -> Int {
  match rng.below(24) {
    0 => 2
    1 => rng.below(bearings * 7)
    2 | 3 => -rng.below(bearings + 2)
    4 => -rng.below(if rng.below(2) == 0 { bearings * 3 } else { bearings << 33 })
    else => 1
  }
}

test "the painter agrees with the model, and reports each pixel that it changes" (seed: u32) {
  var rng = random.new(seed)
  format = Format { bearings: 1 + rng.below(12), bins: 1 + rng.below(40) }
  style = Style { trail_turns: rng.below(7), noise_floor: u8(rng.below(2) * 100) }
  var model = Model { format, view: any_view(edit rng, views), style }
  var painter = Painter(format, model.view, style)
  last_of_all = (1 << 32) * format.bearings - 1
  var latest = if rng.below(4) == 0 { last_of_all - rng.below(30) } else { -1 }
  var before = pixels_of(painter)
  var sources = model.sources()
  for _ in 0..60 {
    if rng.below(20) == 0 {
      model.view = any_view(edit rng, views)
      model.view_changed = model.latest
      sources = model.sources()
      painter.set_view(model.view)
      before = pixels_of(painter)
      expect before == sources.map(each => model.pixel(each))
    }

    number = (latest + any_jump(edit rng, format.bearings)).clamp(0, last_of_all)
    is_timer = rng.below(if number < latest { 3 } else { 16 }) == 0
    if number > latest or (is_timer and number <= latest - format.bearings) { latest = number }
    (turn, bearing) = (number / format.bearings, number % format.bearings)
    at = Sweep { turn: u32(turn), bearing }
    var changed = Area.empty()
    if is_timer {
      model.advance(turn, bearing)
      changed = painter.advance(at)
    } else {
      var readings = List.filled(format.bins, u8(0))
      for _ in 0..rng.below(3) { readings[rng.below(format.bins)] = u8(rng.below(256)) }
      var refusal: Refusal? = none, expected: Refusal? = none
      model.paint(turn, bearing, readings) catch e { expected = e }
      { changed = painter.paint(at, readings) } catch e { refusal = e }
      expect refusal == expected
    }

    after = pixels_of(painter)
    expect after == sources.map(each => model.pixel(each))
    for index, pixel in after {
      size = model.view.size
      expect pixel == before[index] or changed.has(index % size, index / size)
    }

    before = after
  }
}
