// Drives a painter and the model together, on pictures too large to compare after every call.
// Spokes are numbered from the start of turn 0.
import radar { Area, Format, Painter, Pixel, Style, Sweep, View }
import random
import ./model { Model, Sources }

pub data Mismatch { after: Text, x: Int, y: Int, expected: Pixel, painted: Pixel, drawn: Pixel }

pub type Trial {
  painter: Painter,
  model: Model,
  sources: List<Sources>,
  // What a caller would see, who redraws only the areas that are returned.
  screen: List<Pixel>,
  rng: random.Rng,
}

pub fn Trial.new(format: Format, view: View, style: Style) -> Trial {
  var trial = Trial {
    painter: Painter(format, view, style),
    model: Model { format, view, style },
    sources: [],
    screen: [],
    rng: random.new(1),
  }

  trial.start_view()
  trial
}

// Paints a spoke with so few echoes that most have a pixel to themselves, where a loss would show.
pub fn Trial.paint(edit self, number: Int) {
  at = @sweep(number)
  var readings = List.filled(@model.format.bins, u8(0))
  bearings = @model.format.bearings
  echoes_per_turn = 1 + min(bearings * readings.size / 16, @model.view.radius.pow(2) / 2)
  for _ in 0..(echoes_per_turn + @rng.below(bearings)) / bearings {
    readings[@rng.below(readings.size)] = u8(@rng.below(256))
  }

  @model.paint(at.turn, at.bearing, readings)
  changed = @painter.paint(at, readings)
  @redraw(changed)
}

pub fn Trial.paint_all(edit self, from: Int, to: Int) {
  for number in from..to { @paint(number) }
}

pub fn Trial.advance(edit self, number: Int) {
  to = @sweep(number)
  @model.advance(to.turn, to.bearing)
  changed = @painter.advance(to)
  @redraw(changed)
}

pub fn Trial.set_view(edit self, view: View) {
  @painter.set_view(view)
  @model.view = view
  @model.view_changed = @model.latest
  @start_view()
}

// Fails unless the painter and the screen both agree with the model in every pixel.
pub fn Trial.check(self, after: Str) {
  for index, drawn in @screen {
    (x, y) = (index % @model.view.size, index / @model.view.size)
    (expected, painted) = (@model.pixel(@sources[index]), @painter.pixel(x, y))
    if painted != expected or drawn != expected {
      fail Mismatch { after, x, y, expected, painted, drawn }
    }
  }
}

pub fn Trial.shows(self, matches: fn(Pixel) -> Bool) -> Bool {
  @screen.any(pixel => matches(pixel))
}

fn Trial.sweep(self, number: Int) -> Sweep {
  Sweep { turn: u32(number / @model.format.bearings), bearing: number % @model.format.bearings }
}

fn Trial.start_view(edit self) {
  @sources = @model.sources()
  @screen = List.filled(@sources.size, Pixel.outside)
  @redraw(@painter.whole_area())
}

fn Trial.redraw(edit self, area: Area) {
  size = @model.view.size
  @painter.each_pixel(area, (x, y, pixel) => { @screen[y * size + x] = pixel })
}
