// Paints radar spokes into a square picture without holes, keeping tiny echoes and fading trails.

pub module

must only panic explicitly

import ./core/area { layers, pieces_of }
import ./core/canvas { Canvas }
import ./core/geometry
import ./core/position { Position, Turn }
import ./core/reckoning {
  BearingSpan, Lead, StepSpan, bearings_covered, step_from_north, steps_covered,
}
import ./core/rings
import ./core/shades
import ./core/unseen { Unseen }

part feed, feed_proofs, laws, painter_proofs, pixels

pub type Format = geometry.Format
pub type View = geometry.View
pub type Style = shades.Style
pub type Pixel = shades.Pixel
pub type Area = area.Area
pub type Rect = area.Rect
pub type FeedSettings = reckoning.FeedSettings

// The ranges of the settings. Test a number from outside with `of`, as in Side.of(n).
pub type BearingCount = geometry.BearingCount
pub type BinCount = geometry.BinCount
pub type Side = geometry.Side
pub type Radius = geometry.Radius
pub type Offset = geometry.Offset
pub type TrailTurns = shades.TrailTurns
pub type StepCount = reckoning.StepCount
pub type Angle = reckoning.Angle
pub type TurnTime = reckoning.TurnTime
pub type Grace = reckoning.Grace
pub type Time = reckoning.Time
pub type RingSpacing = rings.Spacing

// Where the antenna points. turn goes up by one each time that it comes back to bearing 0.
pub data Sweep { turn: u32, bearing: Int }

pub type Refusal =
  | no_such_bearing(Int)
  | wrong_bin_count(Int)  // How many readings the spoke had.
  | too_late              // The antenna has since passed this bearing again.

Refusal is Shown {
  fn text(self) -> Text {
    match self {
      :no_such_bearing(bearing) => "the radar has no bearing {bearing}"
      :wrong_bin_count(count) => "a spoke needs one reading for each bin, and this has {count}"
      :too_late => "the spoke is at least a turn late"
    }
  }
}

pub type Painter {
  pub readonly format: Format,
  pub readonly view: View,
  pub readonly style: Style,
  canvas: Canvas,
  // For each bearing, its shade in each bin. Trails fade here, where a spoke's bins are side by
  // side.
  spokes: List<List<u16>>,
  // For each bearing, whether no spoke has covered it since the antenna last came round to it.
  is_skipped: List<Bool>,
  // For each bearing, whether its pixels are stale. It is if it was skipped, and also if it's
  // partial, which is when a feed has had some of the spokes that share it and has lost others.
  is_missing: List<Bool>,
  // The spoke that's due next. All those before it have been swept, whether they arrived or not.
  next: Position,
}
  where canvas.view.size == view.size,
    spokes.size == format.bearings,
    is_skipped.size == format.bearings,
    is_missing.size == format.bearings,
    next.bearing < format.bearings
  // The canvas is up to date.
  claim @canvas.format == @format and @canvas.view == @view
  claim @canvas.painted.latest == @spokes and @canvas.painted.is_missing == @is_missing
  claim @canvas.painted.next_bearing == @next.bearing
  claim every spoke in @spokes, shade in spoke { shades.is_valid(@style, shade) }
  claim every bearing in 0..@next.bearing, shade in @canvas.painted.earlier[bearing] {
    shades.is_valid(@style, shade)
  }
  claim every bearing in 0..@format.bearings { @is_missing[bearing] or not @is_skipped[bearing] }
  claim if @next == position.start {
    is_blank(@spokes, @is_missing) and not @is_skipped.has(false)
  }
  // No call loses an echo before the antenna passes its bearing again, a turn after it was due.
  // advance can renumber the turns, so its own claims count its passes.
  claim every pub method except [advance] { @keeps_echoes_of(old self) }

// Builds the tables. Everything within range is stale until its spokes arrive.
pub fn Painter.new(format: Format, view: View, style: Style = Style {}) -> Painter {
  claim result.format == format and result.view == view and result.style == style
  claim result.next == position.start and is_blank(result.spokes, result.is_missing)

  // The tables come first, so that the spokes can reuse the memory that building them takes.
  var canvas = Canvas(format, view)
  spokes = List.filled_by(format.bearings, _ => List.filled(format.bins, shades.clear))
  is_missing = List.filled(format.bearings, true)
  is_skipped = List.filled(format.bearings, true)
  fill(edit canvas, spokes, is_missing, 0)
  Painter { format, view, style, canvas, spokes, is_skipped, is_missing, next: position.start }
}

// Paints a spoke, which has a strength for each bin, and returns the area to redraw. Any spokes
// that it skips are marked missing. A spoke may come late or twice, until the antenna passes its
// bearing again. One that's refused changes nothing.
pub fn Painter.paint(edit self, at: Sweep, readings: [u8]) -> Area fails Refusal {
  spec is_well_formed =
    0 <= at.bearing < (old @format).bearings and readings.size == (old @format).bins

  claim succeeds == (is_well_formed and not (old self).is_too_late(at))
  claim if fails { identical(self, old self) }

  // The spoke's readings join what's left of its bearing's, and any other bearing just ages.
  claim if succeeds {
    @has_reached(old self, at.turn, at.bearing)
      and @has_taken(old self, at.bearing, readings)
      and not @is_missing[at.bearing]
  }

  // Each of its echoes shows at once, and counts as its own turn's, however late it came.
  claim if succeeds { @next.last_pass(at.bearing) == at.turn }
  claim if succeeds { @shows(at.bearing, readings) }

  // A late or repeated spoke takes nothing away.
  claim if succeeds and at.turn == (old @next).last_pass(at.bearing) { @has_only_gained(old self) }

  // The area covers every change. If no spoke was skipped, it's just this bearing's.
  claim if succeeds { @differs_only_in(old self, result) }
  claim if succeeds and (Int(at.turn), at.bearing) <= ((old @next).turn, (old @next).bearing) {
    result == @canvas.area(at.bearing)
  }

  @check_bearing(at.bearing)
  if readings.size != @format.bins { fail :wrong_bin_count(readings.size) }
  if at.turn < @next.last_pass(at.bearing) { fail :too_late }
  @paint_at(Position { turn: at.turn, bearing: at.bearing }, readings, is_partial: false)
}

// Says that the antenna should have got this far, and marks the spokes that haven't arrived as
// missing, up to and including this one. Call it from a timer, or a radar that stops sending will
// leave its last picture looking fresh.
//
// If paint would refuse this spoke as too late, the count has started over. The antenna goes round
// once with no spokes, and then on to this bearing, and that place takes this turn's number.
pub fn Painter.advance(edit self, to: Sweep) -> Area fails Refusal {
  spec starts_over = (old self).is_too_late(to)

  claim succeeds == (0 <= to.bearing < (old @format).bearings)
  claim if fails { identical(self, old self) }
  claim if succeeds and not starts_over {
    @has_reached(old self, to.turn, to.bearing) and @has_only_aged(old self)
  }

  claim if not starts_over { @keeps_echoes_of(old self) }
  claim if succeeds and starts_over { @has_started_over(old self, to) }
  claim if succeeds { @differs_only_in(old self, result) }

  // No water from before the count started over passes for fresh.
  claim if succeeds and starts_over { @shows_nothing_fresh() }

  @check_bearing(to.bearing)
  next = Position { turn: to.turn, bearing: to.bearing }.following(@format)
  if to.turn < @next.last_pass(to.bearing) { @start_over(next) } else { @skip_to(next) }
}

// Pans, zooms or resizes the picture, keeping its echoes, trails and stale sectors. It builds new
// tables, so it costs as much as a new painter. Redraw the whole picture afterward.
pub fn Painter.set_view(edit self, view: View) {
  claim @view == view and @format == old @format and @style == old @style
  claim @spokes == old @spokes and @is_missing == old @is_missing and @next == old @next
  claim @is_skipped == old @is_skipped

  var canvas = Canvas(@format, view)
  fill(edit canvas, @spokes, @is_missing, @next.bearing)
  @canvas = canvas
  @view = view
}

// About how much memory the tables take.
pub fn Painter.table_bytes(self) -> Int { @canvas.table_bytes() }

fn Painter.check_bearing(self, bearing: Int) fails Refusal {
  if not (0 <= bearing < @format.bearings) { fail :no_such_bearing(bearing) }
}

// Paints a spoke that isn't too late. Its bearing stays stale if it's partial.
fn Painter.paint_at(edit self, at: Position, readings: [u8], is_partial: Bool) -> Area {
  spec is_late = at.turn == (old @next).last_pass(at.bearing)

  proved require readings.size == @format.bins and at.bearing < @format.bearings
  proved require @next.last_pass(at.bearing) <= at.turn < 1 << 32
  claim @has_reached(old self, at.turn, at.bearing) and @has_taken(old self, at.bearing, readings)
  claim @is_missing[at.bearing] == is_partial and @differs_only_in(old self, result)
  claim if is_late and (not is_partial or (old @is_missing)[at.bearing]) {
    @has_only_gained(old self)
  }

  claim if is_late or at == old @next { result == @canvas.area(at.bearing) }

  var changed = @canvas.area(at.bearing)
  if at.turn == @next.last_pass(at.bearing) {
    @touch_up(at.bearing, readings, is_partial)
  } else {
    if at != @next { changed.add(@skip_to(at)) }
    @sweep(readings, is_partial)
  }

  changed
}

// Paints the spoke that's due.
fn Painter.sweep(edit self, readings: [u8], is_partial: Bool) {
  proved require readings.size == @format.bins and @next.turn < 1 << 32
  claim @next == (old @next).following(@format)
  claim @has_taken(old self, (old @next).bearing, readings)
  claim @is_missing[(old @next).bearing] == is_partial
  claim @differs_only_in(old self, @canvas.area((old @next).bearing))

  bearing = @next.bearing
  shades.refresh(@style, edit @spokes[bearing], readings)
  @canvas.sweep(bearing, @spokes[bearing])
  @next = @next.following(@format)
  @is_skipped[bearing] = false
  @set_missing(bearing, is_partial)
}

// Paints a late or repeated spoke.
fn Painter.touch_up(edit self, bearing: Int, readings: [u8], is_partial: Bool) {
  proved require readings.size == @format.bins and 0 <= bearing < @format.bearings
  proved require @next != position.start
  claim @next == old @next and @has_taken(old self, bearing, readings)
  claim @is_missing[bearing] == is_partial and @differs_only_in(old self, @canvas.area(bearing))
  claim if not is_partial or (old @is_missing)[bearing] { @has_only_gained(old self) }

  shades.merge(@style, edit @spokes[bearing], readings)
  @canvas.touch_up(bearing, @spokes[bearing], bearing < @next.bearing)
  @is_skipped[bearing] = false
  @set_missing(bearing, is_partial)
}

// Sweeps a whole turn as missing, goes on until this position's bearing is due, and takes its turn.
fn Painter.start_over(edit self, to: Position) -> Area {
  proved require to.bearing < @format.bearings and to != position.start and @next != position.start
  claim @next == to and @differs_only_in(old self, result)
  claim every bearing in 0..@format.bearings {
    is_on_the_way = if to.bearing < (old @next).bearing {
      bearing < to.bearing or bearing >= (old @next).bearing
    } else {
      (old @next).bearing <= bearing < to.bearing
    }

    @has_missed(old self, bearing, if is_on_the_way { 2 } else { 1 })
  }

  // The old count may have no turns left, so this goes by a small one. Turn 0 could pass for blank.
  @next.turn = 1
  end = Position { turn: if to.bearing < @next.bearing { 3 } else { 2 }, bearing: to.bearing }
  changed = @skip_to(end)
  @next = to
  changed
}

// Takes some turns off the count, and leaves the picture alone. Turn 0 could pass for blank.
fn Painter.count_back(edit self, turns: Size) {
  claim @looks_like(old self) and @next.bearing == (old @next).bearing
  claim @next.turn == max((old @next).turn - turns, min((old @next).turn, 1))

  if @next.turn > 0 { @next.turn = max(@next.turn - turns, 1) }
}

// Sweeps the spokes before this position as missing.
fn Painter.skip_to(edit self, to: Position) -> Area {
  proved require to.bearing < @format.bearings and (to.turn < 1 << 32 or to.bearing == 0)
  claim @next == if old @next < to { to } else { old @next }
  claim @has_only_aged(old self) and @differs_only_in(old self, result)

  was_blank = @next == position.start
  var changed = Area.empty()
  if @next.turn < to.turn { changed.add(@skip(@format.bearings, 1)) }

  // Between turns the picture only depends on the latest spokes, so one sweep does for many turns.
  if @next.turn < to.turn { changed.add(@skip(@format.bearings, to.turn - @next.turn)) }
  if @next.turn == to.turn and @next.bearing < to.bearing { changed.add(@skip(to.bearing, 1)) }
  proof if was_blank { @looks_as_blank_as(old self) }
  if was_blank { Area.empty() } else { changed }
}

// Sweeps the bearings from the next one up to end, as missing for this many turns.
fn Painter.skip(edit self, end: Int, turns: Int) -> Area {
  spec first = (old @next).bearing
  spec turn = (old @next).turn + turns - 1

  proved require first < end <= @format.bearings and turns >= 1 and turn < 1 << 32
  proved require turns == 1 or (first == 0 and end == @format.bearings)
  claim @is_at(turn, end) and @has_only_aged(old self) and @differs_only_in(old self, result)
  claim if (old self).has_seen_nothing() { @has_seen_nothing() }

  @next.turn += turns - 1
  var changed = Area.empty()
  for bearing in @next.bearing..end {
    invariant @is_at(turn, bearing) and @differs_only_in(old self, changed)
    invariant every each in 0..@format.bearings {
      @has_missed(old self, each, if first <= each < bearing { turns } else { 0 })
    }

    @skip_one(turns)
    changed.add(@canvas.area(bearing))
  }

  changed
}

fn Painter.skip_one(edit self, turns: Int) {
  proved require turns >= 1 and @next.turn < 1 << 32
  claim @next == (old @next).following(@format)
  claim @differs_only_in(old self, @canvas.area((old @next).bearing))
  claim if (old self).has_seen_nothing() { @has_seen_nothing() }
  claim every each in 0..@format.bearings {
    @has_missed(old self, each, if each == (old @next).bearing { turns } else { 0 })
  }

  bearing = @next.bearing
  shades.fade(@style, edit @spokes[bearing], turns)
  @canvas.sweep(bearing, @spokes[bearing])
  @next = @next.following(@format)
  @set_missing(bearing, true)
  @is_skipped[bearing] = true
}

// Makes a bearing partial or whole without a spoke, and adds what has to be redrawn to an area.
fn Painter.set_partial(edit self, bearing: Int, is_partial: Bool, edit changed: Area) {
  proved require 0 <= bearing < @format.bearings and @next != position.start
  claim @is_missing == (old @is_missing).with_item_at(bearing, @is_skipped[bearing] or is_partial)
  claim @has_added_changes(old self, old changed, changed) and @canvas.is_as_bright_as(old @canvas)

  is_missing = @is_skipped[bearing] or is_partial
  if @is_missing[bearing] == is_missing { return }
  @set_missing(bearing, is_missing)
  changed.add(@canvas.area(bearing))
}

fn Painter.set_missing(edit self, bearing: Int, is_missing: Bool) {
  proved require 0 <= bearing < @format.bearings and @next != position.start
  proved require is_missing or not @is_skipped[bearing]
  claim @is_missing == (old @is_missing).with_item_at(bearing, is_missing)
  claim @differs_only_in(old self, @canvas.area(bearing)) and @canvas.is_as_bright_as(old @canvas)

  if @is_missing[bearing] == is_missing { return }
  @is_missing[bearing] = is_missing
  @canvas.set_missing(bearing, is_missing)
}

// Paints these spokes into a new canvas.
fn fill(edit canvas: Canvas, spokes: [List<u16>], is_missing: [Bool], next_bearing: Size) {
  proved require canvas.painted.next_bearing == 0
  proved require every is_marked in canvas.painted.is_missing { not is_marked }
  proved require spokes.size == canvas.format.bearings and is_missing.size == spokes.size
  proved require next_bearing < spokes.size
  proved require every spoke in spokes {
    spoke.size == canvas.format.bins and every shade in spoke { shade != shades.nothing }
  }

  claim canvas.painted.latest == spokes and canvas.painted.is_missing == is_missing
  claim canvas.painted.next_bearing == next_bearing
  claim every bearing in 0..next_bearing { canvas.painted.earlier[bearing] == spokes[bearing] }

  for bearing, spoke in spokes {
    invariant canvas.painted.next_bearing == if bearing < spokes.size { bearing } else { 0 }
    invariant every done in 0..bearing { canvas.painted.latest[done] == spokes[done] }
    invariant every each in 0..spokes.size {
      canvas.painted.is_missing[each] == (each < bearing and is_missing[each])
    }

    canvas.sweep(bearing, spoke)
    if is_missing[bearing] { canvas.set_missing(bearing, true) }
  }

  // That was a whole turn. This has the pixels gather the turn that's under way.
  for bearing in 0..next_bearing {
    invariant canvas.painted.latest == spokes and canvas.painted.is_missing == is_missing
    invariant every done in 0..bearing { canvas.painted.earlier[done] == spokes[done] }

    canvas.sweep(bearing, spokes[bearing])
  }
}
