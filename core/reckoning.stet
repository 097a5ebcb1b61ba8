// Works out where a real radar's spokes belong, from their angles and times.
//
// A step is an angle that's counted from north. Bearings are numbered on through the turns, so that
// -1 is the last bearing of the turn before.

import ./geometry { BearingCount }

pub type StepCount = Int where 1 <= it <= 65_536
pub type Angle = Int where 0 <= it < 65_536

// These are in milliseconds.
pub type TurnTime = Int where 100 <= it <= 60_000
pub type Grace = Int where 0 <= it <= 60_000

pub data FeedSettings {
  // How many angles there are in a turn. They go clockwise.
  steps: StepCount,
  // The angle that points up.
  north: Angle,
  // How many steps one spoke covers.
  width: StepCount,
  // How many milliseconds the antenna takes to go round.
  turn_time: TurnTime,
  // How many milliseconds overdue a spoke may be before it's marked missing.
  grace: Grace,
} where north < steps, width <= steps

pub fn step_of(settings: FeedSettings, angle: Angle) -> Angle {
  require angle < settings.steps
  claim result < settings.steps and (settings.north + result) % settings.steps == angle

  if angle < settings.north {
    angle - settings.north + settings.steps
  } else {
    angle - settings.north
  }
}

// The bearing's center line is within half a spoke's width of the step, or half a bearing if that's
// more. Of the two edges, only the clockwise one counts.
pub spec fn covers(settings: FeedSettings, bearings: Int, step: Int, bearing: Int) -> Bool {
  // A turn is steps * bearings of these units.
  ahead = bearing * settings.steps - step * bearings
  width = max(settings.width * bearings, settings.steps)
  -width < 2 * ahead <= width
}

// The bearings first..=last.
pub data Span { first: Int, last: Int }

// The bearings that a spoke covers, numbered from the start of its own turn.
pub fn span_of(settings: FeedSettings, bearings: BearingCount, step: Angle) -> Span {
  require step < settings.steps
  claim every bearing: Int {
    (result.first <= bearing <= result.last) == covers(settings, bearings, step, bearing)
  }

  // No spoke falls between two bearings, and none is painted twice on one.
  claim result.first <= result.last < result.first + bearings
  claim -bearings < result.first and 0 <= result.last < 2 * bearings

  width = max(settings.width * bearings, settings.steps)
  Span {
    first: (2 * step * bearings - width).floor_div(2 * settings.steps) + 1,
    last: (2 * step * bearings + width) / (2 * settings.steps),
  }
}
