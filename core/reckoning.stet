// Works out where a real radar's spokes belong, from their angles and times.
//
// A step is an angle that's counted from north. Bearings are numbered on through the turns, so that
// -1 is the last bearing of the turn before.

import ./geometry { BearingCount }

pub type StepCount = Int where 1 <= it <= 65_536
pub type Angle = Int where 0 <= it < 65_536

// These are in milliseconds.
pub type Time = Int where 0 <= it <= 1 << 53
pub type TurnTime = Int where 100 <= it <= 60_000
pub type Grace = Int where 0 <= it <= 60_000

pub data FeedSettings {
  // How many angles there are in a turn. They go clockwise.
  steps: StepCount,
  // The angle that points up.
  north: Angle,
  // How many steps one spoke covers.
  width: StepCount,
  // How many milliseconds the antenna takes to go round.
  turn_time: TurnTime,
  // How many milliseconds overdue a spoke may be before it's marked missing.
  grace: Grace,
} where north < steps, width <= steps

pub fn step_from_north(settings: FeedSettings, angle: Angle) -> Angle {
  require angle < settings.steps
  claim result < settings.steps and (settings.north + result) % settings.steps == angle

  if angle < settings.north {
    angle - settings.north + settings.steps
  } else {
    angle - settings.north
  }
}

// The bearing's center line is within half a spoke's width of the step, or half a bearing if that's
// more. Of the two edges, only the clockwise one counts.
pub spec fn covers_bearing(settings: FeedSettings, bearings: Int, step: Int, bearing: Int) -> Bool {
  // A turn is steps * bearings of these units.
  ahead = bearing * settings.steps - step * bearings
  width = max(settings.width * bearings, settings.steps)
  -width < 2 * ahead <= width
}

pub spec fn last_bearing_covered(settings: FeedSettings, bearings: Int, step: Int) -> Int {
  (2 * step * bearings + max(settings.width * bearings, settings.steps)) / (2 * settings.steps)
}

// The bearings first..=last.
pub data BearingSpan { first: Int, last: Int }

// The steps first..=last.
pub data StepSpan { first: Int, last: Int }

// It has from one bearing to a whole turn's, and reaches no further than the turn before or after.
pub spec fn BearingSpan.fits(self, bearings: Int) -> Bool {
  -bearings < @first <= @last < @first + bearings and 0 <= @last < 2 * bearings
}

pub spec fn BearingSpan.has(self, bearings: Int, bearing: Int) -> Bool {
  is_in_some_turn(@first, @last, bearings, bearing)
}

pub spec fn StepSpan.has(self, steps: Int, step: Int) -> Bool {
  is_in_some_turn(@first, @last, steps, step)
}

// first..=last has this number of turn 0, or the same one of the turn before or after.
spec fn is_in_some_turn(first: Int, last: Int, per_turn: Int, number: Int) -> Bool {
  first <= number - per_turn <= last
    or first <= number <= last
    or first <= number + per_turn <= last
}

// The bearings that a spoke covers, numbered from the start of its own turn.
pub fn bearings_covered(
  settings: FeedSettings,
  bearings: BearingCount,
  step: Angle,
) -> BearingSpan {
  require step < settings.steps
  claim every bearing: Int {
    (result.first <= bearing <= result.last) == covers_bearing(settings, bearings, step, bearing)
  }

  claim result.last == last_bearing_covered(settings, bearings, step)

  // No spoke falls between two bearings, and none is painted twice on one.
  claim result.fits(bearings)

  width = max(settings.width * bearings, settings.steps)
  BearingSpan {
    first: (2 * step * bearings - width).floor_div(2 * settings.steps) + 1,
    last: (2 * step * bearings + width) / (2 * settings.steps),
  }
}

// The other step is within half a spoke's width of this one, in its own turn or across north. Of
// the two edges, only the clockwise one counts.
pub spec fn covers_step(settings: FeedSettings, step: Int, other: Int) -> Bool {
  -settings.width < 2 * (other - settings.steps - step) <= settings.width
    or -settings.width < 2 * (other - step) <= settings.width
    or -settings.width < 2 * (other + settings.steps - step) <= settings.width
}

// The steps that a spoke covers, numbered from the start of its own turn.
pub fn steps_covered(settings: FeedSettings, step: Angle) -> StepSpan {
  claim every other: Int {
    result.has(settings.steps, other) == covers_step(settings, step, other)
  }

  StepSpan { first: step - (settings.width - 1) / 2, last: step + settings.width / 2 }
}

// The spoke that has got furthest round, and how many milliseconds ago it came. Turns are counted
// from its own.
pub data Lead { step: Angle, age: Size }

// A spoke at this step of this turn is further round, and so takes over as the lead.
pub fn Lead.is_passed_by(self, turn: Int, step: Int) -> Bool {
  claim result == (turn > 0 or (turn == 0 and step > @step))

  (turn, step) > (0, @step)
}

// How long after the last spoke a tick leaves nothing fresh.
pub fn patience(settings: FeedSettings) -> Int { 2 * settings.turn_time + settings.grace }

pub fn Lead.fits(self, settings: FeedSettings) -> Bool {
  @step < settings.steps and @age < patience(settings) + settings.turn_time
}

// What's overdue lies within this many turns from the start of the lead's. The lead's own step is
// within the first, and a lead that fits is less than three turn times older than the grace.
pub const max_overdue_turns = 4

// The longest grace lasts this many of the shortest turns. So a spoke's nearest turn is at most
// that much further on than what's overdue.
const max_grace_turns = 600
pub const max_spoke_turn = max_overdue_turns + max_grace_turns

// Lets time pass. So that its age stays small, an old lead is moved on by whole turns, and this
// returns how many. That doesn't move the reckoned place, and the next spoke still gets past it.
pub fn Lead.wait(edit self, settings: FeedSettings, elapsed: Time) -> Size {
  proved require @fits(settings)
  claim @fits(settings) and @step == old @step
  claim @age + result * settings.turn_time == old @age + elapsed
  claim result == 0 or @age >= patience(settings)

  age = @age + elapsed
  if age < patience(settings) {
    @age = age
    return 0
  }

  turns = (age - patience(settings)) / settings.turn_time
  @age = age - turns * settings.turn_time
  turns
}

// How far a step of some turn is past the antenna's reckoned place. A turn is steps * turn_time of
// these units.
pub spec fn Lead.gap_to(self, settings: FeedSettings, turn: Int, step: Int) -> Int {
  (turn * settings.steps + step - @step) * settings.turn_time - @age * settings.steps
}

// The turn that puts a step nearest to the reckoned place, or the later one on a tie.
pub fn Lead.nearest_turn(self, settings: FeedSettings, step: Angle) -> Int {
  proved require @fits(settings) and step < settings.steps
  claim -settings.steps * settings.turn_time
    < 2 * @gap_to(settings, result, step)
    <= settings.steps * settings.turn_time
  claim -1 <= result <= max_spoke_turn

  whole_turn = settings.steps * settings.turn_time
  behind = (@step - step) * settings.turn_time + @age * settings.steps
  (2 * behind + whole_turn).floor_div(2 * whole_turn)
}

// Whether a step, in its nearest turn, is ahead of the reckoned place by more than the width and
// what the antenna turns in one grace.
pub fn Lead.is_jump(self, settings: FeedSettings, nearest: Int, step: Angle) -> Bool {
  proved require @fits(settings) and -1 <= nearest <= max_spoke_turn
  claim result
    == (@gap_to(settings, nearest, step)
      > settings.width * settings.turn_time + settings.grace * settings.steps)

  beyond_width = nearest * settings.steps + step - @step - settings.width
  beyond_width * settings.turn_time > (@age + settings.grace) * settings.steps
}

// A spoke at this step doesn't cover the other one, and the antenna last passed that on its way
// there from the lead, beyond those that the lead covers.
pub spec fn Lead.skips(self, settings: FeedSettings, turn: Int, step: Int, other: Int) -> Bool {
  passed = (if other < step { turn } else { turn - 1 }) * settings.steps + other
  not covers_step(settings, step, other) and 2 * (passed - @step) > settings.width
}

// The steps between the lead and a spoke that's further round, which neither covers. They're
// numbered from the start of that spoke's turn, and go back no more than once round.
pub fn Lead.steps_skipped(self, settings: FeedSettings, turn: Int, step: Angle) -> StepSpan {
  proved require @fits(settings) and step < settings.steps and 0 <= turn < 1 << 41
  claim -settings.steps < result.first <= 2 * settings.steps
    and -settings.steps <= result.last < settings.steps
  claim every other in 0..settings.steps {
    result.has(settings.steps, other) == @skips(settings, turn, step, other)
  }

  covered = steps_covered(settings, step)
  lead_last = steps_covered(settings, @step).last - turn * settings.steps
  StepSpan { first: max(lead_last, covered.last - settings.steps) + 1, last: covered.first - 1 }
}

// The last bearing that the antenna is reckoned to have reached one grace ago, counted from the
// start of the lead's turn.
pub fn Lead.overdue(self, settings: FeedSettings, bearings: BearingCount) -> Int {
  proved require @fits(settings)

  // A turn is steps * turn_time * bearings of these units.
  spec reached = (@step * settings.turn_time + (@age - settings.grace) * settings.steps) * bearings
  spec pitch = settings.steps * settings.turn_time

  claim result * pitch <= reached < (result + 1) * pitch
  claim -max_grace_turns * bearings <= result < max_overdue_turns * bearings

  // In the end, it's a whole turn past the lead's last bearing.
  claim if @age >= patience(settings) {
    result >= last_bearing_covered(settings, bearings, @step) + bearings
  }

  place = @step * settings.turn_time + (@age - settings.grace) * settings.steps
  (place * bearings).floor_div(settings.steps * settings.turn_time)
}

// A spoke in some turn ends before or after the lead's, as its angle does.
pub proof fn further_spokes_end_further(
  settings: FeedSettings,
  bearings: BearingCount,
  turn: Int,
  step: Angle,
  lead: Angle,
) {
  require step < settings.steps, lead < settings.steps

  spec end = turn * bearings + last_bearing_covered(settings, bearings, step)
  spec lead_end = last_bearing_covered(settings, bearings, lead)

  claim if (turn, step) <= (0, lead) { end <= lead_end } else { end >= lead_end }

  spec place = turn * settings.steps + step
  prove if place <= lead {
    place * bearings <= lead * bearings
  } else {
    place * bearings >= lead * bearings
  }
}
