// Keeps the steps that the antenna has passed with no spoke, by the bearing that's nearest to each.

import ./geometry { BearingCount }
import ./reckoning { Angle, Span, StepCount }

// The bearing whose center line is nearest to a step, or the clockwise one on a tie. Just before
// north, that's bearing 0 of the next turn, whose number is the count of bearings.
pub fn nearest_bearing(steps: StepCount, bearings: BearingCount, step: Int) -> Int {
  proved require 0 <= step < steps
  claim -steps < 2 * (result * steps - step * bearings) <= steps
  claim 0 <= result <= bearings

  (2 * step * bearings + steps) / (2 * steps)
}

// The steps that are nearest to one bearing, from the first one on.
type Sector { first: Size, is_unseen: List<Bool>, unseen_count: Size }
  claim @unseen_count == @is_unseen.count(is_unseen => is_unseen)

pub type Unseen {
  pub readonly steps: StepCount,
  pub readonly bearings: BearingCount,
  // Bearing 0 has both the first and the last, one for each side of north.
  sectors: List<Sector>,
  // How many of them have an unseen step.
  sectors_in_use: Size = 0,
} where sectors.size == bearings + 1
  claim @sectors_in_use == @sectors.count(sector => sector.unseen_count > 0)

// Starts with no step unseen.
pub fn Unseen.new(steps: StepCount, bearings: BearingCount) -> Unseen {
  sectors = List.filled_by(bearings + 1, bearing => {
    (first, end) = (first_step(steps, bearings, bearing), first_step(steps, bearings, bearing + 1))
    Sector { first, is_unseen: List.filled(end - first, false), unseen_count: 0 }
  })

  Unseen { steps, bearings, sectors }
}

pub fn Unseen.is_empty(self) -> Bool { @sectors_in_use == 0 }

// Whether this is the nearest bearing to some unseen step.
pub fn Unseen.is_near(self, bearing: Int) -> Bool {
  require 0 <= bearing < @bearings

  @sectors[bearing].unseen_count > 0 or (bearing == 0 and @sectors[@bearings].unseen_count > 0)
}

// Makes a span of steps unseen or seen. It may reach into the turn before or after. Returns the
// bearings for which is_near may have changed.
pub fn Unseen.set(edit self, span: Span, is_unseen: Bool) -> List<Int> {
  proved require -@steps <= span.first <= 2 * @steps and -@steps <= span.last < 2 * @steps

  var changed = List<Int>()
  for turn in -1..2 {
    (first, last) = (max(span.first - turn * @steps, 0), min(span.last - turn * @steps, @steps - 1))
    if first > last { continue }
    end = nearest_bearing(@steps, @bearings, last) + 1
    for bearing in nearest_bearing(@steps, @bearings, first)..end {
      edit sector = @sectors[bearing]
      was_seen = sector.unseen_count == 0
      if was_seen and not is_unseen { continue }
      sector.set(first, last, is_unseen)
      if was_seen == (sector.unseen_count == 0) { continue }
      if was_seen { @sectors_in_use += 1 } else { @sectors_in_use -= 1 }
      changed.push(bearing % @bearings)
    }
  }

  changed
}

// Sets those of the steps first..=last that are its own.
fn Sector.set(edit self, first: Angle, last: Angle, is_unseen: Bool) {
  for at in max(first - @first, 0)..min(last + 1 - @first, @is_unseen.size) {
    if @is_unseen[at] == is_unseen { continue }
    @is_unseen[at] = is_unseen
    if is_unseen { @unseen_count += 1 } else { @unseen_count -= 1 }
  }
}

// The first step that's nearest to this bearing or a later one, or the count of steps if none is.
fn first_step(steps: StepCount, bearings: BearingCount, bearing: Int) -> Size {
  proved require 0 <= bearing <= bearings + 1

  ((2 * bearing - 1) * steps).ceil_div(2 * bearings).clamp(0, steps)
}
