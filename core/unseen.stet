// Keeps the steps that the antenna has passed with no spoke, by the bearing that's nearest to each.

import ./geometry { BearingCount }
import ./reckoning { Angle, StepSpan, StepCount }

// The bearing whose center line is nearest to a step, or the clockwise one on a tie. Just before
// north, that's bearing 0 of the next turn, whose number is the count of bearings.
fn bearing_of_step(steps: StepCount, bearings: BearingCount, step: Int) -> Int {
  proved require 0 <= step < steps
  claim -steps < 2 * (result * steps - step * bearings) <= steps
  claim 0 <= result <= bearings

  (2 * step * bearings + steps) / (2 * steps)
}

// The steps that are nearest to one bearing, from the first one on.
type Bucket { first: Size, is_unseen: List<Bool>, unseen_count: Size }
  claim @unseen_count == @is_unseen.count(is_unseen => is_unseen)

spec fn Bucket.holds(self, step: Int) -> Bool { @first <= step < @first + @is_unseen.size }

spec fn Bucket.has(self, step: Int) -> Bool { @holds(step) and @is_unseen[step - @first] }

pub type Unseen {
  pub readonly steps: StepCount,
  pub readonly bearings: BearingCount,
  // Bearing 0 has both the first and the last, one for each side of north.
  buckets: List<Bucket>,
  // How many of them have an unseen step.
  buckets_in_use: Size = 0,
} where buckets.size == bearings + 1
  claim @buckets_in_use == @buckets.count(bucket => bucket.unseen_count > 0)
  claim every bucket in @buckets { bucket.first + bucket.is_unseen.size <= @steps }
  claim every bearing, bucket in @buckets {
    every step in 0..@steps {
      bucket.holds(step) == (bearing_of_step(@steps, @bearings, step) == bearing)
    }
  }

// The step is unseen.
pub spec fn Unseen.has(self, step: Int) -> Bool {
  0 <= step < @steps and @buckets[bearing_of_step(@steps, @bearings, step)].has(step)
}

pub spec fn Unseen.is_nearest(self, bearing: Int, step: Int) -> Bool {
  require 0 <= step < @steps

  nearest = bearing_of_step(@steps, @bearings, step)
  bearing == if nearest == @bearings { 0 } else { nearest }
}

// Starts with no step unseen.
pub fn Unseen.new(steps: StepCount, bearings: BearingCount) -> Unseen {
  claim result.steps == steps and result.bearings == bearings and result.is_empty()

  buckets = List.filled_by(bearings + 1, bearing => {
    (first, end) = (first_step(steps, bearings, bearing), first_step(steps, bearings, bearing + 1))
    Bucket { first, is_unseen: List.filled(end - first, false), unseen_count: 0 }
  })

  Unseen { steps, bearings, buckets }
}

pub fn Unseen.is_empty(self) -> Bool {
  claim if result {
    every step in 0..@steps { not @has(step) }
  }

  @buckets_in_use == 0
}

// Whether this is the nearest bearing to some unseen step.
pub fn Unseen.is_near(self, bearing: Int) -> Bool {
  require 0 <= bearing < @bearings
  claim result == any step in 0..@steps { @has(step) and @is_nearest(bearing, step) }

  proof @count_has_its_step(bearing)
  proof @count_has_its_step(@bearings)
  @buckets[bearing].unseen_count > 0 or (bearing == 0 and @buckets[@bearings].unseen_count > 0)
}

proof fn Unseen.count_has_its_step(self, bearing: Int) {
  require 0 <= bearing <= @bearings

  spec bucket = @buckets[bearing]

  claim if bucket.unseen_count > 0 {
    any step in 0..@steps {
      @has(step) and bearing_of_step(@steps, @bearings, step) == bearing
    }
  }

  if bucket.is_unseen.find(true) is some(at) {
    prove bearing_of_step(@steps, @bearings, bucket.first + at) == bearing
      and @has(bucket.first + at)
  }
}

// Makes a span of steps unseen or seen. It may reach into the turn before or after. Returns the
// bearings for which is_near may have changed.
pub fn Unseen.set(edit self, span: StepSpan, is_unseen: Bool) -> List<Int> {
  proved require -@steps <= span.first <= 2 * @steps and -@steps <= span.last < 2 * @steps
  claim every step in 0..@steps {
    @has(step) == if span.has(@steps, step) { is_unseen } else { (old self).has(step) }
  }

  claim @differs_only_near(old self, result)

  var changed = List<Int>()
  @set_within_turn(span.first + @steps, span.last + @steps, is_unseen, edit changed)
  @set_within_turn(span.first, span.last, is_unseen, edit changed)
  @set_within_turn(span.first - @steps, span.last - @steps, is_unseen, edit changed)
  changed
}

pub spec fn Unseen.differs_only_near(self, earlier: Unseen, bearings: [Int]) -> Bool {
  @steps == earlier.steps
    and @bearings == earlier.bearings
    and (every bearing in bearings { 0 <= bearing < @bearings })
    and every bearing in 0..@bearings {
      @is_near(bearing) == earlier.is_near(bearing) or bearings.has(bearing)
    }
}

// Sets those of the steps from..=to that are in turn 0.
fn Unseen.set_within_turn(edit self, from: Int, to: Int, is_unseen: Bool, edit changed: List<Int>) {
  claim every step in 0..@steps {
    @has(step) == if from <= step <= to { is_unseen } else { (old self).has(step) }
  }

  claim every earlier: Unseen {
    if (old self).differs_only_near(earlier, old changed) { @differs_only_near(earlier, changed) }
  }

  (first, last) = (max(from, 0), min(to, @steps - 1))
  if first > last { return }
  start = bearing_of_step(@steps, @bearings, first)
  prove every step in first..=last {
    start <= bearing_of_step(@steps, @bearings, step) <= bearing_of_step(@steps, @bearings, last)
  }

  for bearing in start..bearing_of_step(@steps, @bearings, last) + 1 {
    invariant every step in 0..@steps {
      @buckets[bearing_of_step(@steps, @bearings, step)].has(step)
        == if first <= step <= last and bearing_of_step(@steps, @bearings, step) < bearing {
          is_unseen
        } else {
          (old self).has(step)
        }
    }

    edit bucket = @buckets[bearing]
    was_seen = bucket.unseen_count == 0
    if was_seen and not is_unseen { continue }
    bucket.set(first, last, is_unseen)
    if was_seen == (bucket.unseen_count == 0) { continue }
    if was_seen { @buckets_in_use += 1 } else { @buckets_in_use -= 1 }
    changed.push(if bearing == @bearings { 0 } else { bearing })
  }
}

// Sets those of the steps first..=last that are its own.
fn Bucket.set(edit self, first: Angle, last: Angle, is_unseen: Bool) {
  claim @first == old @first and @is_unseen.size == (old @is_unseen).size
  claim every at in 0..@is_unseen.size {
    @is_unseen[at] == if first <= @first + at <= last { is_unseen } else { (old @is_unseen)[at] }
  }

  for at in max(first - @first, 0)..min(last + 1 - @first, @is_unseen.size) {
    if @is_unseen[at] == is_unseen { continue }
    @is_unseen[at] = is_unseen
    if is_unseen { @unseen_count += 1 } else { @unseen_count -= 1 }
  }
}

// The first step that's nearest to this bearing or a later one, or the count of steps if none is.
fn first_step(steps: StepCount, bearings: BearingCount, bearing: Int) -> Size {
  proved require 0 <= bearing <= bearings + 1
  claim result <= steps
  claim every step in 0..steps {
    (result <= step) == (bearing <= bearing_of_step(steps, bearings, step))
  }

  ((2 * bearing - 1) * steps).ceil_div(2 * bearings).clamp(0, steps)
}
