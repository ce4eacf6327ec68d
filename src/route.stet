// The poses that a motion goes through, read at any moment and not just at ticks. A walk keeps the
// route that the caller gave, which is much smaller than the whole motion.
//
// A moment is counted in billionths of a tick. Microseconds would be too coarse, since with a tick
// of 1 ms a gentle change of tempo adds less than one to each tick's advance.
import math { tau }

import ./pose { Pose }

// How far the moment advances in a tick at full tempo.
pub const whole_tick = 1_000_000_000

// `poses` holds each segment's pose at tick 0, then each segment's at tick 1, and so on. The last
// are the poses at `duration`, even if that's between two ticks.
pub type Route {
  pub readonly tick: Duration,
  pub readonly segment_count: Size,
  // The moment at which the motion ends.
  pub readonly end: Int,
  pub readonly duration: Duration,
  pub readonly poses: List<Pose>,
} where tick > 0s and 1 <= segment_count <= poses.size

pub fn Route.new(
  tick: Duration,
  duration: Duration,
  segment_count: Size,
  take poses: List<Pose>,
) -> Route {
  end = duration.micros().mul_div(whole_tick, tick.micros(), :ceiling)
    else panic("a route has a pose for each of its ticks")
  Route { tick, segment_count, end, duration, poses }
}

// Returns the moment of a sample. The last may be less than a tick after the one before.
pub fn Route.moment_of(self, sample: Int) -> Int { min(sample * whole_tick, @end) }

pub fn Route.seconds_at(self, moment: Int) -> F64 {
  if moment == @end { return @duration.float_seconds() }
  (@tick * (moment / whole_tick)).float_seconds()
    + @tick.float_seconds() * F64(moment % whole_tick) / F64(whole_tick)
}

// Returns the last sample at or before a moment, and the share of the way from there to the next.
pub fn Route.locate(self, moment: Int) -> (Int, F64) {
  require 0 <= moment <= @end

  if moment == @end { return (moment.ceil_div(whole_tick), 0.0) }
  sample = moment / whole_tick
  ticks_to_next = F64(min(@duration - @tick * sample, @tick).micros()) / F64(@tick.micros())
  (sample, F64(moment % whole_tick) / F64(whole_tick) / ticks_to_next)
}

pub fn Route.pose_at(self, segment: Int, moment: Int) -> Pose {
  require 0 <= segment < @segment_count

  (sample, share) = @locate(moment)
  before = @poses[sample * @segment_count + segment]
  if share == 0.0 { return before }
  after = @poses[(sample + 1) * @segment_count + segment]
  Pose {
    position: before.position + (after.position - before.position) * share,
    heading: turned(before.heading, after.heading, share),
    pitch: turned(before.pitch, after.pitch, share),
    roll: turned(before.roll, after.roll, share),
  }
}

// Returns the length of the head's path from the start up to a moment.
pub fn Route.distance_to(self, moment: Int) -> F64 {
  (last, _) = @locate(moment)
  var distance = 0.0, from = @poses[0].position
  for sample in 1..=last {
    to = @poses[sample * @segment_count].position
    distance += (to - from).length()
    from = to
  }

  distance + (@pose_at(0, moment).position - from).length()
}

// Turns a share of the way from one angle to another, the short way round.
fn turned(from: F64, to: F64, share: F64) -> F64 {
  turn = to - from
  from + (turn - tau * (turn / tau).round()) * share
}
