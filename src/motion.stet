// The body's motion, sampled at even ticks. The planner works from these samples alone.
import ./pose { Axes, Pose, Vec3 }
import ./route { Route }

// Sampling is quicker with room made in advance. It's only made for this many poses, so that a
// motion that's too long to fit in memory can still be refused for a bad one.
const most_reserved = 1 << 20

pub type MotionProblem = no_segments | negative_duration | tick_not_positive | not_finite(Duration)

MotionProblem is Shown {
  fn text(self) -> Text {
    match self {
      :no_segments => "a body needs at least one segment"
      :negative_duration => "the motion's duration is negative"
      :tick_not_positive => "the motion's tick has to be longer than 0"
      :not_finite(time) => "the pose at {time} has a number that isn't finite"
    }
  }
}

// A body that's late passes a sample of its route between two ticks, and the route may bend there.
// `share` is how much of the tick has gone by then, and there are axes for each segment.
internal data Corner { share: F64, axes: List<Axes> }

internal fn Corner.locate(self, segment: Int, point: Vec3) -> Vec3 {
  @axes[segment].to_world(point)
}

// The body's pose at each tick. Make one with `Motion.rigid` or `Motion.segmented`.
pub type Motion {
  internal readonly route: Route,
  // Callers can't see the route, so they read these two here.
  pub readonly tick: Duration,
  pub readonly segment_count: Size,
  // The axes of each of the route's poses, which the planner places points by.
  samples: List<Axes>,
  // One for each tick of a body that gives way, and otherwise none.
  corners: List<Corner?> = [],
} where tick > 0s and 1 <= segment_count <= samples.size

// Samples the motion of a rigid body. `pose_at` is given the time in seconds.
pub fn Motion.rigid(duration: Duration, pose_at: fn(F64) -> Pose, tick: Duration = 10ms) -> Motion
    fails MotionProblem {
  Motion.segmented(1, duration, (seconds, _) => pose_at(seconds), tick)
}

// Samples the motion of a body that bends. `pose_at` is given the time in seconds, and the number
// of a segment, where 0 is the head.
pub fn Motion.segmented(
  segment_count: Int,
  duration: Duration,
  pose_at: fn(F64, Int) -> Pose,
  tick: Duration = 10ms,
) -> Motion fails MotionProblem {
  if segment_count < 1 { fail :no_segments }
  if duration < 0s { fail :negative_duration }
  if tick <= 0s { fail :tick_not_positive }

  last_tick = duration.round_up(tick) / tick
  room = min(last_tick + 1, most_reserved / segment_count) * segment_count
  var poses = List<Pose>(), samples = List<Axes>()
  poses.reserve(room)
  samples.reserve(room)
  for count in 0..=last_tick {
    time = min(tick * count, duration)
    for segment in 0..segment_count {
      pose = pose_at(time.float_seconds(), segment)
      if not pose.is_finite() { fail :not_finite(time) }
      poses.push(pose)
      samples.push(pose.axes())
    }
  }

  Motion { route: Route.new(tick, duration, segment_count, poses), tick, segment_count, samples }
}

internal fn Motion.along(take route: Route, take corners: List<Corner?>) -> Motion {
  claim result.segment_count == old route.segment_count
  claim result.samples.size == old route.poses.size
  claim every at, pose in old route.poses { identical(result.samples[at], pose.axes()) }

  samples = route.poses.map(pose => pose.axes())
  Motion { tick: route.tick, segment_count: route.segment_count, route, samples, corners }
}

internal spec fn Motion.is_in_pose(self, tick: Int, segment: Int, pose: Pose) -> Bool {
  at = tick * @segment_count + segment
  0 <= at < @samples.size and identical(@samples[at], pose.axes())
}

// Returns the corner between this tick and the next.
internal fn Motion.corner_after(self, tick: Int) -> read Corner? {
  if tick < @corners.size and @corners[tick] is some(corner) { corner } else { none }
}

internal fn Motion.last_tick(self) -> Int { @samples.size / @segment_count - 1 }

// A later time than this doesn't fit in a Duration.
internal const latest_micros = 1 << 60

// The time of a tick, for proofs. Like `tick * count`, it stops at the ends of a Duration's range.
pub spec fn Motion.time_at(self, tick: Int) -> Duration {
  opaque
  1us * max(-latest_micros, min(tick * @tick.micros(), latest_micros))
}

internal spec fn Motion.tick_at(self, time: Duration) -> Int {
  opaque
  time / @tick
}

// Whether the ticks up to this one have times that fit in a Duration.
internal spec fn Motion.has_time_for(self, tick: Int) -> Bool {
  opaque
  tick * @tick.micros() <= latest_micros
}

internal proof fn time_never_goes_back(motion: Motion, a: Int, b: Int) {
  about motion.time_at(a), motion.time_at(b)

  require a <= b

  claim motion.time_at(a) <= motion.time_at(b)
}

internal proof fn ticks_have_own_times(motion: Motion, last: Int, tick: Int) {
  about motion.has_time_for(last), motion.time_at(tick)

  require motion.has_time_for(last) and -1 <= tick <= last

  claim motion.tick_at(motion.time_at(tick)) == tick
  claim (motion.time_at(tick) < 0s) == (tick < 0)
}

internal proof fn later_tick_has_later_time(motion: Motion, last: Int, a: Int, b: Int) {
  about motion.has_time_for(last), motion.time_at(a), motion.time_at(b)

  require motion.has_time_for(last) and -1 <= a < b <= last

  claim motion.time_at(a) < motion.time_at(b)
}

// Returns the place in the world, at a tick, of a point on a segment.
internal fn Motion.locate(self, tick: Int, segment: Int, point: Vec3) -> Vec3 {
  claim @place_of(tick, segment, point) is some(place) and identical(result, place)

  @samples[tick * @segment_count + segment].to_world(point)
}

// The same for a proof, where it's none if there's no such sample.
internal spec fn Motion.place_of(self, tick: Int, segment: Int, point: Vec3) -> Vec3? {
  opaque
  at = tick * @segment_count + segment
  if 0 <= at < @samples.size { @samples[at].to_world(point) } else { none }
}
