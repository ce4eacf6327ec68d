// Checks a walk that may give way against the rules in NOTES.md, from what a caller can see.
import footfalls {
  Creature, Ground, Leeway, Motion, Pose, Vec2, Vec3, Walk, walk, walk_with_leeway,
}

import ./halt_audit { expect_true_obstacle }
import ./walk_audit { expect_sound }

// Moments are in seconds, so they and all that's worked out from them are rounded.
const rounding = 1e-9

// The most steps that a leg may take in one pause.
const few_steps = 6

// `samples` has each segment's pose at each tick, and the last are at `duration`.
data Given { samples: List<List<Pose>>, duration: Duration, tick: Duration }

// Plans a walk, and expects it to keep to its route and its leeway, to keep every rule about its
// feet, and to get at least as far as it would with no leeway.
pub fn audited_with_leeway(
  creature: Creature,
  duration: Duration,
  pose_at: pure fn(F64, Int) -> Pose,
  ground: Ground,
  leeway: Leeway,
  tick: Duration = 10ms,
  has_slivers: Bool = false,
) -> Walk {
  count = (creature.legs.map(leg => leg.segment).max() else 0) + 1
  motion = Motion.segmented(count, duration, pose_at, tick)
  plan = walk_with_leeway(creature, motion, ground, leeway)
  samples = List.filled_by(duration.round_up(tick) / tick + 1, at => {
    List.filled_by(count, segment => pose_at(min(tick * at, duration).float_seconds(), segment))
  })

  given = Given { samples, duration, tick }
  stop = plan.stop_time()
  expect_sound(creature, plan, stop, tick, time => poses_of(plan, count, time), ground, has_slivers)
  expect_on_route(plan, given)
  expect_within(creature, leeway, plan, given)
  expect_true_ending(creature, leeway, plan, given, ground)
  expect_rests(creature, leeway, plan, given)

  plain = walk(creature, motion, ground)
  expect plan.moment_at(stop) >= plain.moment_at(plain.stop_time())
  expect (plan.halt?.distance else F64.infinity()) >= (plain.halt?.distance else F64.infinity())
  if plain.halt is none {
    expect plan.footfalls() == plain.footfalls() and plan.gaits == plain.gaits
    expect stop == plain.stop_time()
    for at, poses in samples { expect poses_of(plan, count, tick * at) == poses }
  }

  plan
}

pub fn poses_of(plan: Walk, count: Int, time: Duration) -> List<Pose> {
  List.filled_by(count, segment => plan.pose_at(segment, time))
}

fn Given.seconds_of(self, sample: Int) -> F64 { min(@tick * sample, @duration).float_seconds() }

// Returns each segment's pose at a moment, with a lean.
fn Given.poses_at(self, moment: F64, lean: Vec2) -> List<Pose> {
  last = @samples.size - 1
  before = (moment / @tick.float_seconds()).floor().to_int_clamped(0, max(last - 1, 0))
  after = min(before + 1, last)
  span = @seconds_of(after) - @seconds_of(before)
  share = if span == 0.0 { 0.0 } else { (moment - @seconds_of(before)) / span }
  List.filled_by(@samples[0].size, segment => {
    (a, b) = (@samples[before][segment], @samples[after][segment])
    Pose {
      position: a.position.mix(b.position, share) + Vec3.of(lean, 0.0),
      heading: a.heading + share * turn_between(a.heading, b.heading),
      pitch: a.pitch + share * turn_between(a.pitch, b.pitch),
      roll: a.roll + share * turn_between(a.roll, b.roll),
    }
  })
}

fn turn_between(from: F64, to: F64) -> F64 { (to - from).sin().atan2((to - from).cos()) }

// Between ticks too, each pose is the motion's at the walk's moment, plus the walk's lean.
fn expect_on_route(plan: Walk, given: Given) {
  for thirds in -1..3 * (plan.stop_time() / given.tick) + 6 {
    time = given.tick * thirds / 3
    for segment, wanted in given.poses_at(plan.moment_at(time), plan.lean_at(time)) {
      pose = plan.pose_at(segment, time)
      expect (pose.position - wanted.position).length() <= rounding
      expect turn_between(pose.heading, wanted.heading).abs() <= rounding
      expect turn_between(pose.pitch, wanted.pitch).abs() <= rounding
      expect turn_between(pose.roll, wanted.roll).abs() <= rounding
    }
  }
}

fn lean_speed_of(creature: Creature, leeway: Leeway) -> F64 {
  leeway.lean_speed else (creature.legs.map(leg => leg.reach).min() else 0.0)
}

// The tempo in the tick that ends at this time.
fn tempo_at(plan: Walk, time: Duration, tick: Duration) -> F64 {
  (plan.moment_at(time) - plan.moment_at(time - tick)) / tick.float_seconds()
}

fn expect_within(creature: Creature, leeway: Leeway, plan: Walk, given: Given) {
  tick = given.tick
  easing = tick.float_seconds() / leeway.easing_time.float_seconds()
  lean_step = lean_speed_of(creature, leeway) * tick.float_seconds()
  for time in [-1h, -1us, 0s] {
    expect plan.moment_at(time) == 0.0 and plan.lean_at(time) == Vec2.zero()
  }

  for count in 1..=plan.stop_time() / tick {
    time = tick * count
    expect plan.lean_at(time).length() <= leeway.greatest_lean
    expect (plan.lean_at(time) - plan.lean_at(time - tick)).length() <= lean_step

    tempo = tempo_at(plan, time, tick)
    change = if count == 1 { 0.0 } else { tempo - tempo_at(plan, time - tick, tick) }
    expect 0.0 <= tempo <= 1.0 + rounding and change <= easing + rounding
    if plan.moment_at(time) != given.duration.float_seconds() {
      expect -change <= easing + rounding
      expect (time - leeway.longest_delay).float_seconds() <= plan.moment_at(time) + rounding
    }
  }
}

// However long the motion holds still, each leg only takes a few steps, and only near either end.
fn expect_rests(creature: Creature, leeway: Leeway, plan: Walk, given: Given) {
  // A lean that has begun at the start of a pause takes as long as its speed needs.
  stirring = 15 * creature.swing_time.round_up(given.tick).float_seconds()
  leaning = 4 * leeway.greatest_lean / lean_speed_of(creature, leeway)
  for (from, until) in given.pauses() {
    steps = plan.footfalls().filter(step => from <= plan.moment_at(step.lift) < until)
    for leg in 0..creature.legs.size { expect steps.count(step => step.leg == leg) <= few_steps }

    settled = if from == 0.0 { 0.0 } else { from + stirring + leaning }
    for count in 0..plan.stop_time() / given.tick {
      time = given.tick * count
      if not (settled <= plan.moment_at(time) < until - stirring) { continue }
      expect steps.all(step => step.lift != time)
      expect plan.lean_at(time + given.tick) == plan.lean_at(time)
    }
  }
}

// Returns the first and last moments of each run of samples that are all alike, but for rounding.
fn Given.pauses(self) -> List<(F64, F64)> {
  var pauses = List<(F64, F64)>(), first = 0
  for sample in 1..=@samples.size {
    if sample < @samples.size and are_alike(@samples[first], @samples[sample]) { continue }
    if sample - first > 1 { pauses.push((@seconds_of(first), @seconds_of(sample - 1))) }
    first = sample
  }

  pauses
}

fn are_alike(poses: [Pose], others: [Pose]) -> Bool {
  for segment, pose in poses {
    other = others[segment]
    if (pose.position - other.position).length() > rounding { return false }
    if (Pose { ..pose, position: other.position }) != other { return false }
  }

  true
}

fn expect_true_ending(
  creature: Creature,
  leeway: Leeway,
  plan: Walk,
  given: Given,
  ground: Ground,
) {
  count = given.samples[0].size
  stop = plan.stop_time()
  moment = plan.moment_at(stop)
  expect stop <= max(given.duration + leeway.longest_delay, given.duration.round_up(given.tick))
  for time in [stop + 1us, stop + 1h] {
    expect plan.moment_at(time) == moment and plan.lean_at(time) == plan.lean_at(stop)
    expect poses_of(plan, count, time) == poses_of(plan, count, stop)
  }

  halt = plan.halt else {
    expect moment == given.duration.float_seconds() and plan.lean_at(stop) == Vec2.zero()
    expect poses_of(plan, count, stop) == given.samples.last()
    return
  }

  var distance = 0.0
  for sample in 1..given.samples.size {
    from = given.poses_at(min(given.seconds_of(sample - 1), moment), Vec2.zero())[0]
    to = given.poses_at(min(given.seconds_of(sample), moment), Vec2.zero())[0]
    distance += (to.position - from.position).length()
  }

  expect halt.time == stop and (halt.distance - distance).abs() <= rounding
  ticks = 2 * (creature.swing_time.round_up(given.tick) / given.tick) + 1
  ahead = List.filled_by(
    ticks + 1,
    on => had_it_gone_on(creature, leeway, plan, given, stop + given.tick * on),
  )
  var corners = List<List<Pose>>()
  for on in 0..ticks {
    ((from, from_lean), (to, to_lean)) = (ahead[on], ahead[on + 1])
    passed = (to / given.tick.float_seconds()).floor() * given.tick.float_seconds()
    if from < passed < to {
      corners.push(given.poses_at(passed, from_lean.mix(to_lean, (passed - from) / (to - from))))
    }
  }

  expect_true_obstacle(creature, plan, given.tick, time => {
    (later, lean) = ahead[(time - stop) / given.tick]
    given.poses_at(later, lean)
  }, ground, corners)
}

// The moment and the lean after a halt, had the body gone straight back to full tempo and no lean.
fn had_it_gone_on(
  creature: Creature,
  leeway: Leeway,
  plan: Walk,
  given: Given,
  time: Duration,
) -> (F64, Vec2) {
  stop = plan.stop_time()
  tick = given.tick.float_seconds()
  var moment = plan.moment_at(stop)
  var tempo = if stop == 0s { 1.0 } else { tempo_at(plan, stop, given.tick) }
  for _ in 0..(time - stop) / given.tick {
    tempo = min(tempo + tick / leeway.easing_time.float_seconds(), 1.0)
    moment = min(moment + tempo * tick, given.duration.float_seconds())
  }

  lean = plan.lean_at(stop)
  left = max(lean.length() - lean_speed_of(creature, leeway) * (time - stop).float_seconds(), 0.0)
  (moment, lean.normalize_or_zero() * left)
}
