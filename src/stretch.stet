// A part of a walk that gives way. Each part is planned as a short walk of its own, which starts
// with every foot down, so trying one costs the same however long the whole motion is.
import ./blame { Obstacle }
import ./body { Body }
import ./course { Course, Mark, motion_along }
import ./footholds { Ground }
import ./journey
import ./leeway { Leeway }
import ./motion { Motion }
import ./pace { Limits, Pace }
import ./pause { Pauses }
import ./pose { Vec2, Vec3 }
import ./retrace { retrace }
import ./route { Route, whole_tick }
import ./support { center_of }
import ./track { Footfall }

// The local rules first look this many swings ahead.
const first_horizon = 16

// What stays the same throughout a walk. `planned` is the body as it would move with no leeway.
pub data Scene {
  planned: read Body,
  route: read Route,
  limits: Limits,
  // A length that suits the legs, whatever stride the creature asks for.
  step_length: F64,
  pauses: Pauses,
}

pub fn Scene.new(planned: Body, leeway: Leeway) -> Scene {
  route = planned.motion.route
  step_length = planned.creature.shortest_reach() / 2
  pauses = Pauses.of(route, planned.swing_ticks, step_length)
  Scene { planned, limits: Limits.new(leeway, planned), route, step_length, pauses }
}

// Returns how far the body has traveled along its route by a moment, as `Body.travel_at` does.
pub fn Scene.travel_at(self, moment: Int) -> F64 {
  (sample, share) = @route.locate(moment)
  before = @planned.travel_at(sample)
  before + (@planned.travel_at(sample + 1) - before) * share
}

// Returns the moment by which the body has traveled this much further, or else the motion's end.
pub fn Scene.moment_after(self, moment: Int, distance: F64) -> Int {
  travel = @travel_at(moment) + distance
  next = @planned.tick_at_travel(travel)
  if next == 0 or not (travel <= @planned.travel_at(next)) { return @route.moment_of(next) }
  before = @planned.travel_at(next - 1)
  share = (travel - before) / (@planned.travel_at(next) - before)
  from = @route.moment_of(next - 1)
  span = @route.moment_of(next) - from
  from + (share * F64(span)).to_int_clamped(0, span)
}

pub fn Scene.hips_at(self, mark: Mark) -> List<Vec3> {
  axes = mark.axes(@route)
  @planned.creature.legs.map(leg => axes[leg.segment].to_world(leg.hip))
}

// Returns the center of mass, as seen from above.
pub fn Scene.center_at(self, mark: Mark) -> Vec2 {
  center = @planned.creature.center_of_mass
  center_of(@route.segment_count, segment => mark.pose(@route, segment).to_world(center))
}

// The real motion of a body that goes through these paces.
pub fn Scene.motion_of(self, paces: [Pace]) -> Motion {
  motion_along(@route, paces.map(pace => pace.mark))
}

// A tick at which every foot is down.
pub data Stance { pace: Pace, feet: List<Vec3> }

// Whether the body can stand on all these feet at its last tick. Even if fewer of them held it up,
// a weight that's right on its margin may be judged differently once they're all down.
pub fn can_end_on(body: Body, feet: [Vec3]) -> Bool {
  body.is_supported(feet.map(foot => foot.xy()), body.last_tick, body.last_tick)
}

// A step, timed by the real clock of the whole walk.
pub data Lift { tick: Int, leg: Int, to: Vec3 }

// Returns where the feet are once these steps have landed.
pub fn feet_after(take feet: List<Vec3>, lifts: [Lift]) -> List<Vec3> {
  for lift in lifts { feet[lift.leg] = lift.to }
  feet
}

// There's a pace for each tick from the first to the last, and the lifts are in order. If there's
// an obstacle, the body halts at the last.
pub data Stretch { paces: List<Pace>, lifts: List<Lift>, obstacle: Obstacle? = none }
  where not paces.is_empty()

pub fn Stretch.at(pace: Pace) -> Stretch { Stretch { paces: [pace], lifts: [] } }

// Returns the whole of a walk that halts without giving way.
pub fn Stretch.on_time(course: Course, steps: [Footfall], obstacle: Obstacle) -> Stretch {
  paces = List.filled_by(course.marks.size, tick => {
    Pace { tick, mark: course.marks[tick], tempo: whole_tick }
  })

  Stretch { paces, lifts: lifts_of(steps, 0, course.route.tick), obstacle }
}

pub fn Stretch.last(self) -> Pace { @paces[@paces.size - 1] }

// Returns the steps that lift before a tick.
pub fn Stretch.lifts_before(self, tick: Int) -> [Lift] {
  @lifts[..@lifts.partition_point(lift => lift.tick < tick)]
}

// Returns the paces from one tick to another, and the steps among them that lift before `cut`.
pub fn Stretch.part(self, from: Int, until: Int, cut: Int) -> Stretch {
  first = @paces[0].tick
  Stretch {
    paces: @paces[from - first..=until - first],
    lifts: @lifts_before(cut)[@lifts_before(from).size..],
  }
}

// Carries on with another stretch from where that one starts, in place of what came after.
pub fn Stretch.splice(edit self, next: Stretch) {
  from = next.paces[0].tick
  @paces.truncate(from - @paces[0].tick + 1)
  @paces.extend(next.paces[1..])
  @lifts.truncate(@lifts_before(from).size)
  @lifts.extend(next.lifts)
  @obstacle = next.obstacle
}

// `steps` are timed from the tick `start`.
fn lifts_of(steps: [Footfall], start: Int, tick: Duration) -> List<Lift> {
  steps.map(step => Lift { tick: start + step.lift / tick, leg: step.leg, to: step.to })
}

// Carries a stretch on by the local rules, while the body goes back to full tempo and no lean. It
// starts on these feet. The result either halts or finishes the walk.
pub fn coast(scene: Scene, feet: [Vec3], start: Stretch, ground: Ground) -> Stretch {
  recovery = scene.limits.recovery(start.last()) else panic("the body can always recover")
  var horizon = first_horizon * scene.planned.swing_ticks
  loop {
    paces = scene.limits.follow(start.last(), recovery, horizon)
    stretch = step_along(scene, feet, start, paces[1..], ground)
    if stretch.obstacle is not none or scene.limits.is_finished(stretch.last()) { return stretch }
    horizon *= 4
  }
}

// Carries a stretch on through more paces, as far as the local rules get. They can see its steps,
// so they can tell what held a leg back, and may plan them again.
pub fn step_along(
  scene: Scene,
  feet: [Vec3],
  start: Stretch,
  more: [Pace],
  ground: Ground,
) -> Stretch {
  var paces = start.paces + more
  motion = scene.motion_of(paces)
  body = Body.new(scene.planned.creature, motion)
  var timeline = retrace(body, feet, start, ground) else panic("these steps were checked before")
  halt = journey.travel(edit timeline, body, start.paces.size - 1, ground)
  if halt is some(early) { paces.truncate(early.time / motion.tick + 1) }
  lifts = lifts_of(timeline.footfalls(), paces[0].tick, motion.tick)
  Stretch { paces, lifts, obstacle: halt?.obstacle }
}
