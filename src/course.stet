// How the body really moves: where it is on its route at each tick, until it stops.
import ./motion { Corner, Motion }
import ./pose { Axes, Pose, Vec2, Vec3 }
import ./route { Route, whole_tick }

// A moment of the route, and how far the body is shifted off the route there.
pub data Mark { moment: Int, lean: Vec2 }

pub fn Mark.pose(self, route: Route, segment: Int) -> Pose {
  pose = route.pose_at(segment, @moment)
  Pose { ..pose, position: pose.position + Vec3.of(@lean, 0.0) }
}

// Returns each segment's axes, which place its points in the world.
pub fn Mark.axes(self, route: Route) -> List<Axes> {
  List.filled_by(route.segment_count, segment => @pose(route, segment).axes())
}

// Returns the real motion of a body that's at each of these marks in turn.
pub fn motion_along(route: Route, marks: [Mark]) -> Motion {
  claim every tick, mark in marks {
    every segment in 0..route.segment_count {
      result.is_in_pose(tick, segment, mark.pose(route, segment))
    }
  }

  count = route.segment_count
  poses = List.filled_by(marks.size * count, at => marks[at / count].pose(route, at % count))
  corners =
    List.filled_by(marks.size - 1, tick => corner_between(route, marks[tick], marks[tick + 1]))
  prove every tick in 0..marks.size {
    every segment in 0..count {
      (tick * count + segment) / count == tick
        and (tick * count + segment) % count == segment
        and tick * count + segment < marks.size * count
    }
  }

  Motion.along(Route.new(route.tick, route.tick * (marks.size - 1), count, poses), corners)
}

// A tick's advance is too short to pass more than one sample.
fn corner_between(route: Route, from: Mark, to: Mark) -> Corner? {
  moment = (from.moment + 1).round_up(whole_tick)
  if moment >= to.moment { return none }
  share = F64(moment - from.moment) / F64(to.moment - from.moment)
  mark = Mark { moment, lean: from.lean + (to.lean - from.lean) * share }
  Corner { share, axes: mark.axes(route) }
}

// There's a mark for each tick, up to the one from which the body holds still.
pub data Course { route: Route, marks: List<Mark> } where not marks.is_empty()

// The course of a body that keeps to its motion until it halts or gets to the end.
pub fn Course.on_time(motion: Motion, halt: Duration?) -> Course {
  stop = if halt is some(time) { time / motion.tick } else { motion.last_tick() }
  route = motion.route
  marks =
    List.filled_by(stop + 1, tick => Mark { moment: route.moment_of(tick), lean: Vec2.zero() })
  Course { route, marks }
}

pub spec fn Course.follows(self, motion: Motion) -> Bool { identical(@route, motion.route) }

pub fn Course.last_tick(self) -> Int { @marks.size - 1 }

pub fn Course.stop_time(self) -> Duration { @route.tick * @last_tick() }

pub fn Course.last_moment(self) -> Int { @marks[@last_tick()].moment }

// Whether the body stops at the end of its motion, with no lean.
pub fn Course.is_finished(self) -> Bool {
  @last_moment() == @route.end and @marks[@last_tick()].lean == Vec2.zero()
}

pub fn Course.motion(self) -> Motion { motion_along(@route, @marks) }

// Returns how far along its route the head is when the body stops.
pub fn Course.distance(self) -> F64 { @route.distance_to(@last_moment()) }

// From one tick to the next, the moment and the lean change steadily.
pub fn Course.mark_at(self, time: Duration) -> Mark {
  claim every tick, mark in @marks {
    if time.micros() == tick * @route.tick.micros() { identical(result, mark) }
  }

  if time <= 0s { return @marks[0] }
  tick = time / @route.tick
  if tick >= @last_tick() { return @marks[@last_tick()] }

  before = @marks[tick]
  passed = time.micros() % @route.tick.micros()
  if passed == 0 { return before }
  after = @marks[tick + 1]
  advance = (after.moment - before.moment).mul_div(passed, @route.tick.micros(), :floor)
  Mark {
    moment: before.moment + (advance else panic("it's less than a tick's advance")),
    lean: before.lean + (after.lean - before.lean) * (F64(passed) / F64(@route.tick.micros())),
  }
}

pub fn Course.pose_at(self, segment: Int, time: Duration) -> Pose {
  @mark_at(time).pose(@route, segment)
}
