// A part of a walk that gives way: where the body is at each tick, and the steps that it takes.
import ../blame { Obstacle }
import ../course { Course }
import ../pose { Vec3 }
import ../route { whole_tick }
import ../track { Footfall }
import ./pace { Pace }

// A step, timed by the real clock of the whole walk.
pub data Lift { tick: Int, leg: Int, to: Vec3 }

// Returns where the feet are once these steps have landed.
pub fn feet_after(take feet: List<Vec3>, lifts: [Lift]) -> List<Vec3> {
  for lift in lifts { feet[lift.leg] = lift.to }
  feet
}

// There's a pace for each tick from the first to the last, and the lifts are in order. If there's
// an obstacle, the body halts at the last.
pub data Stretch { paces: List<Pace>, lifts: List<Lift>, obstacle: Obstacle? = none }
  where not paces.is_empty()

pub fn Stretch.at(pace: Pace) -> Stretch { Stretch { paces: [pace], lifts: [] } }

// Returns the whole of a walk that halts without giving way.
pub fn Stretch.on_time(course: Course, steps: [Footfall], obstacle: Obstacle) -> Stretch {
  paces = List.filled_by(course.marks.size, tick => {
    Pace { tick, mark: course.marks[tick], tempo: whole_tick }
  })

  Stretch { paces, lifts: lifts_of(steps, 0, course.route.tick), obstacle }
}

pub fn Stretch.last(self) -> Pace { @paces[@paces.size - 1] }

// Returns the steps that lift before a tick.
pub fn Stretch.lifts_before(self, tick: Int) -> [Lift] {
  @lifts[..@lifts.partition_point(lift => lift.tick < tick)]
}

// Returns the latest tick up to this one at which no earlier step is still in the air.
pub fn Stretch.last_all_down(self, latest: Int, swing_ticks: Int) -> Int {
  var tick = latest
  while @lifts_before(tick).last() is some(lift) and lift.tick + swing_ticks > tick {
    tick = lift.tick
  }

  tick
}

// Returns the paces from one tick to another, and the steps that lift on the way.
pub fn Stretch.part(self, from: Int, until: Int) -> Stretch {
  first = @paces[0].tick
  Stretch {
    paces: @paces[from - first..=until - first],
    lifts: @lifts_before(until)[@lifts_before(from).size..],
  }
}

// Carries on with another stretch from where that one starts, in place of what came after.
pub fn Stretch.splice(edit self, next: Stretch) {
  from = next.paces[0].tick
  @paces.truncate(from - @paces[0].tick + 1)
  @paces.extend(next.paces[1..])
  @lifts.truncate(@lifts_before(from).size)
  @lifts.extend(next.lifts)
  @obstacle = next.obstacle
}

// Returns this stretch with another spliced in.
pub fn Stretch.then(take self, next: Stretch) -> Stretch {
  @splice(next)
  self
}

// `steps` are timed from the tick `start`.
pub fn lifts_of(steps: [Footfall], start: Int, tick: Duration) -> List<Lift> {
  steps.map(step => Lift { tick: start + step.lift / tick, leg: step.leg, to: step.to })
}
