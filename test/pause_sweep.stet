// Has a hexapod pause on its way to a cliff, and a quadruped at a ditch, at many places. Each has
// to be still but for the first and last 5 s of its pause, and to get as far as it should.
import footfalls { Creature, Ground, Motion, walk_with_leeway }

import /tests/fixtures/zoo { cliff, ditch, robot, robot_at, roomy, wary_quadruped }

// The body goes at 0.1 m/s for `length` in all. It should halt at the cliff, or else get to the
// end.
data Trip { creature: Creature, length: Duration, halts: Bool }

fn is_good(trip: Trip, start: F64, pause: Duration, ground: Ground) -> Bool {
  end = start + pause.float_seconds()
  motion = Motion.rigid(trip.length + pause, seconds => {
    robot_at(0.1 * (min(seconds, start) + max(seconds - end, 0.0)))
  })

  plan = walk_with_leeway(trip.creature, motion, ground, roomy)
  times = List
    .filled_by(plan.stop_time() / 10ms, count => 10ms * count)
    .filter(time => start + 5.0 <= plan.moment_at(time) <= end - 5.0)

  is_still = times.all(time => plan.pose_at(0, time) == plan.pose_at(0, times[0]))
    and not plan.footfalls().any(step => times[0] <= step.lift <= times[times.size - 1])
  gets_there = if plan.halt is some(halt) {
    trip.halts and 1.488 <= halt.distance <= 1.56
  } else {
    not trip.halts
  }

  if not is_still {
    Console.print("it moves in the pause of {pause} from {start} s")
  }

  if not gets_there {
    Console.print("it ends wrongly after the pause of {pause} from {start} s")
  }

  is_still and gets_there
}

fn main() -> u8 {
  to_cliff = Trip { creature: robot(), length: 20s, halts: true }
  over_ditch = Trip { creature: wary_quadruped(), length: 16s, halts: false }

  var results: List<Bool> = [is_good(to_cliff, 14.0, 10m, cliff)]
  for tenths in 110..=148 { results.push(is_good(to_cliff, F64(tenths) / 10, 1m, cliff)) }
  for tenths in 40..=100 {
    results.push(is_good(over_ditch, F64(tenths) / 10, 1m, ditch))
  }

  if results.has(false) { 1 } else { 0 }
}
