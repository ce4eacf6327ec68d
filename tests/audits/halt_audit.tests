// Checks that a halt's time, distance and obstacle are true, from what a caller can see. The last
// steps before a halt are planned again, so the one that held a leg back may be gone.
// footfalls.tests looks for that one.
import footfalls { Creature, Ground, Pose, Vec3, Walk }
import vectors { vec2 }

import ./geometry { is_surely_supported, placed }

// What the body was doing around a halt.
data Surroundings {
  // The ticks of the last two swings, up to and with the halt.
  before: List<Duration>,
  // Each segment's pose at the halt, and at the ticks of the next two swings had the body gone on.
  ahead: List<List<Pose>>,
  // The poses at the motion's samples that a late body would have passed between those ticks.
  corners: List<List<Pose>>,
}

// `poses_at` gives each segment's pose, whether or not the body gets that far.
pub fn expect_true_halt(
  creature: Creature,
  plan: Walk,
  duration: Duration,
  tick: Duration,
  poses_at: pure fn(Duration) -> List<Pose>,
  ground: Ground,
) {
  halt = plan.halt else return
  expect 0s <= halt.time < duration and halt.time == halt.time.round_up(tick)

  var distance = 0.0
  for count in 0..halt.time / tick {
    from = poses_at(tick * count)[0].position
    distance += (poses_at(tick * (count + 1))[0].position - from).length()
  }

  expect (halt.distance - distance).abs() <= 1e-12 * distance
  expect_true_obstacle(creature, plan, tick, time => poses_at(min(time, duration)), ground)
}

// `poses_at` gives each segment's pose from the halt on, had the body not halted.
pub fn expect_true_obstacle(
  creature: Creature,
  plan: Walk,
  tick: Duration,
  poses_at: pure fn(Duration) -> List<Pose>,
  ground: Ground,
  corners: [List<Pose>] = [],
) {
  halt = plan.halt else return

  // A body stops short if the feet that are in the air would have nowhere to land. So the obstacle
  // may be a little way ahead.
  swing_ticks = creature.swing_time.round_up(tick) / tick
  span = 2 * swing_ticks + 1
  around = Surroundings {
    before: List.filled_by(span, count => max(halt.time - tick * count, 0s)),
    ahead: List.filled_by(span + 1, count => poses_at(halt.time + tick * count)),
    corners,
  }

  match halt.obstacle {
    :no_foothold(leg) => {
      expect lacks_ground(creature, plan, around, leg, ground)
        or is_outrun(creature, around, leg, swing_ticks)
    }
    :kept_waiting(leg) => {
      expect runs_out_of_reach(creature, plan, around, leg)
      expect creature.waits.any(((a, b)) => a == leg or b == leg)
    }
    :needed_for_support(leg) => {
      expect runs_out_of_reach(creature, plan, around, leg) and creature.support != :feet_down(0)
    }
    :off_balance => {
      expect creature.support is :balanced(_) and would_fall(creature, plan, around)
    }
  }
}

fn hip_of(creature: Creature, leg: Int, poses: [Pose]) -> Vec3 {
  placed(poses[creature.legs[leg].segment], creature.legs[leg].hip)
}

fn runs_out_of_reach(creature: Creature, plan: Walk, around: Surroundings, leg: Int) -> Bool {
  around.before.any(
    time => not plan.is_up(leg, time) and (around.ahead + around.corners).any(poses => {
      (plan.foot_at(leg, time) - hip_of(creature, leg, poses)).length() > creature.legs[leg].reach
    })
  )
}

fn would_fall(creature: Creature, plan: Walk, around: Surroundings) -> Bool {
  around.before.any(time => {
    (around.ahead + around.corners).any(
      poses => not is_surely_supported(creature, plan, poses, time)
    )
  })
}

// A leg can't lack ground if there's a level floor all around it, and its hip is well down.
fn lacks_ground(
  creature: Creature,
  plan: Walk,
  around: Surroundings,
  leg: Int,
  ground: Ground,
) -> Bool {
  reach = creature.legs[leg].reach
  floor = plan.foot_at(leg, around.before[0]).z
  spiral = List.filled_by(400, count => {
    vec2((2.4 * F64(count)).cos(), (2.4 * F64(count)).sin()) * (reach * (F64(count) / 399).sqrt())
  })

  around.ahead.any(poses => {
    hip = hip_of(creature, leg, poses)
    (hip.z - floor).abs() > 0.9 * reach or spiral.any(offset => ground(hip.xy() + offset) != floor)
  })
}

// Ground is no use to a leg whose hip would go further in one swing than the leg is long.
fn is_outrun(creature: Creature, around: Surroundings, leg: Int, swing_ticks: Int) -> Bool {
  hips = around.ahead.map(poses => hip_of(creature, leg, poses))
  List
    .filled_by(hips.size - 1, at => (hips[at + 1] - hips[at]).length())
    .any(move => move * F64(swing_ticks) > creature.legs[leg].reach)
}
