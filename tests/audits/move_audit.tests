// Checks a move against the rules in NOTES.md, from what a caller can see.
import footfalls { Creature, Footfall, Ground, MoveProblem, Vec2, Vec3, Walk, move_footprint }

import ./geometry { feet_down, is_surely_held_by, placed }
import ./leeway_audit { poses_of }
import ./walk_audit { expect_sound }

// The audit finds a corner's time only to within a microsecond, so a foot that's within this share
// of its reach may be judged either way.
const doubt = 1e-4

pub data Move { leg: Int, step: Int, point: Vec2 }

// What a walk was planned with. `has_slivers` is as for `audited`.
pub data Setting { creature: Creature, segments: Int, tick: Duration, has_slivers: Bool = false }

// Makes a move, and expects it to change only its two steps and to keep every rule. If it's
// refused, this expects the reason to be true, and returns none.
pub fn audited_move(setting: Setting, plan: Walk, move: Move, ground: Ground) -> Walk? {
  moved = move_footprint(plan, move.leg, move.step, move.point, ground) catch MoveProblem(problem) {
    expect is_true_refusal(setting, plan, move, problem, ground)
    return none
  }

  expect_same_body(setting, plan, moved)
  for leg in 0..setting.creature.legs.size {
    var wanted = copy plan.footfalls_of(leg)
    steps = moved.footfalls_of(leg)
    if leg == move.leg {
      foot = Vec3.of(move.point, ground(move.point) else panic("it was moved to a hole"))
      wanted[move.step] = with_arc_of(steps[move.step], Footfall { ..wanted[move.step], to: foot })
      next = move.step + 1
      if next < wanted.size {
        wanted[next] = with_arc_of(steps[next], Footfall { ..wanted[next], from: foot })
      }
    }

    expect steps == wanted and moved.foot_at(leg, -1s) == plan.foot_at(leg, -1s)
  }

  expect_sound(setting.creature, moved, moved.stop_time(), setting.tick, time => {
    poses_of(moved, setting.segments, time)
  }, ground, setting.has_slivers)

  moved
}

fn with_arc_of(arc: Footfall, step: Footfall) -> Footfall {
  Footfall { ..step, height: arc.height, is_steep: arc.is_steep }
}

fn expect_same_body(setting: Setting, plan: Walk, moved: Walk) {
  expect moved.halt == plan.halt and moved.gaits == plan.gaits
  expect moved.stop_time() == plan.stop_time()
  for count in 0..=plan.stop_time() / setting.tick {
    time = setting.tick * count
    expect poses_of(moved, setting.segments, time) == poses_of(plan, setting.segments, time)
    expect moved.moment_at(time) == plan.moment_at(time)
    expect moved.lean_at(time) == plan.lean_at(time)
  }
}

// The move's leg and step are there, its point is finite, and its ground is the walk's own.
fn is_true_refusal(
  setting: Setting,
  plan: Walk,
  move: Move,
  problem: MoveProblem,
  ground: Ground,
) -> Bool {
  foot = Vec3.of(move.point, ground(move.point) else return problem == :no_ground)
  steps = plan.footfalls_of(move.leg)
  landing = steps[move.step].land
  leaving = steps.get(move.step + 1)?.lift else max(plan.stop_time(), landing)
  match problem {
    :no_such_leg | :no_such_step | :not_finite | :no_ground | :other_ground => false
    :out_of_reach(time) => {
      landing <= time <= leaving and turns_up_to(setting, plan, time).any(turn => {
        turn >= landing and is_too_far(setting, plan, move.leg, foot, turn)
      })
    }
    :unsupported(time) => {
      feet = feet_down(setting.creature, plan, time - 1us, move.leg) + [move.point]
      landing < time <= leaving and turns_up_to(setting, plan, time).any(turn => {
        not is_surely_held_by(setting.creature, feet, poses_of(plan, setting.segments, turn))
      })
    }
    :no_arc(number) if number == move.step => {
      may_lack_arc(setting, plan, Footfall { ..steps[number], to: foot }, ground)
    }
    :no_arc(number) => {
      number == move.step + 1
        and may_lack_arc(setting, plan, Footfall { ..steps[number], from: foot }, ground)
    }
  }
}

// Returns the times at which the body may change its direction, in the tick that ends at this time.
// Those are the tick's ends, and just before and after any sample that a late body passes.
fn turns_up_to(setting: Setting, plan: Walk, time: Duration) -> List<Duration> {
  start = time - setting.tick
  (from, to) = (plan.moment_at(start), plan.moment_at(time))
  sample = (to / setting.tick.float_seconds()).floor() * setting.tick.float_seconds()
  if not (from < sample < to) { return [start, time] }
  micros = setting.tick.micros()
  passed = (F64(micros) * (sample - from) / (to - from)).to_int_clamped(0, micros - 1)
  [start, start + 1us * passed, start + 1us * (passed + 1), time]
}

// A foot has to be within reach of the real hip, and of one that moves straight from tick to tick.
fn is_too_far(setting: Setting, plan: Walk, index: Int, foot: Vec3, time: Duration) -> Bool {
  leg = setting.creature.legs[index]
  start = setting.tick * (time / setting.tick)
  real = placed(plan.pose_at(leg.segment, time), leg.hip)
  before = placed(plan.pose_at(leg.segment, start), leg.hip)
  after = placed(plan.pose_at(leg.segment, start + setting.tick), leg.hip)
  straight = before.mix(after, (time - start).float_seconds() / setting.tick.float_seconds())
  [real, straight].any(hip => (foot - hip).length() > leg.reach * (1.0 - doubt))
}

// Over level ground, a step takes the plain arc of its step height unless that's out of reach.
fn may_lack_arc(setting: Setting, plan: Walk, step: Footfall, ground: Ground) -> Bool {
  creature = setting.creature
  shortest = creature.legs.map(leg => leg.reach).min() else panic("a creature has legs")
  height = creature.step_height else (min(creature.stride else (shortest / 2), shortest) / 5)
  plain = Footfall { ..step, height, is_steep: false }
  aside = (step.to - step.from).xy().perpendicular() / 64
  List.filled_by(2001, count => step.lift + (step.land - step.lift) * count / 2000).any(time => {
    foot = plain.position_at(time)
    is_too_far(setting, plan, step.leg, foot, time)
      or [foot.xy(), foot.xy() + aside, foot.xy() - aside].any(point => {
        ground(point) is some(top) and top != step.from.z
      })
  })
}
