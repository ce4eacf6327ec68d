// Motions that hold still for a while, in walks that give way.
import footfalls { Creature, Ground, Leeway, Vec2, Walk }

import ./audits/leeway_audit { audited_with_leeway }
import ./fixtures/dash { Dash }
import ./fixtures/oddities { Anatomy, Land, Slack, Wander, leeway_of }
import ./fixtures/ranges { Level, Tenths }
import ./fixtures/zoo { cliff, ditch, level, quadruped, robot, robot_at, roomy, wary_quadruped }

// The body goes at 0.1 m/s for `length` in all, and holds still for a minute from `start`.
fn paused(creature: Creature, length: Duration, start: F64, ground: Ground) -> Walk {
  audited_with_leeway(creature, length + 1m, (seconds, _) => {
    robot_at(0.1 * (min(seconds, start) + max(seconds - start - 60.0, 0.0)))
  }, ground, roomy)
}

// Expects no foot to lift, and the body not to move, while the moment is in this range.
fn expect_still(plan: Walk, from: F64, until: F64) {
  expect not plan.footfalls().any(step => from <= plan.moment_at(step.lift) <= until)
  poses = List
    .filled_by(plan.stop_time() / 10ms, count => 10ms * count)
    .filter(time => from <= plan.moment_at(time) <= until)
    .map(time => plan.pose_at(0, time))

  expect not poses.is_empty() and poses.all(pose => pose == poses[0])
}

test "a hexapod stands still in a pause before a cliff" {
  set_time_limit(120s)
  plan = paused(robot(), 20s, 14.0, cliff)
  expect_still(plan, 19.0, 69.0)
  expect plan.halt is some(halt) and 1.488 <= halt.distance <= 1.56
}

test "a quadruped stands still in a pause at a ditch, and then crosses it" {
  set_time_limit(120s)
  start = each(6.0, 6.1, 6.2, 8.0)
  plan = paused(wary_quadruped(), 16s, start, ditch)
  expect_still(plan, start + 5.0, start + 55.0)
  expect plan.halt is none
}

test "a quadruped doesn't stir until it's about to set off" {
  plan = paused(wary_quadruped(), 10s, 0.0, level)
  expect_still(plan, 0.0, 55.0)
  expect plan.halt is none
}

test "a quadruped whose motion ends with a pause takes no step in it, and ends upright" {
  plan = audited_with_leeway(wary_quadruped(), 70s, (seconds, _) => {
    robot_at(0.1 * min(seconds, 10.0))
  }, level, roomy)

  expect plan.footfalls().size == 29 and plan.footfalls().last()?.lift == 9.83s
  expect plan.stop_time() == 70.07s and plan.halt is none
  expect plan.lean_at(plan.stop_time()) == Vec2.zero()
}

// A pause may come first or last, and there may be two of them.
data Pause { start: Tenths, length: Level }

fn seconds_of(pause: Pause) -> F64 { [0.3, 1.0, 4.0, 9.0, 20.0][pause.length] }

// Returns how long the body has moved by this time, if it's to move for `length` in all.
fn time_moved(pauses: [Pause], length: F64, seconds: F64) -> F64 {
  var moved = seconds
  for pause in pauses.sorted_by(pause => pause.start) {
    start = length * F64(pause.start) / 10
    moved = min(moved, start) + max(moved - start - seconds_of(pause), 0.0)
  }

  moved
}

fn duration_of(pauses: [Pause], length: F64) -> Duration {
  Duration.from_float_seconds(length + pauses.sum(pause => seconds_of(pause)))
    else panic("it's under a minute")
}

// The audit looks at every pause. Here the body may also tremble by a rounding error.
test "a quadruped rests in any pause around a ditch" (
  pauses: [Pause; 2],
  margin: Level,
  width: Level,
  easing: Level,
  trembles: Bool,
) {
  set_time_limit(120s)
  creature = Creature { ..quadruped(), support: :balanced(0.007 * F64(margin)) }
  leeway = Leeway { ..roomy, easing_time: [500ms, 0s, 100ms, 3s, 30s][easing] }
  _ = audited_with_leeway(
    creature,
    duration_of(pauses, 5.0),
    (seconds, _) => {
      tremor = if trembles { 1e-15 * (100 * seconds).sin() } else { 0.0 }
      robot_at(0.1 * time_moved(pauses, 5.0, seconds) + tremor)
    },
    point => if 0.2 < point.x < 0.2 + 0.04 * F64(width) { none } else { 0.0 },
    leeway,
    tick: 50ms,
  )
}

test "any creature rests in any pause in a dash" (
  anatomy: Anatomy,
  wander: Wander,
  land: Land?,
  slack: Slack,
  pause: Pause,
) {
  set_time_limit(120s)
  dash = Dash.sudden(anatomy, wander, land)
  _ = audited_with_leeway(
    dash.creature,
    duration_of([pause], 1.5),
    (seconds, segment) => dash.pose_at(time_moved([pause], 1.5, seconds), segment),
    point => dash.height_at(point),
    leeway_of(slack),
    dash.tick + 20ms,
    dash.has_slivers(),
  )
}
