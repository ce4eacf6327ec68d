// Any footprint of any walk, moved anywhere.
import footfalls {
  Creature, Footfall, Ground, Leeway, Motion, MoveProblem, Vec2, Walk, move_footprint, walk,
  walk_with_leeway,
}
import random

import ./audits/geometry { is_supported, placed }
import ./audits/move_audit { Move, Setting, audited_move }
import ./fixtures/dash { Dash }
import ./fixtures/hazards { Hazard, MissDigits, corner_of, height_of }
import ./fixtures/oddities { Anatomy, Land, Slack, Wander, anatomy_from, leeway_of, wander_from }
import ./fixtures/ranges { Notch, Swerve, Tenths, Turn, direction }
import ./fixtures/zoo { level, quadruped, robot, robot_motion, roomy, zigzag }

// The steps are counted from the end, so that those around a halt are often picked.
data Nudge { step: u8, turn: Turn, length: Tenths }

// `reach` is the furthest that the footprint may go.
fn move_of(nudge: Nudge, plan: Walk, reach: F64) -> Move? {
  steps = plan.footfalls().reversed()
  if steps.is_empty() { return none }
  step = steps[Int(nudge.step) % steps.size]
  move_to(plan, step, step.to.xy() + direction(nudge.turn) * (reach * F64(nudge.length) / 10))
}

fn move_to(plan: Walk, step: Footfall, point: Vec2) -> Move {
  number = plan.footfalls_of(step.leg).find(step) else panic("it's one of the walk's steps")
  Move { leg: step.leg, step: number, point }
}

fn expect_idle_moves(creature: Creature, plan: Walk, ground: Ground) {
  steps = plan.footfalls()
  for leg in 0..creature.legs.size {
    for number, step in plan.footfalls_of(leg) {
      expect move_footprint(plan, leg, number, step.to.xy(), ground).footfalls() == steps
    }
  }
}

fn walk_of(dash: Dash, leeway: Leeway) -> Walk {
  walk_with_leeway(dash.creature, dash.motion(), point => dash.height_at(point), leeway)
}

fn setting_of(dash: Dash) -> Setting {
  Setting {
    creature: dash.creature,
    segments: dash.segment_count,
    tick: dash.tick,
    has_slivers: dash.has_slivers(),
  }
}

test "any moves keep the rules or are truly refused, and one to the same place changes nothing" (
  anatomy: Anatomy,
  wander: Wander,
  land: Land?,
  slack: Slack?,
  nudges: [Nudge; 4],
) {
  set_time_limit(120s)
  dash = Dash.sudden(anatomy, wander, land)
  ground = Dash.height_at(dash, _)
  var plan = walk_of(dash, slack.map(leeway_of) else Leeway {})
  for nudge in nudges {
    move = move_of(nudge, plan, 1.0) else return
    moved = audited_move(setting_of(dash), plan, move, ground) else continue
    from = plan.footfalls_of(move.leg)[move.step].to.xy()
    expect move_footprint(moved, move.leg, move.step, from, ground).footfalls() == plan.footfalls()
    plan = moved
  }

  expect_idle_moves(dash.creature, plan, ground)
}

// The floor is lower, higher or missing on one side of a line, but not at the point itself.
test "a move is refused for other ground just when a footprint next to it is off that ground" (
  nudge: Nudge,
  across: Turn,
  gap: Tenths,
  rise: Swerve?,
) {
  plan = walk(robot(), robot_motion(0.1, 4s), level)
  move = move_of(nudge, plan, 0.05) else panic("it walks")
  height = rise.map(sign => F64(sign) * 1e-12)
  ground = floor_up_to(move.point, direction(across), 0.02 * F64(gap), height, _)
  steps = plan.footfalls_of(move.leg)
  is_off = ground(steps[move.step].from.xy()) != 0.0
    or (steps.get(move.step + 1) is some(next) and ground(next.to.xy()) != 0.0)

  _ = move_footprint(plan, move.leg, move.step, move.point, ground) catch MoveProblem(problem) {
    expect (problem == :other_ground) == is_off
    return
  }

  expect not is_off
}

fn floor_up_to(origin: Vec2, across: Vec2, gap: F64, beyond: F64?, point: Vec2) -> F64? {
  if (point - origin).dot(across) <= gap { 0.0 } else { beyond }
}

// Refusing every move would keep every rule. Today, 93 of this sample are made.
test "most small moves are made" {
  set_time_limit(120s)
  var rng = random.new(1), tried = 0, made = 0
  while tried < 100 {
    dash = Dash.sudden(anatomy_from(edit rng), wander_from(edit rng), none)
    plan = walk_of(dash, Leeway {})
    nudge = Nudge { step: u8(rng.below(256)), turn: rng.below(24), length: 1 }
    move = move_of(nudge, plan, 0.5) else continue
    tried += 1
    if audited_move(setting_of(dash), plan, move, level) is not none { made += 1 }
  }

  expect made >= 90
}

fn expect_sound_at_corners(is_hexapod: Bool, speed: Notch, width: Notch, nudge: Nudge) {
  creature = if is_hexapod { robot() } else { quadruped() }
  motion = Motion.rigid(2s, seconds => zigzag(seconds, 0.2 * F64(speed), 0.02 * F64(width)), 100ms)
  var plan = walk_with_leeway(creature, motion, level, roomy)

  // The footprint is edged on until it's refused, so it ends up near a limit.
  var move = move_of(nudge, plan, 0.0) else return
  loop {
    move.point += direction(nudge.turn) * 0.002
    plan = move_footprint(plan, move.leg, move.step, move.point, level) catch _ { break }
  }

  expect audited_move(Setting { creature, segments: 1, tick: 100ms }, plan, move, level) is none
  leg = creature.legs[move.leg]
  for count in 0..plan.stop_time() / 3ms {
    time = 3ms * count
    pose = plan.pose_at(0, time)
    expect is_supported(creature, plan, [pose], time)
    expect (plan.foot_at(move.leg, time) - placed(pose, leg.hip)).length() <= leg.reach + 1e-9
  }
}

test "a moved foot keeps reach and support where a late body turns a corner between ticks" (
  is_hexapod: Bool,
  speed: Notch,
  width: Notch,
  nudge: Nudge,
) {
  set_time_limit(120s)
  expect_sound_at_corners(is_hexapod, speed, width, nudge)
}

test "an arc is refused if it's only within reach because the body turns a corner" {
  expect_sound_at_corners(true, 4, 4, Nudge { step: 182, turn: 0, length: 0 })
}

// The planner would seldom choose these places.
type Spot = at_corner | on_last_footprint | on_next_footprint

test "a foot clears a kerb, stairs, block or ramp, even if it's moved to the very edge" (
  hazard: Hazard,
  spot: Spot,
  miss: (Turn, MissDigits)?,
) {
  set_time_limit(120s)
  motion = robot_motion(0.1, 4s)
  corner = corner_of(hazard, walk(robot(), motion, level).footfalls())
  ground = height_of(hazard, corner, _)
  plan = walk(robot(), motion, ground)
  step = plan.footfalls().min_by(step => (step.to.xy() - corner).length()) else panic("it walks")
  var move = move_to(plan, step, corner)
  move.point = match spot {
    :at_corner => corner
    :on_last_footprint => step.from.xy()
    :on_next_footprint => (plan.footfalls_of(step.leg).get(move.step + 1)?.to else step.to).xy()
  }

  if miss is some((turn, digits)) { move.point += direction(turn) * F64(10).powi(-digits) }

  _ = audited_move(Setting { creature: robot(), segments: 1, tick: 10ms }, plan, move, ground)
}
