// Shapes the arc of a step so that it clears the ground, and checks that it stays within reach.
import ./body { Body, is_in_reach }
import ./footholds { Ground, height_at }
import ./pose { Vec2, Vec3 }
import ./track { Footfall }

const arc_samples = 32  // An arc is tested against the ground in this many pieces.

// Where the ground may be in the way, a piece is halved, down to these fractions of the arc.
const finest_piece = 1.0 / 512
const finest_end_piece = 1.0 / 1_048_576

// In this fraction of a swing's time, an arc is straight to within a rounding error.
const finest_span = 1e-8

// Ground that's higher by less than this share of the step's length is put down to rounding.
const rounding = 1e-9

// Between the points that are tested, a slope is taken to rise by at most this much for each 1
// across.
const steepest_slope = 1.0

// To tell a slope from a level face, the ground is tested this share of the step's length away, in
// a direction that no ramp's contours are likely to have.
const slope_probe = Vec2 { x: 0.00054, y: 0.00084 }

const touching = 1e-6              // A wall touches a piece if it's within this share of its width.
const no_ground = -F64.infinity()  // A hole is lower than any ground.

// Whether a leg's step lifts at this tick, takes a swing's time, and is within reach all along.
pub spec fn is_swing(step: Footfall, body: Body, leg: Int, tick: Int) -> Bool {
  step.leg == leg
    and step.lift == body.motion.time_at(tick)
    and step.land == body.motion.time_at(tick + body.swing_ticks)
    and stays_in_reach(step, body, tick)
}

spec fn stays_in_reach(step: Footfall, body: Body, tick: Int) -> Bool {
  0 <= step.leg < body.creature.legs.size and every at in tick..=tick + body.swing_ticks {
    is_in_reach(
      body.creature.legs[step.leg],
      body.motion,
      min(at, body.last_tick),
      step.position_at(body.motion.time_at(at)),
    )
  }
}

// Returns a step that lifts at this tick and clears the ground, or none if the leg couldn't reach
// every part of its arc. The step is steep if an edge could otherwise catch the foot.
pub fn swing(body: Body, leg: Int, tick: Int, from: Vec3, to: Vec3, ground: Ground) -> Footfall? {
  claim if succeeds and result is some(step) {
    identical(step.from, from) and identical(step.to, to) and is_swing(step, body, leg, tick)
  }

  lift = body.time_of(tick)
  land = body.time_of(tick + body.swing_ticks)
  flat = Footfall { leg, lift, land, from, to, height: 0.0 }
  step_height = body.creature.step_height_or_default()
  plain = Footfall { ..flat, height: step_height + height_to_clear(flat, ground) }
  steep = Footfall { ..flat, height: step_height, is_steep: true }
  if not is_within_reach(body, tick, plain) {
    // A search refuses many footholds, so this avoids the cost of `safe_height`. A steep arc can
    // only help where an edge near either end has made the plain one too high.
    if plain.height == step_height { return none }
    lowest = Footfall { ..steep, height: step_height + height_to_clear(steep, ground) }
    if not is_within_reach(body, tick, lowest) { return none }
  }

  step = if is_sure_to_clear(plain, ground) {
    plain
  } else {
    Footfall { ..steep, height: step_height + safe_height(steep, ground) }
  }

  if is_within_reach(body, tick, step) { step } else { none }
}

// Whether the ground leaves a way for a step that lifts at this tick, even if it's too late for the
// foot to keep up. Each point of the lowest arc has to be within reach at some tick of the swing.
pub fn has_way_across(
  body: Body,
  leg: Int,
  tick: Int,
  from: Vec3,
  to: Vec3,
  ground: Ground,
) -> Bool {
  landing = tick + body.swing_ticks
  lift = body.time_of(tick)
  flat = Footfall { leg, lift, land: body.time_of(landing), from, to, height: 0.0, is_steep: true }
  height = body.creature.step_height_or_default() + height_to_clear(flat, ground)
  lowest = Footfall { ..flat, height }
  ticks = List.filled_by(body.swing_ticks + 1, passed => tick + passed)
  for sample in 1..arc_samples {
    foot = lowest.arc(F64(sample) / F64(arc_samples))
    if not ticks.any(at => body.reaches(leg, at, foot)) { return false }
  }

  true
}

fn is_within_reach(body: Body, tick: Int, step: Footfall) -> Bool {
  claim if result { stays_in_reach(step, body, tick) }

  for at in tick..=tick + body.swing_ticks {
    if not body.reaches(step.leg, at, step.position_at(body.time_of(at))) { return false }
  }

  reach = body.creature.legs[step.leg].reach
  for passed in 0..body.swing_ticks {
    start = Instant {
      fraction: F64(passed) / F64(body.swing_ticks),
      hip: body.hip(step.leg, tick + passed),
    }

    end = Instant {
      fraction: F64(passed + 1) / F64(body.swing_ticks),
      hip: body.hip(step.leg, tick + passed + 1),
    }

    if not is_within_reach_between(step, reach, start, end) { return false }

    (share, hip) = body.hip_at_corner(step.leg, tick + passed) else continue
    corner = Instant { fraction: (F64(passed) + share) / F64(body.swing_ticks), hip }
    if not is_within_reach_between(step, reach, start, corner) { return false }
    if not is_within_reach_between(step, reach, corner, end) { return false }
  }

  true
}

// A moment of a swing, as a fraction of its time, and where the hip is then.
data Instant { fraction: F64, hip: Vec3 }

// Whether the foot stays within reach while the hip moves straight. If the foot moved straight too,
// it would be furthest from the hip at one end. So the time is halved until the arc is too straight
// to stray out of reach.
fn is_within_reach_between(step: Footfall, reach: F64, start: Instant, end: Instant) -> Bool {
  span = end.fraction - start.fraction
  stray = step.stray_during(span)
  first = (step.arc(start.fraction) - start.hip).length()
  last = (step.arc(end.fraction) - end.hip).length()
  if not (first <= reach and last <= reach and stray.is_finite()) { return false }
  if max(first, last) + stray <= reach or span <= finest_span { return true }
  middle = Instant { fraction: start.fraction + span / 2, hip: start.hip.mix(end.hip, 0.5) }

  // allow(may-not-terminate): the time is only halved while it's longer than `finest_span`.
  is_within_reach_between(step, reach, start, middle)
    and is_within_reach_between(step, reach, middle, end)
}

// Returns the height that would just lift a flat arc over the ground at the ends of its pieces.
fn height_to_clear(flat: Footfall, ground: Ground) -> F64 {
  var height = 0.0
  for sample in 1..arc_samples {
    fraction = F64(sample) / F64(arc_samples)
    point = flat.base(fraction)
    if height_at(point.xy(), ground) is some(top) {
      height = max(height, (top - point.z) / flat.rise_at(fraction))
    }
  }

  height
}

// Whether an arc clears the ground, between the samples too. A plain one that starts against a kerb
// never does, however high it is.
fn is_sure_to_clear(step: Footfall, ground: Ground) -> Bool {
  for piece in 0..arc_samples {
    if not (safe_height_over(step, piece, ground) <= step.height) { return false }
  }

  true
}

// Returns how much an arc's height has to be raised, at most, for it to be sure to clear the
// ground.
fn safe_height(step: Footfall, ground: Ground) -> F64 {
  var height = 0.0
  for piece in 0..arc_samples { height = max(height, safe_height_over(step, piece, ground)) }

  height
}

fn safe_height_over(step: Footfall, piece: Int, ground: Ground) -> F64 {
  start = F64(piece) / F64(arc_samples)
  safe_height_between(step, start, start + 1.0 / F64(arc_samples), ground)
}

// An edge could be anywhere in a piece, so all of the piece has to clear the highest ground that's
// found around it. The ground is tested at its ends, and half its length to each side of them,
// since a square corner can't jut into the piece without covering one of those points.
fn safe_height_between(step: Footfall, start: F64, end: F64, ground: Ground) -> F64 {
  a = step.base(start)
  b = step.base(end)
  aside = (b - a).xy().perpendicular() / 2
  under = highest([a.xy(), b.xy()], ground)
  is_finest = end - start <= finest_piece
  beside = max(
    highest_beside(a.xy(), b.xy(), aside, is_finest, ground),
    highest_beside(a.xy(), b.xy(), -aside, is_finest, ground),
  )

  least_rise = min(step.rise_at(start), step.rise_at(end))
  clearance = step.height * least_rise
  negligible = rounding * (step.to - step.from).length()

  // A slope may go on rising past those points, as a ramp does up to its edge. Looking for one is
  // costly, so that's only done where the arc has no room to spare.
  seen = max(under, beside) - min(a.z, b.z)
  unseen = steepest_slope * ((b - a).xy() + aside).length()
  may_hide_top =
    seen + unseen > max(clearance, negligible) and has_slope(step, a.xy(), b.xy(), aside, ground)

  climb = if may_hide_top { seen + unseen } else { seen }
  if climb <= 0.0 or climb <= negligible { return 0.0 }

  // Shorter pieces tell a slope from an edge where the foot is still low, tell a wall that's
  // alongside from one that's in the way, and leave a slope less room to rise unseen.
  height = climb / least_rise
  is_worth_halving = if least_rise == 0.0 {
    end - start > finest_end_piece
  } else if seen > clearance {
    beside > under and not is_finest
  } else {
    // A steep arc is simply raised.
    height > step.height and not step.is_steep and not is_finest
  }

  if not is_worth_halving { return height }
  middle = (start + end) / 2

  // allow(may-not-terminate): a piece is only halved while it's longer than `finest_end_piece`.
  max(
    safe_height_between(step, start, middle, ground),
    safe_height_between(step, middle, end, ground),
  )
}

// Whether the ground slopes at any of the points around a piece. At the edge of a level face, it's
// still level to one side.
fn has_slope(step: Footfall, a: Vec2, b: Vec2, aside: Vec2, ground: Ground) -> Bool {
  nudge = slope_probe * (step.to - step.from).length()
  [a, b, a + aside, b + aside, a - aside, b - aside].any(point => {
    height = height_at(point, ground) else return false
    height_at(point + nudge, ground) != height and height_at(point - nudge, ground) != height
  })
}

// Returns the highest ground on one side of a piece. A wall that touches both ends of one of the
// finest pieces runs along it, and so doesn't count.
fn highest_beside(a: Vec2, b: Vec2, aside: Vec2, is_finest: Bool, ground: Ground) -> F64 {
  top = highest([a + aside, b + aside], ground)
  is_wall = is_finest and [a, b].all(end => height_at(end + aside * touching, ground) == top)
  if is_wall { no_ground } else { top }
}

fn highest(points: [Vec2], ground: Ground) -> F64 {
  var top = no_ground
  for point in points { top = max(top, height_at(point, ground) else continue) }

  top
}
