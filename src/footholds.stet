// Finds solid ground for a foot, and an arc that takes it there.
import math { tau }

import ./body { Body }
import ./motion { Vec2, Vec3 }
import ./track { Footfall, rise }

// The caller's test for solid ground. It returns the height at a point, or none where a foot can't
// stand.
pub type Ground = pure fn(Vec2) -> F64?

const default_rings = 16.0  // By default, a search has this many rings to the length of a leg.
const arc_samples = 32      // An arc is tested against the ground in this many pieces.

// The ground's test returned a height that isn't finite.
pub data BadGround { at: Vec2 }

BadGround is Shown {
  fn text(self) -> Text { "the ground's height at ({@at.x}, {@at.y}) isn't finite" }
}

fn height_at(point: Vec2, ground: Ground) -> F64? {
  height = try ground(point)
  if not height.is_finite() { fail BadGround { at: point } }
  height
}

// Returns the foothold nearest to `aim` that the leg can reach at this tick and that `accepts`
// allows. It searches all of the leg's reach, in rings around `aim`.
pub fn nearest_foothold(
  body: Body,
  leg: Int,
  tick: Int,
  aim: Vec2,
  ground: Ground,
  accepts: fn(Vec3) -> Bool fails BadGround,
) -> Vec3? {
  reach = body.creature.legs[leg].reach
  rings_per_reach = body.creature.search_spacing.map(spacing => reach / spacing) else default_rings
  hip = body.hip(leg, tick).xy()

  // An aim that's out of reach is pulled in, so that the rings needn't be wider than the leg's
  // range.
  away = (aim - hip).length()
  center = if away > reach { hip.mix(aim, reach / away) } else { aim }

  // The rings are counted by ratios, since a sum of lengths could overflow, or a spacing round
  // to 0.
  last_ring = rings_per_reach * (1.0 + if away > reach { 1.0 } else { away / reach })
  var ring = 0
  while F64(ring) <= last_ring {
    count = max(6 * ring, 1)
    turn = Vec2 { x: (tau / F64(count)).cos(), y: (tau / F64(count)).sin() }
    var offset = Vec2 { x: F64(ring) / rings_per_reach * reach, y: 0.0 }
    for _ in 0..count {
      point = center + offset
      offset = offset.rotate(turn)
      if not ((point - hip).length() <= reach) { continue }
      foothold = Vec3.of(point, height_at(point, ground) else continue)
      if body.reaches(leg, tick, foothold) and accepts(foothold) { return foothold }
    }

    ring += 1
  }

  none
}

// Returns a step that lifts at this tick and clears the ground, or none if the leg couldn't reach
// every part of its arc.
pub fn swing(body: Body, leg: Int, tick: Int, from: Vec3, to: Vec3, ground: Ground) -> Footfall? {
  lift = body.time_of(tick)
  land = body.time_of(tick + body.swing_ticks)
  flat = Footfall { leg, lift, land, from, to, height: 0.0 }
  height = body.creature.step_height_or_default() + height_to_clear(flat, ground)
  step = Footfall { ..flat, height }
  for at in tick..=tick + body.swing_ticks {
    if not body.reaches(leg, at, step.position_at(body.time_of(at))) { return none }
  }

  step
}

// Returns the height that would just lift a flat arc over the ground beneath it.
fn height_to_clear(flat: Footfall, ground: Ground) -> F64 {
  var height = 0.0
  for sample in 1..arc_samples {
    fraction = F64(sample) / F64(arc_samples)
    point = flat.arc(fraction)
    if height_at(point.xy(), ground) is some(top) {
      height = max(height, (top - point.z) / rise(fraction))
    }
  }

  height
}
