// Finds solid ground for a foot.
import math { tau }

import ./body { Body }
import ./pose { Vec2, Vec3 }

// The caller's test for solid ground. It returns the height at a point, or none where a foot can't
// stand.
pub type Ground = pure fn(Vec2) -> F64?

const default_rings = 16.0  // By default, a search has this many rings to the length of a leg.

// The ground's test returned a height that isn't finite.
pub data BadGround { at: Vec2 }

BadGround is Shown {
  fn text(self) -> Text { "the ground's height at ({@at.x}, {@at.y}) isn't finite" }
}

// Whether the ground is solid under a foot, and at just the foot's height.
pub spec fn is_solid(foot: Vec3, ground: Ground) -> Bool { ground(foot.xy()) == foot.z }

pub fn height_at(point: Vec2, ground: Ground) -> F64? {
  height = try ground(point)
  if not height.is_finite() { fail BadGround { at: point } }
  height
}

// Returns the foothold nearest to `aim` that the leg can reach at this tick and that `accepts`
// allows. It searches all of the leg's reach, in rings around `aim`.
pub fn nearest_foothold(
  body: Body,
  leg: Int,
  tick: Int,
  aim: Vec2,
  ground: Ground,
  accepts: fn(Vec3) -> Bool fails BadGround,
) -> Vec3? {
  claim if succeeds and result is some(foothold) {
    is_solid(foothold, ground) and body.reaches(leg, tick, foothold)
  }

  reach = body.creature.legs[leg].reach
  rings_per_reach = body.creature.search_spacing.map(spacing => reach / spacing) else default_rings
  hip = body.hip(leg, tick).xy()

  // An aim that's out of reach is pulled in, so that the rings needn't be wider than the leg's
  // range.
  away = (aim - hip).length()
  center = if away > reach { hip.mix(aim, reach / away) } else { aim }

  // The rings are counted by ratios, since a sum of lengths could overflow, or a spacing round
  // to 0.
  last_ring = rings_per_reach * (1.0 + if away > reach { 1.0 } else { away / reach })
  var ring = 0
  while F64(ring) <= last_ring {
    count = max(6 * ring, 1)
    turn = Vec2 { x: (tau / F64(count)).cos(), y: (tau / F64(count)).sin() }
    var offset = Vec2 { x: F64(ring) / rings_per_reach * reach, y: 0.0 }
    for _ in 0..count {
      point = center + offset
      offset = offset.rotate(turn)
      if not ((point - hip).length() <= reach) { continue }
      foothold = Vec3.of(point, height_at(point, ground) else continue)
      if body.reaches(leg, tick, foothold) and accepts(foothold) { return foothold }
    }

    ring += 1
  }

  none
}
