// The audit's own geometry, which shares no code with the planner's.
import footfalls { Creature, Pose, Vec2, Vec3, Walk }
import vectors { vec3 }

// A center of mass may be this far over its margin, for rounding.
const slack = 1e-9

// Where a point on the body is in the world. It's rolled, then pitched and then turned.
pub fn placed(pose: Pose, point: Vec3) -> Vec3 {
  (rolled_y, rolled_z) = turned(point.y, point.z, pose.roll)
  (pitched_x, z) = turned(point.x, rolled_z, pose.pitch)
  (x, y) = turned(pitched_x, rolled_y, pose.heading)
  pose.position + vec3(x, y, z)
}

// Turns a point from its first axis toward its second.
fn turned(a: F64, b: F64, angle: F64) -> (F64, F64) {
  (a * angle.cos() - b * angle.sin(), a * angle.sin() + b * angle.cos())
}

// Whether the feet that are down at this time, but for one leg's, would hold up a body in these
// poses.
pub fn is_supported(
  creature: Creature,
  plan: Walk,
  poses: [Pose],
  time: Duration,
  without: Int? = none,
) -> Bool {
  is_held_by(creature, feet_down(creature, plan, time, without), poses)
}

pub fn feet_down(creature: Creature, plan: Walk, time: Duration, without: Int?) -> List<Vec2> {
  var feet = List<Vec2>()
  for leg in 0..creature.legs.size {
    if without != leg and not plan.is_up(leg, time) { feet.push(plan.foot_at(leg, time).xy()) }
  }

  feet
}

fn is_held_by(creature: Creature, feet: [Vec2], poses: [Pose]) -> Bool {
  var center = Vec2.zero()
  for pose in poses {
    center += placed(pose, creature.center_of_mass).xy() / F64(poses.size)
  }

  match creature.support {
    :feet_down(count) => feet.size >= count
    :balanced(margin) => feet.size >= 3 and not can_tip(feet, center, margin)
  }
}

// Whether the body is supported by more than a rounding error. Right on its margin, the planner may
// judge either way.
pub fn is_surely_supported(
  creature: Creature,
  plan: Walk,
  poses: [Pose],
  time: Duration,
  without: Int? = none,
) -> Bool {
  is_surely_held_by(creature, feet_down(creature, plan, time, without), poses)
}

pub fn is_surely_held_by(creature: Creature, feet: [Vec2], poses: [Pose]) -> Bool {
  var wary = creature
  if creature.support is :balanced(margin) { wary.support = :balanced(margin + slack + 1e-12) }
  is_held_by(wary, feet, poses)
}

// A body tips over the line through two feet if no foot is beyond the line, and its weight is.
// It also tips over the end of a row of feet, if they're all to one side of its weight.
fn can_tip(feet: [Vec2], center: Vec2, margin: F64) -> Bool {
  if feet.any(a => feet.all(foot => (foot - center).dot(a - center) > 1e-12)) { return true }
  feet.any(a => feet.any(b => {
    inward = (b - a).perpendicular().normalize() else return false
    inward.dot(center - a) < margin - slack and feet.all(foot => inward.dot(foot - a) >= -1e-12)
  }))
}
