// Creatures, motions and ground that several modules' tests share.
import vectors { vec2, vec3 }

import /src/creature { Creature, Leg }
import /src/motion { Motion, Pose, Vec2 }

// The hips ride 0.5 above level ground, where a foot can be about 0.7 ahead of or behind its hip.
pub const ride_height = 0.5

// The pairs of legs are 0.8 apart, around the center of mass. The stride is 0.5.
pub fn with_pairs(count: Int) -> Creature {
  Creature.paired(List.filled_by(count, pair => Leg {
    hip: vec3(0.4 * F64(count - 1 - 2 * pair), 0.2, 0.0),
    reach: 1.0,
    spread: vec2(0.0, 0.5),
  }))
}

pub fn biped() -> Creature { Creature { ..with_pairs(1), support: :feet_down(1) } }

pub fn straight(speed: F64, duration: Duration) -> Motion {
  Motion.rigid(duration, seconds => heading_east(speed * seconds))
}

pub fn level(_point: Vec2) -> F64? { 0.0 }

pub fn heading_east(distance: F64) -> Pose { Pose { position: vec3(distance, 0.0, ride_height) } }

// The distance covered by a body that starts from rest, and soon has a speed of 1.
pub fn eased(seconds: F64) -> F64 { seconds - 1.0 + (-seconds).exp() }

// README.md's robot, in meters. Its stride is 0.1.
pub fn robot() -> Creature { Creature.paired([0.16, 0.0, -0.16].map(x => robot_leg(x))) }

pub fn robot_leg(x: F64) -> Leg {
  Leg { hip: vec3(x, 0.04, 0.0), reach: 0.2, spread: vec2(0.0, 0.1) }
}

pub fn robot_at(x: F64) -> Pose { Pose { position: vec3(x, 0.0, 0.1) } }

// It has the robot's legs, but only four of them.
pub fn quadruped() -> Creature { Creature.paired([0.1, -0.1].map(x => robot_leg(x))) }
